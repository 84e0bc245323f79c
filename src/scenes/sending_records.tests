// What a rig is told of the records that it sends by `R` and `C`.
import tasks
import server/scenarios
import ../client { add_records, add_records_on, list_gaps, record, record_on, send, Message }
import ../main { connect_rig, restart, rig_sends, with_server }
import ./sample { two_processors }

with scenarios

test "the rig is told what's missing, and may send a record again but not change it" {
  with_server(() => {
    (first, second, third) = (record(10, 7, 'W'), record(20, 7, 'R'), record(30, 7, 'S'))
    expect send("rig", add_records(1, [first])) == [:accepted(1, 1)]
    expect send("rig", add_records(3, [third])) == [:accepted(1, 1)]
    expect send("rig", list_gaps(0)) == [:gaps(3, [(2, 2, 10, 30)])]

    expect send("rig", add_records(2, [record(31, 7, 'R')])) == [:refused(5)]
    expect send("rig", add_records(2, [second, record(30, 7, 'P')])) == [:refused(6)]
    expect send("rig", add_records(1, [first, second, third])) == [:accepted(1, 3)]
    expect send("rig", list_gaps(0)) == [:gaps(3, [])]
  })
}

test "gaps are listed 1,000 at a time" {
  with_server(() => {
    // Records 2, 4, 6 and so on arrive, and record n is at time 10 * n.
    batches = List.filled_by(1_002, i => add_records(2 * i + 2, [record(20 * i + 20, 7, 'R')]))
    for group in batches.chunks(50) {
      expect send("rig", group.join([])) == group.map(_ => Message.accepted(1, 0))
    }

    gaps = List.filled_by(1_002, i => (2 * i + 1, 2 * i + 1, 20 * i, 20 * i + 20))
    for after in [0, 1, 2, 1_998, 1_999, 2_000, 2_003] {
      page = gaps.filter(gap => gap.1 > after).first_items(1_000)
      expect send("rig", list_gaps(after)) == [:gaps(2_004, page)]
    }
  })
}

test "a record that's sent again with a different processor, or lack of one, conflicts" {
  is_restarted = each(false, true)
  with_server(() => {
    expect send("rig", add_records_on(1, two_processors())) == [:accepted(10, 10)]
    rig_sends(11, [record(900, 1, 'S')])
    if is_restarted { restart() }

    expect send("rig", add_records_on(1, two_processors())) == [:accepted(0, 11)]
    expect send("rig", add_records_on(1, [record_on(1, 100, 1, 'R')])) == [:refused(6)]
    expect send("rig", add_records(1, [record(100, 1, 'R')])) == [:refused(6)]
    expect send("rig", add_records_on(11, [record_on(0, 900, 1, 'S')])) == [:refused(6)]
  })
}

test "one record with a far too high time shuts out those after it, even after a restart" {
  with_server(() => {
    expect send("rig", add_records(1, [record(100, 1, 'R')])) == [:accepted(1, 1)]
    expect send("rig", add_records(2, [record(1 << 61, 1, 'S')])) == [:accepted(1, 2)]

    next = add_records(3, [record(300, 1, 'R')])
    expect send("rig", next) == [:refused(5)]
    restart()
    expect send("rig", next) == [:refused(5)]
    expect send("rig", list_gaps(0)) == [:gaps(2, [])]
  })
}

test "one record with a far too high number shuts out those with later times" {
  with_server(() => {
    rig_sends(1, [record(100, 1, 'R')])
    rig_sends(1 << 40, [record(200, 1, 'S')])
    expect send("rig", add_records(2, [record(300, 2, 'R')])) == [:refused(5)]
    expect send("rig", add_records(2, [record(150, 2, 'R')])) == [:accepted(1, 2)]
    expect send("rig", list_gaps(0)) == [:gaps(1 << 40, [(3, (1 << 40) - 1, 150, 200)])]
  })
}

test "when two rigs send the same records at once, they count once" {
  with_server(() => {
    connect_rig("spare")
    batch = add_records(1, [record(10, 7, 'R'), record(20, 7, 'S')])
    replies = simulate(only: [], () => tasks.map(["rig", "spare"], rig => send(rig, batch)))
    expect replies.has([:accepted(2, 2)]) and replies.has([:accepted(0, 2)])
  })
}
