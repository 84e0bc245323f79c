// The time before a task's first record.
import server/scenarios
import ../client { list_gaps, list_tasks, look, mark, receive, record, send, Stall }
import ../main { connect_viewer, rig_sends, with_server }
import ../screen { Screen }

with scenarios

// Each task begins in its own way, and task 6 has no records.
fn opening_records() -> List<List<u8>> {
  [
    record(100, 1, 'W'),
    record(200, 1, 'R'),
    record(300, 2, 'P'),
    record(400, 3, 'R'),
    record(500, 4, 'W', waker: 1),
    record(600, 5, 'S'),
    record(700, 1, 'S'),
  ]
}

const opening_rows: List<Text> = [
  "?!#####?", "???!!!!?", "????###?", "?????!!?", "??????.?", "????????",
]

fn view_opening(name: Str) -> Screen {
  var shown = Screen {}
  _ = connect_viewer(name)
  expect shown.apply(send(name, look(8, 0, 800, 50, [1, 2, 3, 4, 5, 6]))) == [:done]
  shown
}

test "a task is unknown until its first record, and that isn't a gap" {
  is_restarted = each(false, true)
  with_server(() => {
    rig_sends(1, opening_records())
    expect send("rig", list_gaps(0)) == [:gaps(7, [])]
    if is_restarted {
      scenarios.kill()
      scenarios.start([])
    }

    shown = view_opening("ann")
    expect shown.signs() == opening_rows
    expect shown.status == :status(100, 700, 7, 0)
    expect send("ann", list_tasks(0))
      == [:tasks([(1, 500, ""), (2, 0, ""), (3, 300, ""), (4, 0, ""), (5, 0, "")])]
  })
}

test "a late first record changes only the time from there on" {
  with_server(() => {
    rig_sends(2, opening_records()[1..])
    rows = view_opening("ann").signs()
    expect rows[0] == "??#####?" and rows[1..] == opening_rows[1..]

    rig_sends(1, opening_records()[..1])
    expect receive("ann") == [:row(0, [(1, (0, 100, 0, true))]), :status(100, 700, 7, 0)]
  })
}

test "a first record that's a sleep says nothing about the time before it" {
  with_server(() => {
    rig_sends(1, opening_records())
    _ = view_opening("ann")
    rig_sends(8, [record(800, 6, 'S')])
    asleep = (0, 0, 0, false)
    stalled = (0, 100, 0, true)
    running = (100, 0, 0, false)
    expect receive("ann") == [
      :row(0, [(7, asleep)]),
      :row(1, [(7, stalled)]),
      :row(2, [(7, running)]),
      :row(3, [(7, stalled)]),
      :row(4, [(7, asleep)]),
      :status(100, 800, 8, 0),
    ]
  })
}

test "the time before a first record has no wait to mark, and no chain takes it for a gap" {
  with_server(() => {
    rig_sends(1, opening_records())
    _ = connect_viewer("ann")
    preempted = Stall { from: 300, to: 0, chain_end: 1, links: [] }
    expect send("ann", mark(2, 300, 400, ""))
      == [:marked(1), :marker(1, 300, 2, "ann", "", preempted)]

    woken = Stall { from: 500, to: 0, chain_end: 0, links: [(500, 4, 1), (100, 1, 0)] }
    expect send("ann", mark(4, 500, 600, "")) == [:marked(2), :marker(2, 500, 4, "ann", "", woken)]
    expect send("ann", mark(3, 0, 400, "")) == [:refused(7)]
  })
}

test "a rig settles the start by beginning with a record for each task" {
  with_server(() => {
    rig_sends(1, [record(1_000, 1, 'R'), record(1_000, 2, 'S'), record(1_000, 3, 'P')])
    rig_sends(4, [record(1_400, 1, 'S')])
    var shown = Screen {}
    _ = connect_viewer("ann")
    _ = shown.apply(send("ann", look(5, 900, 1_400, 400, [1, 2, 3])))
    expect shown.signs() == ["?####", "?....", "?wwww"]
  })
}
