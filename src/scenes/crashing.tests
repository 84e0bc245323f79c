// What survives a crash, a power failure or a full disk.
import server/scenarios
import ../client {
  add_buffer, add_records, list_tasks, look, mark, name_task, receive, record, send, Message, Stall,
}
import ../main { connect_rig, connect_viewer, last_markers, rig_sends, with_server }
import ./sample { entries, processor_rows, send_buffer, view_processors }

with scenarios

// Returns all that a new viewer can learn.
fn everything(name: Str) -> List<Message> {
  connect_viewer(name) + send(name, concat([look(4, 0, 40, 5, [7, 8, 9]), list_tasks(0)]))
}

test "records, gaps, names and markers survive a power failure, and repairs go on after it" {
  with_server(() => {
    rig_sends(4, [record(20, 7, 'W', waker: 8), record(30, 7, 'R'), record(35, 8, 'S')])
    rig_sends(1, [record(1, 8, 'W'), record(5, 8, 'R')])
    _ = send("rig", name_task(7, "ui"))
    _ = connect_viewer("ann")
    expect send("ann", mark(7, 0, 40, "jank")).first() == :marked(1)
    before = everything("bo")

    scenarios.power_loss()
    scenarios.start([])
    expect everything("cy") == before

    connect_rig("spare")
    expect send("spare", add_records(3, [record(9, 9, 'S')])) == [:accepted(1, 6)]
    stall = Stall { from: 20, to: 30, chain_end: 0, links: [(20, 7, 8), (1, 8, 0)] }
    expect receive("cy").has(:marker(1, 20, 7, "ann", "jank", stall))
  })
}

test "records that can't be saved aren't shown, and the trace still opens on a full disk" {
  with_server(() => {
    rig_sends(1, [record(10, 7, 'R')])
    before = everything("ann")
    scenarios.set_disk_fault(:full)
    batch = add_records(2, [record(20, 7, 'S')])
    expect send("rig", batch) == [:refused(2)]
    expect receive("ann").is_empty()

    scenarios.kill()
    scenarios.start([])
    expect everything("bo") == before

    scenarios.set_disk_fault(:ok)
    scenarios.wait(10s)  // The store stays read-only until its upkeep finds that there's room.
    connect_rig("spare")
    expect send("spare", batch) == [:accepted(1, 2)]
  })
}

// This runs many times, each with a different crash or disk fault inside `simulate`.
test "whatever fails, a confirmed batch and marker are kept, and a batch sent again counts once" {
  with_server(() => {
    rig_sends(3, [record(20, 7, 'P'), record(30, 7, 'R')])
    _ = connect_viewer("ann")
    batch = add_records(1, [record(5, 7, 'W'), record(10, 7, 'R')])
    (to_rig, to_ann) = simulate(() => (send("rig", batch), send("ann", mark(7, 20, 30, ""))))

    connect_rig("spare")
    retry = send("spare", batch)
    expect retry == [:accepted(0, 4)]
      or (retry == [:accepted(2, 4)] and not to_rig.has(:accepted(2, 4)))

    seen = everything("bo")
    stall = Stall { from: 20, to: 30, chain_end: 0, links: [(5, 7, 0)] }
    expect seen.has(:marker(1, 20, 7, "ann", "", stall))
      or (last_markers(seen).is_empty() and not to_ann.has(:marked(1)))
    expect seen.has(:tasks([(7, 10, "")]))
  })
}

test "whatever fails, a buffer is kept whole or not at all, and is kept if it was confirmed" {
  with_server(() => {
    expect send_buffer([1, 3, 4, 5, 7, 9]) == [:accepted(6, 1)]
    reply = simulate(() => send_buffer([2, 6, 8, 10]))

    connect_rig("spare")
    retry = send("spare", add_buffer(entries([2, 6, 8, 10])))
    expect retry == [:accepted(0, 10)]
      or (retry == [:accepted(4, 10)] and not reply.has(:accepted(4, 10)))
    expect view_processors("ann").signs() == processor_rows
  })
}

// The first change after a start takes over the rebuilt lanes, unless it's refused or fails.
test "whatever fails after a start, the trace is what it would be after another" {
  set_time_limit(120s)
  (waits, runs) = (record(20, 7, 'P'), record(30, 7, 'R'))
  opening = each(
    [],
    add_records(3, [waits]),  // It's accepted, but there's nothing to save.
    add_records(3, [runs]),   // It's refused.
    name_task(7, "ui"),
  )
  with_server(() => {
    rig_sends(3, [waits, runs, record(35, 8, 'R')])
    scenarios.kill()
    scenarios.start([])
    connect_rig("second")
    _ = send("second", opening)

    batch = add_records(1, [record(5, 7, 'W'), record(10, 7, 'R')])
    scenarios.set_disk_fault(:full)
    expect send("second", batch) == [:refused(2)]
    scenarios.set_disk_fault(:ok)
    scenarios.wait(10s)
    _ = simulate(() => send("second", batch))

    connect_rig("third")
    expect send("third", batch)[..] is [:accepted(_, 5)]
    seen = everything("ann")
    expect seen.last() is some(:tasks(listed)) and listed.map(task => task.1) == [15, 0]

    scenarios.kill()
    scenarios.start([])
    expect everything("bo") == seen
  })
}
