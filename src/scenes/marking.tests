// Markers, and how records change their chains and reports.
import tasks
import server/scenarios
import ../client {
  add_buffer, mark, receive, record, record_on, report, send, unmark, Message, Stall,
}
import ../main { connect_viewer, last_markers, restart, rig_sends, rig_sends_on, with_server }
import ./sample { marker_until, processor_rows, two_processors, view_processors, whole_marker }

with scenarios

test "everybody sees a marker, and its chain as records complete it" {
  with_server(() => {
    rig_sends(2, [record(20, 8, 'R'), record(30, 7, 'W', waker: 8), record(40, 8, 'S')])
    for name in ["ann", "bo"] { _ = connect_viewer(name) }
    expect send("ann", mark(8, 0, 99, "jank")) == [:refused(7)]

    var stall = Stall { from: 30, to: 0, chain_end: 2, links: [(30, 7, 8)] }
    expect send("ann", mark(7, 0, 99, "jank"))
      == [:marked(1), :marker(1, 30, 7, "ann", "jank", stall)]
    expect receive("bo") == [:marker(1, 30, 7, "ann", "jank", stall)]

    rig_sends(5, [record(50, 7, 'R')])
    stall.to = 50
    expect receive("bo") == [:marker(1, 30, 7, "ann", "jank", stall), :status(20, 50, 4, 1)]

    rig_sends(1, [record(10, 8, 'W')])
    stall = Stall { ..stall, chain_end: 0, links: [(30, 7, 8), (10, 8, 0)] }
    repaired = [Message.marker(1, 30, 7, "ann", "jank", stall), :status(10, 50, 5, 0)]
    expect receive("bo") == repaired
    expect connect_viewer("cy") == repaired

    expect send("bo", unmark(1)) == [:done, :unmarked(1)]
    expect receive("cy") == [:unmarked(1)]
    expect send("cy", unmark(1)) == [:refused(7)]
  })
}

test "a marker stays, without a stall, if late records show that the task was running" {
  with_server(() => {
    rig_sends(2, [record(20, 7, 'W'), record(30, 7, 'S')])
    _ = connect_viewer("ann")
    expect send("ann", mark(7, 25, 26, "")).first() == :marked(1)
    rig_sends(1, [record(10, 7, 'R')])
    expect receive("ann").first() == :marker(1, 25, 7, "ann", "", none)
  })
}

test "viewers that mark at once, as a late record arrives, all end up with the same markers" {
  with_server(() => {
    rig_sends(2, [record(20, 7, 'P'), record(30, 7, 'R')])
    names = ["ann", "bo"]
    for name in names { _ = connect_viewer(name) }
    (replies, _) = simulate(
      only: [],
      () => tasks.all(
        () => tasks.map(names, name => send(name, mark(7, 20, 99, "")) + receive(name)),
        () => rig_sends(1, [record(10, 7, 'W')]),
      ),
    )

    expected = last_markers(connect_viewer("cy"))
    stall = Stall { from: 20, to: 30, chain_end: 0, links: [(10, 7, 0)] }
    expect expected.size == 2
    expect replies.all(messages => last_markers(messages) == expected)
    for i, name in names {
      id = if replies[i].has(:marked(1)) { 1 } else { 2 }
      expect expected.get(id) == :marker(id, 20, 7, name, "", stall)
    }
  })
}

test "a marker reports on the processor where its wait began, to every viewer, after a restart too" {
  with_server(() => {
    rig_sends_on(1, two_processors())
    _ = connect_viewer("ann")
    expect send("ann", mark(3, 200, 300, "")) == [Message.marked(1)] + whole_marker()

    preempted: List<Message> = [
      :marker(2, 300, 1, "ann", "", Stall { from: 300, to: 700, chain_end: 1, links: [] }),
      :holders(2, 0, (200, 0, 0, [(4, 200)])),
    ]
    expect send("ann", mark(1, 300, 400, "")) == [Message.marked(2)] + preempted

    on_arrival = whole_marker() + preempted + [:status(100, 800, 10, 0)]
    expect connect_viewer("bo") == on_arrival
    restart()
    expect connect_viewer("cy") == on_arrival
  })
}

test "a marker reports an idle processor if its task waited for that one and ran on a busy one" {
  with_server(() => {
    rig_sends_on(1, [
      record_on(0, 10, 2, 'R'),
      record_on(1, 10, 3, 'R'),
      record_on(0, 50, 2, 'S'),
      record_on(0, 100, 1, 'W'),
      record_on(1, 900, 1, 'R'),
    ])
    _ = connect_viewer("ann")
    stall = Stall { from: 100, to: 900, chain_end: 0, links: [(100, 1, 0)] }
    expect send("ann", mark(1, 0, 1_000, ""))
      == [:marked(1), :marker(1, 100, 1, "ann", "", stall), :holders(1, 0, (800, 0, 0, []))]
    expect send("ann", report(1, 100, 900)) == [:report((0, 0, 0, [(3, 800)]))]
  })
}

test "a marker has no report while its task waits, and a short one if a gap cuts the wait" {
  with_server(() => {
    rig_sends_on(1, two_processors()[..4])
    var shown = view_processors("ann")
    expect shown.apply(send("ann", mark(3, 200, 300, ""))) == [:marked(1)]
    expect shown.markers[1] == [marker_until(0), :holders(1, 0, none)]

    rig_sends_on(6, two_processors()[5..])
    _ = shown.apply(receive("ann"))
    expect shown.signs() == ["??w???##?", "?##????#?", "?##???##?", "?????????"]
    expect shown.markers[1] == [marker_until(300), :holders(1, 0, (0, 0, 0, [(1, 100)]))]

    rig_sends_on(5, two_processors()[4..5])
    _ = shown.apply(receive("ann"))
    expect shown.signs() == processor_rows and shown.markers[1] == whole_marker()
  })
}

test "a late buffer can give a marker's wait another processor, and leave its times alone" {
  with_server(() => {
    second = [
      (3, record_on(1, 100, 2, 'R')),
      (4, record_on(1, 100, 3, 'W')),
      (5, record_on(1, 200, 3, 'R')),
    ]
    expect send("rig", add_buffer(second)) == [:accepted(3, 0)]
    _ = connect_viewer("ann")
    stall = Stall { from: 100, to: 200, chain_end: 0, links: [(100, 3, 0)] }
    marker = Message.marker(1, 100, 3, "ann", "", stall)
    expect send("ann", mark(3, 100, 200, ""))
      == [:marked(1), marker, :holders(1, 1, (0, 0, 0, [(2, 100)]))]

    first = [(1, record_on(0, 50, 1, 'R')), (2, record_on(0, 100, 3, 'W'))]
    expect send("rig", add_buffer(first)) == [:accepted(2, 5)]
    expect receive("ann") == [marker, :holders(1, 0, (0, 0, 0, [(1, 100)])), :status(50, 200, 5, 0)]
  })
}
