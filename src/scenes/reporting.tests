// Who held a processor.
import tasks
import server/scenarios
import ../client {
  list_processors, list_tasks, mark, receive, record, record_on, report, send, Message,
}
import ../main { connect_viewer, rig_sends, rig_sends_on, with_server }
import ../screen { Screen }
import ./sample { marker_until, two_processors, view_processors, whole_marker }

with scenarios

test "a report says who held a processor, and how long it was idle and unknown" {
  with_server(() => {
    rig_sends_on(1, two_processors())
    _ = connect_viewer("ann")
    expect send("ann", report(0, 0, 900)) == [:report((200, 200, 0, [(1, 300), (4, 200)]))]
    expect send("ann", report(1, 150, 650)) == [:report((100, 0, 0, [(2, 350), (3, 50)]))]
    expect send("ann", report(2, 0, 900)) == [:report((0, 900, 0, []))]
  })
}

test "a hold ends when another task runs there, or at its task's next record, whatever that names" {
  with_server(() => {
    rig_sends_on(1, [
      record_on(0, 100, 1, 'R'),
      record_on(0, 200, 2, 'R'),
      record_on(0, 300, 1, 'S'),
      record_on(1, 400, 2, 'W'),
      record_on(1, 500, 2, 'R'),
    ])
    rig_sends(6, [record(600, 3, 'R'), record(700, 2, 'S'), record(800, 3, 'S')])
    _ = connect_viewer("ann")
    expect send("ann", report(0, 0, 900)) == [:report((300, 200, 0, [(2, 300), (1, 100)]))]
    expect send("ann", report(1, 0, 900)) == [:report((100, 600, 0, [(2, 200)]))]
    expect send("ann", list_tasks(0)) == [:tasks([(1, 200, ""), (2, 500, ""), (3, 200, "")])]
  })
}

test "a report lists eight tasks at most, with the lower id first on a tie" {
  with_server(() => {
    rig_sends_on(1, List.filled_by(10, i => record_on(255, 100 * i, 10 - i, 'R')))
    rig_sends_on(11, [record_on(255, 1_100, 1, 'S')])
    _ = connect_viewer("ann")
    listed = [(1, 200)] + List.filled_by(7, i => (i + 2, 100))
    expect send("ann", report(255, 0, 1_100)) == [:report((0, 0, 200, listed))]
  })
}

test "records that name no processor leave them all unknown, and a marker without a report" {
  with_server(() => {
    rig_sends(1, two_processors().map(sent => copy sent[..17]))
    expect view_processors("ann").signs() == ["??!!!!##?", "?????????", "?????????", "?????????"]
    expect send("ann", list_processors()) == [:processors([])]
    expect send("ann", mark(3, 200, 300, "")) == [:marked(1), marker_until(600)]
  })
}

test "a late run record repairs a processor's columns, and a report whose wait it leaves alone" {
  with_server(() => {
    rig_sends_on(2, two_processors()[1..])
    expect view_processors("ann").signs()[1] == "???##..#?"

    // The chain is whole, since an interrupt woke the task.
    expect send("ann", mark(3, 200, 300, ""))
      == [:marked(1), marker_until(600), :holders(1, 0, (100, 100, 0, [(4, 200)]))]
    _ = connect_viewer("bo")

    rig_sends_on(1, two_processors()[..1])
    held = (100, 0, 0, false)
    status = Message.status(100, 800, 10, 0)
    expect receive("ann") == whole_marker() + [:row(1, [(1, held), (2, held)]), status]
    expect receive("bo") == whole_marker() + [status]
  })
}

test "a report that's asked for as a late record arrives is of the trace before it or after it" {
  with_server(() => {
    rig_sends_on(2, two_processors()[1..])
    for name in ["ann", "bo"] { _ = connect_viewer(name) }
    (reported, marked, _) = simulate(
      only: [],
      () => tasks.all(
        () => send("bo", report(0, 200, 600)),
        () => send("ann", mark(3, 200, 300, "")),
        () => rig_sends_on(1, two_processors()[..1]),
      ),
    )

    expect reported.has(:report((100, 100, 0, [(4, 200)])))
      or reported.has(:report((100, 0, 0, [(4, 200), (1, 100)])))
    for messages in [reported + receive("bo"), marked + receive("ann")] {
      var shown = Screen {}
      _ = shown.apply(messages)
      expect shown.markers[1] == whole_marker()
    }
  })
}
