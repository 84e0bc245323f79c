// Processors' buffers, which a rig sends by `B`.
import tasks
import server/scenarios
import ../client {
  add_buffer, add_records, add_records_on, list_gaps, list_processors, mark, receive, record,
  record_on, send, Message,
}
import ../main { connect_rig, connect_viewer, restart, rig_sends_on, with_server }
import ./sample {
  entries, marker_until, processor_rows, send_buffer, two_processors, view_processors, whole_marker,
}

with scenarios

test "each processor's buffer is one batch, and reaches a viewer in one round" {
  with_server(() => {
    expect send_buffer([1, 3, 4, 5, 7, 9]) == [:accepted(6, 1)]
    expect send("rig", list_gaps(0))
      == [:gaps(9, [(2, 2, 100, 200), (6, 6, 300, 500), (8, 8, 500, 700)])]

    var shown = view_processors("ann")
    expect shown.signs() == ["??w??????", "?????????", "?????????", "?????????"]
    expect shown.apply(send("ann", mark(3, 200, 300, ""))) == [:marked(1)]
    expect shown.markers[1] == [marker_until(300), :holders(1, 0, (0, 100, 0, []))]

    expect send_buffer([2, 6, 8, 10]) == [:accepted(4, 10)]
    updates = receive("ann")
    expect updates.filter(update => update is :status(..)) == [:status(100, 800, 10, 0)]
    _ = shown.apply(updates)
    expect shown.signs() == processor_rows and shown.markers[1] == whole_marker()

    restart()
    restarted = view_processors("bo")
    expect restarted.rows == shown.rows and restarted.markers == shown.markers
  })
}

test "a buffer's records may be in any order, and are the same as those sent by C" {
  with_server(() => {
    expect send_buffer([2, 6, 8, 10, 1, 3, 4, 5, 7, 9]) == [:accepted(10, 10)]
    expect view_processors("ann").signs() == processor_rows
    expect send("rig", add_records_on(1, two_processors())) == [:accepted(0, 10)]
    expect send("rig", add_records(1, [record(100, 1, 'R')])) == [:refused(6)]
  })
}

test "a record that's in a buffer twice counts once" {
  with_server(() => {
    expect send_buffer([2, 1, 2, 3, 2, 5, 5]) == [:accepted(4, 3)]
    expect connect_viewer("ann") == [:status(100, 300, 4, 1)]
  })
}

test "a buffer counts only its new records, and one that's refused leaves nothing behind" {
  (buffer, code) = each(
    (entries([6]) + [(9, record_on(1, 700, 1, 'R'))] + entries([10]), 6),
    (entries([6]) + [(8, record_on(1, 750, 3, 'R'))], 5),
    ([(8, record_on(1, 400, 3, 'R'))] + entries([6]), 5),
    (entries([6, 8, 10]) + [(8, record_on(0, 600, 3, 'R'))], 6),
  )
  with_server(() => {
    rig_sends_on(1, two_processors()[..4])
    expect send_buffer([9, 4, 5, 2]) == [:accepted(2, 5)]
    gaps = Message.gaps(9, [(6, 8, 300, 700)])
    expect send("rig", list_gaps(0)) == [gaps]
    shown = view_processors("ann")

    expect send("rig", add_buffer(buffer)) == [:refused(code)]
    expect send("rig", list_gaps(0)) == [gaps]
    expect receive("ann").is_empty()
    expect view_processors("bo").rows == shown.rows
  })
}

test "of two buffers that conflict and are sent at once, a viewer sees one whole and none of the other" {
  with_server(() => {
    connect_rig("spare")
    _ = connect_viewer("ann")
    rival = add_buffer(entries([2, 6, 8]) + [(9, record_on(1, 700, 1, 'R'))])
    (to_rig, to_spare, to_ann) = simulate(
      only: [],
      () => tasks.all(
        () => send_buffer([1, 3, 4, 5, 7, 9]),
        () => send("spare", rival),
        () => send("ann", list_processors()),
      ),
    )

    (count, processor, held) = if to_rig == [:refused(6)] { (4, 1, 100) } else { (6, 0, 0) }
    expect (to_rig, to_spare) == ([:accepted(6, 1)], [:refused(6)])
      or (to_rig, to_spare) == ([:refused(6)], [:accepted(4, 0)])
    seen = to_ann + receive("ann")
    expect seen.filter(message => message is :status(..)) == [:status(100, 700, count, 9 - count)]
    expect seen.has(:processors([])) or seen.has(:processors([(processor, held)]))
  })
}
