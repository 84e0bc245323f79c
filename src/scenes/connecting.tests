// Tokens, frames, and what ends a connection.
import server/scenarios
import ../client {
  add_buffer, add_records, add_records_on, follow, frame, hello, int32, lead, list_gaps, look, mark,
  name_task, receive, record, record_on, report, send, Stall,
}
import ../main {
  connect_rig, connect_viewer, rig_sends, steering, token_of, with_server, with_tokens,
}

with scenarios

test "nothing is run for a client without the right token" {
  with_server(() => {
    request = name_task(7, "ui")
    expect send("a", concat([hello('R', "a guess"), request])) == [:refused(4), :closed]
    expect send("ann", concat([hello('R', token_of("ann")), request])) == [:refused(4), :closed]
    expect send("d", hello('V', token_of("rig"))) == [:refused(4), :closed]
    expect send("e", hello('X', token_of("rig"))) == [:refused(1), :closed]
    expect send("b", request) == [:refused(1), :closed]
    expect send("c", frame('H', [[2, 'R'], client.text(token_of("rig"))])) == [:refused(1), :closed]
  })
}

test "a token that's in both lists lets in both a rig and a viewer" {
  token = token_of("ann")
  with_tokens("rig:{token}", "ann:{token}", () => {
    expect send("rig", hello('R', token)) == [:done]
    wait = add_records(1, [record(100, 1, 'W'), record(900, 1, 'R')])
    expect send("rig", wait) == [:accepted(2, 2)]

    _ = connect_viewer("ann")
    stall = Stall { from: 100, to: 900, chain_end: 0, links: [(100, 1, 0)] }
    expect send("ann", mark(1, 0, 1_000, "")) == [:marked(1), :marker(1, 100, 1, "ann", "", stall)]
  })
}

test "a frame is handled once it's whole" {
  with_server(() => {
    request = name_task(7, "RenderThread")
    expect send("rig", request[..6]).is_empty()
    expect send("rig", concat([request[6..], request])) == [:done, :done]
  })
}

test "a malformed frame closes the connection, and the frames after it aren't run" {
  malformed = each(
    int32(0),
    int32(1 << 30),
    frame('?', []),
    frame('N', [int32(7)]),
    list_gaps((1 << 61) + 1),
    frame('N', [int32(7), [1, 'a', 'b']]),
    frame('N', [int32(7), [1, 0xff]]),
    add_records(1, []),
    add_records(0, [record(5, 7, 'R')]),
    add_records(1 << 61, [record(5, 7, 'R'), record(6, 7, 'S')]),
    add_records(1, [record((1 << 61) + 1, 7, 'R')]),
    add_records(1, [record(5, 7, 'X')]),
    add_records(1, [record(5, 7, 'R', waker: 8)]),
    add_records_on(1, []),
    add_records_on(0, [record_on(0, 5, 7, 'R')]),
    add_records_on(1, [record(5, 7, 'R')]),
    add_records(1, [record_on(0, 5, 7, 'R')]),
    add_buffer([]),
    add_buffer([(0, record_on(0, 5, 7, 'R'))]),
    add_buffer([((1 << 61) + 1, record_on(0, 5, 7, 'R'))]),
    add_buffer([(1, record_on(0, 5, 7, 'R')), (2, record(5, 7, 'S'))]),
    add_buffer([(1, record_on(0, 5, 7, 'X'))]),
    name_task(0, "idle"),
    name_task(7, ""),
    name_task(7, "\x1b[2J"),
  )
  with_server(() => {
    expect send("rig", concat([malformed, name_task(7, "ui")])) == [:refused(1), :closed]
  })
}

test "a viewer's malformed request closes its connection" {
  malformed = each(
    look(0, 0, 40, 5, [7]),
    look(4_097, 0, 40, 5, [7]),
    look(4, 40, 40, 5, [7]),
    look(4, 0, 40, 5, [0]),
    mark(7, 40, 40, ""),
    mark(7, 0, 40, "\x1b[2J"),
    look(4, 0, 40, 5, List.filled(65, 7)),
    report(0, 40, 40),
    report(0, 0, (1 << 61) + 1),
    look(4, 0, 40, 5, [7, 0]),
    look(4, 0, 40, 5, [7, 0, 256]),
    look(4, 0, 40, 5, List.filled(60, 7) + [0, 0, 1, 2, 3, 4]),
    add_records(1, [record(5, 7, 'R')]),
    add_buffer([(1, record_on(0, 5, 7, 'R'))]),
  )
  with_server(() => {
    _ = connect_viewer("ann")
    expect send("ann", malformed) == [:refused(1), :closed]
  })
}

test "a record of task 0 disconnects the rig, and none of its batch is kept" {
  (first, second) = (record_on(0, 100, 1, 'R'), record_on(0, 200, 0, 'R'))
  batch = each(
    add_records(1, [record(100, 1, 'R'), record(200, 0, 'R')]),
    add_records_on(1, [first, second]),
    add_buffer([(1, first), (2, second)]),
  )
  with_server(() => {
    expect send("rig", batch) == [:refused(1), :closed]
    connect_rig("spare")
    expect send("spare", list_gaps(0)) == [:gaps(0, [])]
  })
}

test "a note with a line break disconnects the leader, and its follower keeps the view" {
  with_server(() => {
    rig_sends(1, [record(100, 1, 'W'), record(900, 1, 'R')])
    _ = connect_viewer("ann")
    _ = send("ann", lead(4, 0, 1_000, 500, [1]))
    _ = connect_viewer("bo")
    expect steering(send("bo", follow(2))) == [:view(2, 0, 1_000, 500, [1])]

    expect send("ann", mark(1, 0, 1_000, "a\nb")) == [:refused(1), :closed]
    expect receive("bo") == [:no_leader]

    rig_sends(3, [record(1_000, 1, 'S')])
    expect receive("bo") == [:row(0, [(1, (100, 400, 0, true))]), :status(100, 1_000, 3, 0)]
  })
}

test "quiet clients stay connected, but don't hold up a shutdown" {
  with_server(() => {
    _ = connect_viewer("ann")
    scenarios.wait(1h, jumps: 10)
    expect receive("ann").is_empty()
    expect send("rig", name_task(7, "ui")) == [:done]

    since = scenarios.checkpoint()
    scenarios.send_sigterm()
    expect since.exit_codes() == [0]
    expect scenarios.checkpoint().at - since.at < 1_000
  })
}
