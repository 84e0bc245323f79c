// These tests run the real main on a simulated network, disk and clock.
import tasks
import server/scenarios
import ./client { add_records, frame, hello, int32, list_gaps, name_task, record, send }

with scenarios

fn with_server(scenario: fn()) {
  settings = ["--listen", "127.0.0.1:8090", "RIG_TOKENS=rig:{token_of("rig")}"]
  scenarios.run(main, settings: settings, () => {
    connect_rig("rig")
    scenario()
  })
}

fn token_of(name: Str) -> Text { "the-test-token-of-{name}" }

fn connect_rig(connection: Str) {
  expect send(connection, hello('R', token_of("rig"))) == [:done]
}

test "nothing is run for a client without the right token" {
  with_server(() => {
    request = name_task(7, "ui")
    expect send("a", concat([hello('R', "a guess"), request])) == [:refused(4), :closed]
    expect send("b", request) == [:refused(1), :closed]
    expect send("c", frame('H', [[2, 'R'], client.text(token_of("rig"))])) == [:refused(1), :closed]
  })
}

test "a quiet rig stays connected, but doesn't hold up a shutdown" {
  with_server(() => {
    scenarios.wait(1h, jumps: 10)
    expect send("rig", name_task(7, "ui")) == [:done]

    since = scenarios.checkpoint()
    scenarios.send_sigterm()
    expect since.exit_codes() == [0]
    expect scenarios.checkpoint().at - since.at < 1_000
  })
}

test "a frame is handled once it's whole" {
  with_server(() => {
    request = name_task(7, "RenderThread")
    expect send("rig", request[..6]).is_empty()
    expect send("rig", concat([request[6..], request])) == [:done, :done]
  })
}

test "a malformed frame closes the connection, and the frames after it aren't run" {
  malformed = each(
    int32(0),
    int32(1 << 30),
    frame('?', []),
    frame('N', [int32(7)]),
    frame('N', [int32(7), [1, 'a', 'b']]),
    frame('N', [int32(7), [1, 0xff]]),
    add_records(1, []),
    add_records(0, [record(5, 7, 'R')]),
    add_records(1 << 61, [record(5, 7, 'R'), record(6, 7, 'S')]),
    add_records(1, [record((1 << 61) + 1, 7, 'R')]),
    add_records(1, [record(5, 7, 'X')]),
    add_records(1, [record(5, 7, 'R', waker: 8)]),
    name_task(0, "idle"),
    name_task(7, ""),
    name_task(7, "\x1b[2J"),
  )
  with_server(() => {
    expect send("rig", concat([malformed, name_task(7, "ui")])) == [:refused(1), :closed]
  })
}

test "the rig is told what's missing, and may send a record again but not change it" {
  with_server(() => {
    (first, second, third) = (record(10, 7, 'W'), record(20, 7, 'R'), record(30, 7, 'S'))
    expect send("rig", add_records(1, [first])) == [:accepted(1, 1)]
    expect send("rig", add_records(3, [third])) == [:accepted(1, 1)]
    expect send("rig", list_gaps(0)) == [:gaps(3, [(2, 2, 10, 30)])]

    expect send("rig", add_records(2, [record(31, 7, 'R')])) == [:refused(5)]
    expect send("rig", add_records(2, [second, record(30, 7, 'P')])) == [:refused(6)]
    expect send("rig", add_records(1, [first, second, third])) == [:accepted(1, 3)]
    expect send("rig", list_gaps(0)) == [:gaps(3, [])]
  })
}

test "when two rigs send the same records at once, they count once" {
  with_server(() => {
    connect_rig("spare")
    batch = add_records(1, [record(10, 7, 'R'), record(20, 7, 'S')])
    replies = simulate(only: [], () => tasks.map(["rig", "spare"], rig => send(rig, batch)))
    expect replies.has([:accepted(2, 2)]) and replies.has([:accepted(0, 2)])
  })
}
