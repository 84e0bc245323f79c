// These tests run the real main on a simulated network, disk and clock.
import server/scenarios
import ./client { frame, hello, int32, name_task, send }

with scenarios

fn with_server(scenario: fn()) {
  settings = ["--listen", "127.0.0.1:8090", "RIG_TOKENS=rig:{token_of("rig")}"]
  scenarios.run(main, settings: settings, () => {
    connect_rig("rig")
    scenario()
  })
}

fn token_of(name: Str) -> Text { "the-test-token-of-{name}" }

fn connect_rig(connection: Str) {
  expect send(connection, hello('R', token_of("rig"))) == [:done]
}

test "nothing is run for a client without the right token" {
  with_server(() => {
    request = name_task(7, "ui")
    expect send("a", concat([hello('R', "a guess"), request])) == [:refused(4), :closed]
    expect send("b", request) == [:refused(1), :closed]
    expect send("c", frame('H', [[2, 'R'], client.text(token_of("rig"))])) == [:refused(1), :closed]
  })
}

test "a quiet rig stays connected, but doesn't hold up a shutdown" {
  with_server(() => {
    scenarios.wait(1h, jumps: 10)
    expect send("rig", name_task(7, "ui")) == [:done]

    since = scenarios.checkpoint()
    scenarios.send_sigterm()
    expect since.exit_codes() == [0]
    expect scenarios.checkpoint().at - since.at < 1_000
  })
}

test "a frame is handled once it's whole" {
  with_server(() => {
    request = name_task(7, "RenderThread")
    expect send("rig", request[..6]).is_empty()
    expect send("rig", concat([request[6..], request])) == [:done, :done]
  })
}

test "a malformed frame closes the connection, and the frames after it aren't run" {
  malformed = each(
    int32(0),
    int32(1 << 30),
    frame('?', []),
    frame('N', [int32(7)]),
    frame('N', [int32(7), [1, 'a', 'b']]),
    frame('N', [int32(7), [1, 0xff]]),
    name_task(0, "idle"),
    name_task(7, ""),
    name_task(7, "\x1b[2J"),
  )
  with_server(() => {
    expect send("rig", concat([malformed, name_task(7, "ui")])) == [:refused(1), :closed]
  })
}
