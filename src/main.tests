// These tests run the real main on a simulated network, disk and clock.
import server/scenarios
import ./client { frame, int32, name_task, send }

with scenarios

fn with_server(scenario: fn()) {
  scenarios.run(main, settings: ["--listen", "127.0.0.1:8090"], scenario)
}

test "a frame is handled once it's whole" {
  with_server(() => {
    request = name_task(7, "RenderThread")
    expect send("rig", request[..6]).is_empty()
    expect send("rig", concat([request[6..], request])) == [:done, :done]
  })
}

test "a malformed frame closes the connection, and the frames after it aren't run" {
  malformed = each(
    int32(0),
    int32(1 << 30),
    frame('?', []),
    frame('N', [int32(7)]),
    frame('N', [int32(7), [1, 'a', 'b']]),
    frame('N', [int32(7), [1, 0xff]]),
    name_task(0, "idle"),
    name_task(7, ""),
    name_task(7, "\x1b[2J"),
  )
  with_server(() => {
    expect send("rig", concat([malformed, name_task(7, "ui")])) == [:refused(1), :closed]
  })
}
