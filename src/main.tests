// Helpers for the tests in scenes/, which has a file for each subject. A scene runs the real main
// on a simulated network, disk and clock.
import server/scenarios
import ./client { add_records, add_records_on, hello, send, Message }

pub fn with_tokens(rigs: Str, viewers: Str, scenario: fn()) {
  settings = ["--listen", "127.0.0.1:8090", "RIG_TOKENS={rigs}", "VIEWER_TOKENS={viewers}"]
  scenarios.run(main, settings: settings, () => scenario())
}

// Runs the scenario with a rig on the connection "rig". The viewers ann, bo and cy have tokens.
pub fn with_server(scenario: fn()) {
  viewers = ["ann", "bo", "cy"].map(name => "{name}:{token_of(name)}").join(",")
  with_tokens("rig:{token_of("rig")}", viewers, () => {
    connect_rig("rig")
    scenario()
  })
}

pub fn token_of(name: Str) -> Text { "the-test-token-of-{name}" }

pub fn connect_rig(connection: Str) {
  expect send(connection, hello('R', token_of("rig"))) == [:done]
}

// Returns what the viewer is sent on arrival.
pub fn connect_viewer(name: Str) -> List<Message> {
  messages = send(name, hello('V', token_of(name)))
  expect messages.first() == :done
  messages[1..]
}

pub fn rig_sends(first: Int, records: [List<u8>]) {
  expect send("rig", add_records(first, records))[..] is [:accepted(_, _)]
}

pub fn rig_sends_on(first: Int, records: [List<u8>]) {
  expect send("rig", add_records_on(first, records))[..] is [:accepted(_, _)]
}

pub fn restart() {
  scenarios.kill()
  scenarios.close("rig")
  scenarios.start([])
  connect_rig("rig")
}

// Leaves out the columns and the status.
pub fn steering(messages: [Message]) -> List<Message> {
  messages.filter(message => message is :view(..) | :leader(..) | :no_leader)
}

pub fn last_markers(messages: [Message]) -> Map<Int, Message> {
  var found = Map<Int, Message>()
  for message in messages {
    if message is :marker(id, ..) { found[id] = message }
  }

  found
}
