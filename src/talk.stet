// The start and the end of a connection.
import net
import server/auth_throttle
import server/config
import server/listener
import ./frames
import ./messages
import ./places { Places }
import ./records { Name }
import ./requests
import ./rig
import ./viewer

// The listener can't tell a rig from a viewer, so it has slots for many more connections than there
// are places. The spare ones hear hellos, however many of those are refused.
pub const options: listener.Options = listener.Options {
  request_read_timeout: 30s,
  shutdown_timeout: 4s,
  files_per_connection: 0,
  memory_per_connection: 256 << 10,  // Ample for a connection that has no place.
}

const memory_per_place = 12 << 20  // The picture of the largest view.

// Half of the slots stay spare even if it's files that limit them, since a busy listener may allow
// one address no more than that.
pub fn place_count() -> Int {
  with_pictures = listener.Options { ..options, memory_per_connection: memory_per_place }
  min(with_pictures.effective_max_connections(), options.effective_max_connections() / 2)
}

pub data Tokens { rigs: config.Tokens, viewers: config.Tokens }

pub fn read_tokens() -> Tokens {
  rigs = config.tokens_from_env("RIG_TOKENS")
  viewers = config.tokens_from_env("VIEWER_TOKENS")
  if viewers.names().any(name => Name.of(name) is none) {
    fail config.exit_error(2, "each name in VIEWER_TOKENS has to be 1 to 64 printable bytes")
  }

  Tokens { rigs, viewers }
}

pub fn handle_connection(edit connection: listener.Connection, tokens: Tokens) {
  // Nobody is served without a token for that role, since records can't be taken back.
  claim before rig.serve(_) {
    last auth_throttle.verify_token_text(_, _, checked) returned :valid(_)
      and identical(checked, tokens.rigs)
  }

  claim before viewer.serve(_, _) {
    last auth_throttle.verify_token_text(_, _, checked) returned :valid(_)
      and identical(checked, tokens.viewers)
  }

  // Nor is anybody served without a place for that role.
  claim before rig.serve(_) {
    any Places.admit(role) returned place { role is :rig and place is not none }
  }

  claim before viewer.serve(_, _) {
    any Places.admit(role) returned place { role is :viewer and place is not none }
  }

  connection.mark_idle()
  body = frames.read_first(edit connection, requests.max_hello_size)
  hello = requests.parse_hello(body) catch refusal {
    return connection.send(messages.refused(refusal))
  }

  allowed = match hello.role {
    :rig => tokens.rigs
    :viewer => tokens.viewers
  }

  name = match auth_throttle.verify_token_text(connection.socket, hello.token, allowed) {
    :valid(owner) => owner
    :invalid => return connection.send(messages.refused(:denied))
    :try_later => return connection.send(messages.refused(:unavailable))
  }

  _place = Places.admit(hello.role) else return connection.send(messages.refused(:full))
  connection.evict_when_full = :never
  connection.send(messages.done())
  connection.idle_timeout = forever  // A phone may be quiet. TCP keepalive drops a dead client.
  match hello.role {
    :rig => rig.serve(edit connection)
    :viewer => viewer.serve(edit connection, Name.of(name) else panic("`read_tokens` checked it"))
  }
}

pub fn send_goodbye(socket: net.Conn, reason: listener.EndReason) {
  match reason {
    :full => _ = Net.write(socket, messages.refused(:full))
    :too_long => _ = Net.write(socket, messages.refused(:malformed))
    :draining | :idle | :stopped(_) | :closed | :aborted => {}
  }
}
