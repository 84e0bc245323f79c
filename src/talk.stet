// The start and the end of a connection.
import net
import server/listener
import ./messages
import ./rig

pub const options: listener.Options = listener.Options {
  request_read_timeout: 30s,
  shutdown_timeout: 4s,
  files_per_connection: 0,
}

pub fn handle_connection(edit connection: listener.Connection) { rig.serve(edit connection) }

pub fn send_goodbye(socket: net.Conn, reason: listener.EndReason) {
  match reason {
    :full => _ = Net.write(socket, messages.refused(:full))
    :too_long => _ = Net.write(socket, messages.refused(:malformed))
    :draining | :idle | :stopped(_) | :closed | :aborted => {}
  }
}
