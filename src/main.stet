// timeline --listen HOST:PORT [--data DIR]
//
// Mirrors a scheduler trace from a test rig to its viewers. PROTOCOL.md has the messages.
// RIG_TOKENS holds the `name:token` pairs that may send records, and VIEWER_TOKENS those that
// may view them.
import cli
import net
import system
import tasks
import server/listener
import server/saved_state
import ./places { Occupancy, Places }
import ./room
import ./state { database }
import ./talk

data Options is cli.Cli {
  listen: net.Address,  // where the rig and the viewers connect
  data: cli.File?,      // the folder that holds the trace and its markers (data by default)
}

fn run_listener(address: net.Address, tokens: talk.Tokens) {
  has_listened = listener.serve(
    address.host,
    address.port,
    talk.options,
    port => Console.line("listening on {address.line_with_port(port)}"),
    connection => talk.handle_connection(edit connection, tokens),
    talk.send_goodbye,
    background: room.announce_saved_changes,
  )
  if not has_listened { tasks.quit(1) }
}

fn main() {
  system.private_file_modes()
  options = cli.read<Options>("timeline")
  tokens = talk.read_tokens()
  data: Path = options.data?.path() else "data"
  occupancy = Occupancy(talk.place_count())
  with saved_state.Store = database.open_in(data, saved_state.Options {}) {
    with state.Startup = state.rebuild(), room.Shared = room.Room(), Places = occupancy {
      state.restore() catch _ {}  // It's been logged, and each change will try again.
      database.upkeep().run(() => run_listener(options.listen, tokens))
    }
  }
}
