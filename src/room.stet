// What the viewers share that isn't saved, and how they hear that something has changed.
import shared_state { SharedState, Tx }
import tasks
import ./state { database }

// Viewers hear of saved changes no more often than this, however fast the rig sends.
const update_interval = 50ms

pub const news = tasks.Notify.new()

pub shared port Shared = SharedState<Room>

// `version` goes up whenever a viewer may have something new to be sent.
pub type Room { version: Int = 0 }

pub fn new() -> SharedState<Room> { shared_state.new(Room {}) }

pub fn version() -> Int { shared_state.read(Shared, room => room.version) }

fn Room.announce(edit self, edit tx: Tx) {
  @version += 1
  tx.wake_all(news)
}

// Runs until it's canceled. It watches the store itself, because a writer may be stopped between
// saving a change and announcing it.
pub fn announce_saved_changes() {
  loop {
    revision = database.state().revision()
    shared_state.change(Shared, (room, tx) => room.announce(edit tx))
    if tasks.sleep(update_interval) is not :woke { return }

    change = database.watch(saved => saved.revision() != revision) catch e {
      panic("a test that reads only memory failed: {e}")
    }

    if not change.key.wait_until(forever, () => change.is_due()) { return }
  }
}
