// Who leads the viewers, and how they hear that something has changed. None of it is saved.
import shared_state { SharedState, Tx }
import tasks
import ./columns { View }
import ./records { Name }
import ./state { database }

// Viewers hear of saved changes no more often than this, however fast the rig sends.
const update_interval = 50ms

pub const news = tasks.Notify.new()

pub shared port Shared = SharedState<Room>

// A seat stands for one connection, since the same person may have several.
pub type SeatId = distinct Int

pub data Leader { seat: SeatId, name: Name }

pub type Room {
  pub readonly version: Int = 0,  // This goes up whenever a viewer may have something to be sent.
  pub readonly leader: Leader? = none,
  pub readonly view: View? = none,  // What followers see. It stays when its leader goes.
  seat_count: Int = 0,
}
  // Whoever leads has a view to follow.
  claim if @leader is not none { @view is not none }
  // Viewers hear of every change of the leader or the view.
  claim every method {
    if @leader != old @leader or @view != old @view { @version > old @version }
  }

pub fn new() -> SharedState<Room> { shared_state.new(Room {}) }

pub fn version() -> Int { shared_state.read(Shared, room => room.version) }

pub fn current() -> Room { shared_state.read(Shared, room => copy room) }

// However a connection ends, its seat is dropped, and it's no longer the leader.
pub unique type Seat { pub readonly id: SeatId } cleanup step_down(id)

pub fn take_seat() -> Seat {
  id = shared_state.change(Shared, (room, _) => {
    room.seat_count += 1
    SeatId(room.seat_count)
  })

  Seat { id }
}

pub fn lead(leader: Leader, view: View) {
  shared_state.change(Shared, (room, tx) => room.lead(edit tx, leader, view))
}

pub fn move_view(seat: SeatId, view: View) {
  shared_state.change(Shared, (room, tx) => room.move_view(edit tx, seat, view))
}

pub fn step_down(seat: SeatId) {
  shared_state.change(Shared, (room, tx) => room.step_down(edit tx, seat))
}

fn Room.lead(edit self, edit tx: Tx, leader: Leader, view: View) {
  // Anyone may take the lead, so a leader who has walked away can't hold on to it.
  claim @leader == leader and @view == view

  @leader = leader
  @view = view
  @announce(edit tx)
}

fn Room.move_view(edit self, edit tx: Tx, seat: SeatId, view: View) {
  // Followers go wherever the leader looks, and nobody else can move them.
  claim if old @leader is some(leader) and leader.seat == seat {
    @view == view
  } else {
    @view == old @view
  }

  claim @leader == old @leader

  if @leader?.seat != seat { return }
  @view = view
  @announce(edit tx)
}

fn Room.step_down(edit self, edit tx: Tx, seat: SeatId) {
  // Only the leader can step down, and its followers stay where they are.
  claim if old @leader is some(leader) and leader.seat == seat {
    @leader is none
  } else {
    @leader == old @leader
  }

  claim @view == old @view

  if @leader?.seat != seat { return }
  @leader = none
  @announce(edit tx)
}

fn Room.announce(edit self, edit tx: Tx) {
  @version += 1
  tx.wake_all(news)
}

// Runs until it's canceled. It watches the store itself, because a writer may be stopped between
// saving a change and announcing it.
pub fn announce_saved_changes() {
  loop {
    revision = database.state().revision()
    shared_state.change(Shared, (room, tx) => room.announce(edit tx))
    if tasks.sleep(update_interval) is not :woke { return }

    change = database.watch(saved => saved.revision() != revision) catch e {
      panic("a test that reads only memory failed: {e}")
    }

    if not change.key.wait_until(forever, () => change.is_due()) { return }
  }
}
