// Who leads the viewers, and how they hear that something has changed. None of it is saved.
must only panic explicitly

import tasks
import ./columns { View }
import ./records { Name }
import ./state { database, State }

// Viewers hear of saved changes no more often than this, however fast the rig sends.
const update_interval = 50ms

// If the trace hasn't caught up by then, viewers hear of its records anyway.
const longest_backlog = 2s

pub const news = tasks.Notify.new()

// This isn't a `shared_state`, whose changes panic when memory is nearly full. In the task that
// announces changes, that would end the server.
pub shared port Shared = Room {
  current,
  latest_version,
  add_seat,
  lead,
  move_view,
  step_down,
  announce,
}

// A seat stands for one connection, since the same person may have several.
pub type SeatId = distinct Int

pub data Leader { seat: SeatId, name: Name }

pub type Room {
  pub readonly version: Int = 0,  // This goes up whenever a viewer may have something to be sent.
  pub readonly leader: Leader? = none,
  pub readonly view: View? = none,  // What followers see. It stays when its leader goes.
  seat_count: Int = 0,
}
  // Whoever leads has a view to follow.
  claim if @leader is not none { @view is not none }
  // Viewers hear of every change of the leader or the view.
  claim every method {
    if @leader != old @leader or @view != old @view { @version > old @version }
  }

pub fn Room.new() -> Room { Room {} }

pub fn version() -> Int { Shared.latest_version() }

pub fn current() -> Room { Shared.current() }

// However a connection ends, its seat is dropped, and it's no longer the leader.
pub unique type Seat { pub readonly id: SeatId } cleanup step_down(id)

pub fn take_seat() -> Seat { Seat { id: Shared.add_seat() } }

pub fn lead(leader: Leader, view: View) { Shared.lead(leader, view) }

pub fn move_view(seat: SeatId, view: View) { Shared.move_view(seat, view) }

pub fn step_down(seat: SeatId) { Shared.step_down(seat) }

pub fn wake_viewers() { Shared.announce() }

fn Room.current(self) -> Room { self }

fn Room.latest_version(self) -> Int { @version }

fn Room.add_seat(edit self) -> SeatId {
  @seat_count += 1
  SeatId(@seat_count)
}

fn Room.lead(edit self, leader: Leader, view: View) {
  // Anyone may take the lead, so a leader who has walked away can't hold on to it.
  claim @leader == leader and @view == view

  @leader = leader
  @view = view
  @announce()
}

fn Room.move_view(edit self, seat: SeatId, view: View) {
  // Followers go wherever the leader looks, and nobody else can move them.
  claim if old @leader is some(leader) and leader.seat == seat {
    @view == view
  } else {
    @view == old @view
  }

  claim @leader == old @leader

  if @leader?.seat != seat { return }
  @view = view
  @announce()
}

fn Room.step_down(edit self, seat: SeatId) {
  // Only the leader can step down, and its followers stay where they are.
  claim if old @leader is some(leader) and leader.seat == seat {
    @leader is none
  } else {
    @leader == old @leader
  }

  claim @view == old @view

  if @leader?.seat != seat { return }
  @leader = none
  @announce()
}

fn Room.announce(edit self) {
  @version += 1
  news.wake_all()
}

// Runs until it's canceled. It watches the store itself, because a writer may be stopped between
// saving a change and announcing it.
pub fn announce_saved_changes() {
  loop {
    revision = database.state().revision()
    Shared.announce()
    if tasks.sleep(update_interval) is not :woke { return }

    wait_for(forever, saved => saved.revision() != revision)

    // Each viewer would otherwise redo its own lanes, and hold up the changes that do them all.
    wait_for(longest_backlog, saved => saved.trace.is_caught_up())
    if tasks.is_canceled() { return }
  }
}

fn wait_for(timeout: Duration, test: pure fn(State) -> Bool) {
  change = database.watch(saved => test(saved)) catch e {
    panic("a test that reads only memory failed: {e}")
  }

  _ = change.key.wait_until(timeout, () => change.is_due())
}
