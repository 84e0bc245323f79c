// What the server does when memory is short, so that connections outlive it. The runtime stops any
// task that needs more than is left. So a connection's own task takes very little, and does its
// work in other tasks. If one of those is stopped, a request is refused, and a drawing is retried.
import serving
import tasks
import server/listener { EndReason }
import ./memory
import ./picture { Picture, Snapshot }
import ./refusal { Refusal }
import ./room
import ./state { database }
import ./trace { Trace }

const pause = 25ms

// ## Work that's stopped

// Why the runtime stopped some work, and what each kind of work then fails with. Catching up saves
// nothing of a request's, so that's still refused as full, and not as perhaps saved.
table Stop               | of_request: Refusal | of_catching_up: Refusal | of_drawing: EndReason {
  no_memory              | :full               | :full                   | :full
  no_memory_after_saving | :unavailable        | :full                   | :full
  other                  | :unavailable        | :unavailable            | :aborted
}

fn stop_in(report: tasks.StopReport) -> Stop {
  if report.reason is not :memory { return :other }
  if report.had_side_effect { :no_memory_after_saving } else { :no_memory }
}

fn in_own_task<T: Copy + Owned, E: Copy + Owned>(
  failure_for: fn(Stop) -> E,
  max_bytes: Int = Size.max_items(),
  work: concurrent fn() -> T fails E,
) -> T fails E {
  tasks.isolated(tasks.Limits { memory: max_bytes }, work) catch tasks.StopReport(report) {
    fail failure_for(stop_in(report))
  }
}

// Does a request's work, and refuses the request if that's stopped.
pub fn or_refuse<T: Copy + Owned>(work: concurrent fn() -> T fails Refusal) -> T fails Refusal {
  in_own_task(stop => stop.of_request, work)
}

// ## Backlogs

// Call this before adding records, which can't be done while there's a backlog.
pub fn catch_up_before_adding() fails Refusal {
  in_own_task(stop => stop.of_catching_up, () => catch_up(:large_steps))
  serving.restart_side_effects()
}

// A request's reply stands even if this fails, and the next batch will try again.
pub fn catch_up_before_replying() {
  or_refuse(() => catch_up(:large_steps)) catch _ {}
}

// A rig's steps are as large as memory allows. Many viewers may help at once, so theirs are small.
type Pace = large_steps | small_steps

// Works through the trace's backlog, if it has one.
fn catch_up(pace: Pace) fails Refusal {
  var has_waited_in_vain = false
  while not database.state().trace.is_caught_up() {
    task_count = database.state().trace.task_count()
    match next_move(task_count <= few_tasks, memory.is_overfull(), has_waited_in_vain) {
      :go_on => {}
      :wait_first => has_waited_in_vain = not outlast_shortage()
      :give_up => fail Refusal.full
    }

    match pace {
      :large_steps => state.take_step(memory.bytes_until_full())
      :small_steps => state.take_small_step()
    }
  }
}

// With so few tasks, even one lane may be too large for a viewer to copy out of a backlog.
const few_tasks = 8

type Move = go_on | wait_first | give_up

// The lanes that a step replaces aren't always freed at once, since the store keeps some for a
// while and viewers may be drawing them. So catching up gives up before it takes the memory that
// viewers need. If they couldn't draw from the backlog, it has to finish, and only waits for them.
table next_move(has_few_tasks: Bool, is_overfull: Bool, has_waited_in_vain: Bool) -> Move {
  false | false | _     => :go_on
  false | true  | _     => :give_up
  true  | _     | false => :wait_first
  true  | _     | true  => :go_on
}

// Waits while an ordinary view might not be drawn. Returns false if that's still so after 2 s.
fn outlast_shortage() -> Bool {
  deadline = Clock.monotonic() + 2s
  while memory.is_short_for_drawing() {
    if Clock.monotonic() >= deadline or tasks.sleep(pause) is not :woke { return false }
  }

  true
}

// ## Drawing

// Disconnects a viewer with a large picture, if others may have no memory for ordinary ones.
pub fn give_way(shown: Picture) {
  if shown.is_large() and not outlast_shortage() {
    Log.line("disconnecting a viewer, since there's no memory for its large view")
    fail EndReason.aborted
  }
}

const max_tries = 20  // The pauses between them come to 5 s.

// Runs `first`, and then `again` for as long as memory runs out. The pauses get longer and longer,
// since others may only have taken the memory for a moment.
pub fn try_and_retry<T: Copy + Owned>(
  first: concurrent fn() -> T fails EndReason,
  again: concurrent fn() -> T fails EndReason,
) -> T fails EndReason {
  for tries in 1..=max_tries {
    return or_full(() => if tries == 1 { first() } else { again() }) catch :full {
      if tasks.sleep(pause * tries) is :woke { continue }
      break
    }
  }

  fail EndReason.aborted
}

pub fn retrying<T: Copy + Owned>(work: concurrent fn() -> T fails EndReason) -> T fails EndReason {
  try_and_retry(work, work)
}

fn or_full<T: Copy + Owned>(
  max_bytes: Int = Size.max_items(),
  work: concurrent fn() -> T fails EndReason,
) -> T fails EndReason {
  in_own_task(stop => stop.of_drawing, max_bytes, work)
}

// How a viewer gets its lanes from a backlog. Reading one makes a copy of it, which may be a large
// part of the trace.
pub type Reading = all_at_once | row_by_row

// Frees what it can for a picture that ran out of memory, and returns how to try it next.
pub fn make_way_for(shown: Picture) -> Reading {
  if not shown.is_large() { room.wake_viewers() }  // They may have to give way.
  catch_up(:small_steps) catch _ { return :row_by_row }
  :all_at_once
}

// A viewer may copy this many bytes of lanes however full the trace is.
const small_copy = 512 << 10

// Fails as full before the copies take the memory that others need.
pub fn take_snapshot(shown: Picture, source: Trace, reading: Reading) -> Snapshot {
  if source.is_caught_up() { return shown.snapshot(source) }
  match reading {
    :all_at_once =>
      or_full(max(memory.bytes_until_full() / 4, small_copy), () => shown.snapshot(source))
    :row_by_row => picture.whole_snapshot(source)
  }
}

// Draws a row whose lane has to be copied. `draw` mustn't wait, so that only one viewer at a time
// has such a copy, and can take most of what's left.
pub fn draw_alone<T: Copy + Owned>(draw: concurrent fn() -> T fails EndReason) -> T
    fails EndReason {
  or_full(max(memory.bytes_for_drawing() * 3 / 4, 0), draw)
}
