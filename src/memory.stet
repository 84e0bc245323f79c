// Keeps a connection alive when memory is short. The runtime stops any task that needs more than is
// left, so a connection's own task takes very little.
import runtime
import serving
import tasks
import ./refusal { Refusal }

// Does a request's work in a task of its own, and refuses the request if that's stopped.
pub fn or_refuse<T: Copy + Owned>(work: concurrent fn() -> T fails Refusal) -> T fails Refusal {
  tasks.isolated(work) catch tasks.StopReport(stop) {
    fail if stop.reason is :memory and not stop.had_side_effect {
      Refusal.full
    } else {
      Refusal.unavailable
    }
  }
}

// Whether this task may hold that many bytes now. The runtime sometimes copies what a task holds.
pub fn has_room_for(bytes: Size) -> Bool {
  limit = runtime.read(:memory_limit) else return true
  used = runtime.read(:memory) else return true
  2 * bytes <= serving.may_hold(used, limit)
}

// How many more bytes can be in use before the runtime holds every task to very little.
pub fn room() -> Int {
  limit = runtime.read(:memory_limit) else return Size.max_items()
  serving.Split.large.of(limit) - (runtime.read(:memory) else 0)
}
