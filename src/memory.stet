// Keeps a connection alive when memory is short. The runtime stops any task that needs more than is
// left, so a connection's own task takes very little.
import runtime
import serving
import tasks
import server/listener { EndReason }
import ./refusal { Refusal }

const pause = 25ms
const max_tries = 20  // The pauses between them come to 5 s.

// Does a request's work in a task of its own, and refuses the request if that's stopped.
pub fn or_refuse<T: Copy + Owned>(work: concurrent fn() -> T fails Refusal) -> T fails Refusal {
  tasks.isolated(work) catch tasks.StopReport(stop) {
    fail if stop.reason is :memory and not stop.had_side_effect {
      Refusal.full
    } else {
      Refusal.unavailable
    }
  }
}

// Does a viewer's work in a task of its own, and fails as full if that runs out of memory.
pub fn or_full<T: Copy + Owned>(
  max_bytes: Int = Size.max_items(),
  work: concurrent fn() -> T fails EndReason,
) -> T fails EndReason {
  tasks.isolated(tasks.Limits { memory: max_bytes }, work) catch tasks.StopReport(stop) {
    fail if stop.reason is :memory { EndReason.full } else { EndReason.aborted }
  }
}

// Tries again, after longer and longer pauses, since others may only have taken the memory for a
// moment. `work` is told whether it's been tried before.
pub fn retrying<T: Copy + Owned>(work: concurrent fn(Bool) -> T fails EndReason) -> T
    fails EndReason {
  for tries in 1..=max_tries {
    return or_full(() => work(tries > 1)) catch :full {
      if tasks.sleep(pause * tries) is :woke { continue }
      break
    }
  }

  fail EndReason.aborted
}

// Waits while so little memory is left that an ordinary view might not be drawn. Returns false if
// that's still so after two seconds.
pub fn outlast_shortage() -> Bool {
  limit = runtime.read(:memory_limit) else return true
  deadline = Clock.monotonic() + 2s
  while bytes_for_drawing() < max(3 << 20, limit / 100) {
    if Clock.monotonic() >= deadline or tasks.sleep(pause) is not :woke { return false }
  }

  true
}

// This is one more than the 75% at which the store is full, so that a batch that only just fitted
// can still have its backlog worked through.
const overfull_percent = 76

// Whether the trace and the pictures have begun to take what a full store leaves for drawing.
pub fn is_overfull() -> Bool { serving.lasts_past(overfull_percent, pages: 0) }

// Whether this task may hold that many bytes now. The runtime sometimes copies what a task holds.
pub fn can_hold(bytes: Size) -> Bool {
  limit = runtime.read(:memory_limit) else return true
  used = runtime.read(:memory) else return true
  2 * bytes <= serving.may_hold(used, limit)
}

// How many more bytes can be in use before the store is full, at three quarters of the limit. From
// there the runtime holds every task to very little.
pub fn bytes_until_full() -> Int { bytes_until(:large) }

// How many more bytes can be in use before the runtime stops all but the smallest tasks. That's
// an eighth of the limit further, which only viewers can use.
pub fn bytes_for_drawing() -> Int { bytes_until(:calls) }

fn bytes_until(split: serving.Split) -> Int {
  limit = runtime.read(:memory_limit) else return Size.max_items()
  split.of(limit) - (runtime.read(:memory) else 0)
}
