// Measures the memory that's left. shortage.stet says what's done about it.
//
// The store is full at three quarters of the limit, and from there the runtime holds every task to
// very little. Viewers can draw in another eighth, and then it stops all but the smallest tasks.
import runtime
import serving

// How many more bytes can be in use before the store is full.
pub fn bytes_until_full() -> Int { bytes_until(:large) }

// How many more bytes can be in use before nothing can be drawn.
pub fn bytes_for_drawing() -> Int { bytes_until(:calls) }

fn bytes_until(split: serving.Split) -> Int {
  limit = runtime.read(:memory_limit) else return Size.max_items()
  split.of(limit) - (runtime.read(:memory) else 0)
}

// Whether so little is left that an ordinary view might not be drawn.
pub fn is_short_for_drawing() -> Bool {
  limit = runtime.read(:memory_limit) else return false
  bytes_for_drawing() < max(3 << 20, limit / 100)
}

// This is one more than the 75% at which the store is full, so that a batch that only just fitted
// can still have its backlog worked through.
const overfull_percent = 76

// Whether the trace and the pictures have begun to take what a full store leaves for drawing.
pub fn is_overfull() -> Bool { serving.lasts_past(overfull_percent, pages: 0) }

// Whether this task may hold that many bytes now. The runtime sometimes copies what a task holds.
pub fn can_hold(bytes: Size) -> Bool {
  limit = runtime.read(:memory_limit) else return true
  used = runtime.read(:memory) else return true
  2 * bytes <= serving.may_hold(used, limit)
}
