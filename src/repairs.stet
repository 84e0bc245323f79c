// Finds the lanes that a batch can change, besides those of its own tasks. Visiting every lane
// would be simpler, but a trace may have thousands of gaps and thousands of quiet tasks.
import ./archive { Stretch }
import ./records { Number }
import ./weaving { Placement }

// The records from `first` through `last`, if there are any. Every task has a span at record 0.
pub data Run { first: Number, last: Number }

pub const no_run = Run { first: 1, last: 0 }

pub fn Run.size(self) -> Int { max(@last - @first + 1, 0) }

// Returns the records before the gap that the batch opens, moves or fills. Each of their tasks has
// a span that ends where that gap begins.
pub fn run_before_gap(placement: Placement, old_last: Stretch) -> Run {
  if placement.stretch.first > old_last.last {
    Run { first: old_last.first, last: old_last.last }
  } else if placement.first < old_last.first {
    Run { first: placement.stretch.first, last: placement.first - 1 }
  } else {
    no_run
  }
}
