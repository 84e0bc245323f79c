// Keeps a batch from visiting the lanes of tasks that have no part in it. A trace may have
// thousands of gaps, and thousands of quiet tasks.
//
// Each task in a stretch has a span that ends where the next gap begins. When that gap moves, a
// short stretch's spans are simply edited. But a rig that fills gaps in order moves the end of one
// long stretch again and again. So one stretch has a loose end: its tasks' last spans are left as
// they were, and each is tied to the stretch's end as its lane is read.
part proofs/repairs

import ./archive { Stretch }
import ./history { History }
import ./lanes { Lane }
import ./records { Batch, Number }
import ./spans { in_order, open_end, End, Span }
import ./timeline { Timeline }
import ./weaving { Placement }

// The records from `first` through `last`, if there are any.
pub data Run { first: Number, last: Number }

pub const no_run = Run { first: 1, last: 0 }

pub fn Run.size(self) -> Int { max(@last - @first + 1, 0) }

pub fn Run.covers(self, other: Run) -> Bool {
  other.size() == 0 or (@first <= other.first and other.last <= @last)
}

// Each task's last span in this stretch ends at `to`, whatever the table of lanes has.
pub data LooseEnd { stretch: Run, to: End }

pub const no_loose_end = LooseEnd { stretch: no_run, to: 0 }

pub fn LooseEnd.tie(self, lane: Lane) -> Lane {
  claim every line: Timeline {
    if @is_in(line.history) and nearly_matches(line, lane.spans(), @stretch) {
      line.matches(result.spans())
    }
  }

  last = lane.span_before(@stretch.last + 1) else panic("every lane begins with record 0")
  var tied = lane
  if last.began_since(@stretch.first) and last.to != @to {
    tied.replace(last.number, last.number, [Span { ..last, to: @to }])
  }

  prove @ties(lane.spans(), last, tied.spans())
  prove every line: Timeline {
    if @is_in(line.history) and nearly_matches(line, lane.spans(), @stretch) {
      line.matches(tied.spans())
    }
  } by {
    tying_is_right(line, lane.spans(), self, last, tied.spans())
  }

  tied
}

// Returns the records before the gap that the batch opens, moves or fills. `stretch` is the one
// that the batch ends up in, and `old_last` is the last stretch without the batch.
pub fn run_before_gap(batch: Batch, stretch: Stretch, old_last: Stretch) -> Run {
  if stretch.first > old_last.last {
    Run { first: old_last.first, last: old_last.last }
  } else if batch.first < old_last.first {
    Run { first: stretch.first, last: batch.first - 1 }
  } else {
    no_run
  }
}

// A batch that fills a gap joins up the spans of each task that's on both sides of it. Either side
// has all of those tasks, so this returns the shorter one.
pub fn run_beside_join(batch: Batch, stretch: Stretch) -> Run {
  spec own = Run { first: batch.first, last: batch.last() }
  claim every line: Timeline {
    if result.misses(line) and own.misses(line) { is_on_one_side(line, own, stretch) }
  }

  if batch.last() == stretch.last { return no_run }
  before = Run { first: stretch.first, last: batch.first - 1 }
  after = Run { first: batch.last() + 1, last: stretch.last }
  if before.size() < after.size() { before } else { after }
}
