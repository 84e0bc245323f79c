// Turns a batch's records into a lane's spans.
//
// A span runs from a task's record to its next one, unless records are missing in between. Any of
// those could be the task's own, so the span stops where the gap begins, and no span covers the
// time from there to the task's next record. That time is what viewers see as unknown.
import ./archive { Stretch }
import ./lanes { Lane }
import ./records { Batch, Number, Time }
import ./spans { open_end, End, Span }

// Where a batch has landed in the trace.
pub data Placement {
  first: Number,
  last: Number,
  stretch: Stretch,     // The stretch that the batch is now part of.
  is_at_end: Bool,      // Whether that's the trace's last stretch.
  old_trace_end: Time,  // Where the trace ended before the batch.
}

// Where a span of this stretch ends if the task has no later record in it.
fn Placement.known_until(self) -> End {
  if @is_at_end { open_end } else { @stretch.end }
}

// The lane of a task with no records. Record 0 counts as every task going to sleep.
pub fn blank_lane() -> Lane {
  Lane(Span { number: 0, event: :sleep, from: 0, to: open_end })
}

// Returns each task's records, as spans that no later record has ended yet.
pub fn spans_by_task(batch: Batch, placement: Placement) -> Map<u32, List<Span>> {
  var by_task = Map<u32, List<Span>>()
  for i, record in batch.records {
    by_task.get_or_insert(record.task, []).push(Span {
      number: batch.first + i,
      event: record.event,
      from: record.time,
      to: placement.known_until(),
    })
  }

  by_task
}

// Returns the lane with the batch in it, or none if that changes nothing. `arrived` is this task's
// part of the batch. Even if it's empty, the batch may open or fill a gap.
pub fn weave(lane: Lane, placement: Placement, arrived: [Span]) -> Lane? {
  affected = affected_spans(lane, placement)
  var before = affected[0]
  before.to = if before.number >= placement.stretch.first {
    placement.known_until()
  } else {
    min(before.to, placement.old_trace_end)
  }

  var woven: List<Span> = [before]
  for span in arrived { append(edit woven, span, placement.stretch) }
  if affected.last() is some(after) and after.number > placement.last {
    append(edit woven, after, placement.stretch)
  }

  if woven == affected { return none }
  var edited = lane
  for span in affected[1..] { edited.replace(span.number, []) }
  edited.replace(before.number, woven)
  edited
}

// Returns the span before the batch, those from records that it repeats, and the one after it if
// that's in the same stretch.
fn affected_spans(lane: Lane, placement: Placement) -> List<Span> {
  var span = lane.span_before(placement.first) else panic("every lane begins with record 0")
  var affected: List<Span> = [span]
  while span.number <= placement.last {
    span = lane.span_after(span.number) else break
    if span.number <= placement.stretch.last { affected.push(span) }
  }

  affected
}

fn append(edit woven: List<Span>, span: Span, stretch: Stretch) {
  edit previous = woven[woven.size - 1]
  if previous.number >= stretch.first {
    // A kernel may wake a task that's already awake. That mustn't end a run, or split a stall into
    // two waits that are both under the limit.
    if span.event is :wake(_) and previous.activity() is not :asleep {
      previous.to = span.to
      return
    }

    previous.to = span.from
  }

  woven.push(span)
}
