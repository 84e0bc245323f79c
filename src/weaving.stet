// Turns a batch's records into a lane's spans.
//
// A span runs from a task's record to its next one, unless records are missing in between. Any of
// those could be the task's own, so the span stops where the gap begins, and no span covers the
// time from there to the task's next record. That time is what viewers see as unknown.
import ./archive { Stretch }
import ./lanes { Lane }
import ./records { Batch, Number, Time }
import ./spans { in_order, open_end, End, Span }

// Where a batch has landed in the trace.
pub data Placement {
  first: Number,
  last: Number,
  stretch: Stretch,     // The stretch that the batch is now part of.
  is_at_end: Bool,      // Whether that's the trace's last stretch.
  old_trace_end: Time,  // Where the trace ended before the batch.
} where first <= last <= stretch.last

// Where a span of this stretch ends if the task has no later record in it.
fn Placement.known_until(self) -> End {
  if @is_at_end { open_end } else { @stretch.end }
}

// The lane of a task with no records. Record 0 counts as every task going to sleep.
pub fn blank_lane() -> Lane {
  Lane(Span { number: 0, event: :sleep, from: 0, to: open_end })
}

pub spec fn is_run_of(spans: [Span], first: Int, last: Int) -> Bool {
  in_order(spans) and every span in spans { first <= span.number <= last }
}

// Returns each task's records, as spans that no later record has ended yet.
pub fn spans_by_task(batch: Batch, placement: Placement) -> Map<u32, List<Span>> {
  claim every _, spans in result { is_run_of(spans, batch.first, batch.last()) }

  var by_task = Map<u32, List<Span>>()
  for i, record in batch.records {
    invariant every _, spans in by_task { is_run_of(spans, batch.first, batch.first + i - 1) }

    by_task.get_or_insert(record.task, []).push(Span {
      number: batch.first + i,
      event: record.event,
      from: record.time,
      to: placement.known_until(),
    })
  }

  by_task
}

// Returns the lane with the batch in it, or none if that changes nothing. `arrived` is this task's
// part of the batch. Even if it's empty, the batch may open or fill a gap.
pub fn weave(lane: Lane, placement: Placement, arrived: [Span]) -> Lane? {
  proved require is_run_of(arrived, placement.first, placement.last)

  affected = affected_spans(lane, placement)
  woven = woven_spans(affected, placement, arrived)
  if woven == affected { return none }
  exchanged(lane, affected, woven, proof_only(placement.reach(affected)))
}

// The highest number that weaving can touch.
spec fn Placement.reach(self, affected: [Span]) -> Number {
  if affected.last() is some(span) and span.number > @last { span.number } else { @last }
}

// Whether `affected` is all of these spans from its first one through this number.
spec fn is_cut_from(spans: [Span], affected: [Span], through: Int) -> Bool {
  affected.size > 0
    and is_run_of(affected, affected[0].number, through)
    and (every span in affected { spans.has(span) })
    and every span in spans {
      if affected[0].number <= span.number <= through { affected.has(span) }
    }
}

spec fn Placement.borders(self, affected: [Span]) -> Bool {
  affected.size > 0
    and in_order(affected)
    and affected[0].number < @first
    and (every i in 1..affected.size { @first <= affected[i].number <= @stretch.last })
    and every i in 0..affected.size - 1 { affected[i].number <= @last }
}

// Returns the span before the batch, those from records that it repeats, and the one after it if
// that's in the same stretch.
fn affected_spans(lane: Lane, placement: Placement) -> List<Span> {
  claim placement.borders(result)
  claim is_cut_from(lane.spans(), result, placement.reach(result))
  claim placement.reach(result) > placement.last
    or every span in lane.spans() { not (placement.last < span.number <= placement.stretch.last) }

  var span = lane.span_before(placement.first) else panic("every lane begins with record 0")
  var affected: List<Span> = [span]
  while span.number <= placement.last {
    invariant placement.borders(affected)
    invariant is_cut_from(lane.spans(), affected, min(span.number, placement.stretch.last))
    invariant span == affected[affected.size - 1]
      or (span.number > placement.stretch.last
        and affected[affected.size - 1].number <= placement.last)
    invariant every other in lane.spans() {
      other.number <= span.number or other.number >= placement.first
    }

    span = lane.span_after(span.number) else break
    if span.number <= placement.stretch.last { affected.push(span) }
  }

  affected
}

// Returns the spans that take the place of the affected ones.
fn woven_spans(affected: [Span], placement: Placement, arrived: [Span]) -> List<Span> {
  proved require placement.borders(affected)
  proved require is_run_of(arrived, placement.first, placement.last)
  claim is_run_of(result, affected[0].number, placement.reach(affected))

  var before = affected[0]
  before.to = if before.number >= placement.stretch.first {
    placement.known_until()
  } else {
    min(before.to, placement.old_trace_end)
  }

  var woven: List<Span> = [before]
  for at, span in arrived {
    invariant is_run_of(
      woven,
      before.number,
      if at == 0 { before.number } else { arrived[at - 1].number },
    )

    append(edit woven, span, placement.stretch)
  }

  if affected.last() is some(after) and after.number > placement.last {
    append(edit woven, after, placement.stretch)
  }

  woven
}

fn exchanged(lane: Lane, affected: [Span], woven: [Span], through: ProofOnly<Int>) -> Lane {
  proved require is_cut_from(lane.spans(), affected, through)
  proved require is_run_of(woven, affected[0].number, through)
  claim every span: Span {
    result.spans().has(span)
      == if affected[0].number <= span.number <= through {
        woven.has(span)
      } else {
        lane.spans().has(span)
      }
  }

  var edited = lane
  for at in 1..affected.size {
    invariant every span: Span {
      edited.spans().has(span)
        == (lane.spans().has(span)
          and not (affected[0].number < span.number <= affected[at - 1].number))
    }

    edited.replace(affected[at].number, [])
  }

  edited.replace(affected[0].number, woven)
  edited
}

fn append(edit woven: List<Span>, span: Span, stretch: Stretch) {
  edit previous = woven[woven.size - 1]
  if previous.number >= stretch.first {
    // A kernel may wake a task that's already awake. That mustn't end a run, or split a stall into
    // two waits that are both under the limit.
    if span.event is :wake(_) and previous.activity() is not :asleep {
      previous.to = span.to
      return
    }

    previous.to = span.from
  }

  woven.push(span)
}
