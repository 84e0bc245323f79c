// Turns a batch's records into a lane's spans.
//
// A span runs from a task's record to its next one, unless records are missing in between. Any of
// those could be the task's own, so the span stops where the gap begins, and no span covers the
// time from there to the task's next record. Nor does any cover the time before its first record.
// That time is what viewers see as unknown.
part proofs/weaving

import ./archive { Stretch }
import ./history { History }
import ./lanes { Lane }
import ./records { Batch, Number, Time }
import ./spans { in_order, open_end, End, Span }
import ./timeline { Timeline }

// Where a batch has landed in the trace.
pub data Placement {
  first: Number,
  last: Number,
  stretch: Stretch,         // The stretch that the batch is now part of.
  is_at_end: Bool,          // Whether that's the trace's last stretch.
  old_trace_end: Time,      // Where the trace ended before the batch.
  was: ProofOnly<History>,  // The records before the batch.
  now: ProofOnly<History>,  // The records after it.
} where first <= last <= stretch.last

// Whether the other fields are true of `was` and `now`.
pub spec fn Placement.is_right(self) -> Bool { @now.includes(@was) and @is_in_place() }

// All that weaving needs. A processor's stand-in gets no more, since a late batch can change what a
// record means for it.
pub spec fn Placement.is_right_for(self, task: u32) -> Bool {
  @is_in_place() and every number: Int {
    if number > @last and @after(task).begins_span(number) { @before(task).begins_span(number) }
  }
}

spec fn Placement.is_in_place(self) -> Bool {
  @now.is_same_through(@was, @first - 1)
    and @now.is_same_from(@was, @last + 1)
    and @was.is_in_time_order()
    and @stretch.is_in(@now)
    and 1 <= @first
    and @stretch.first <= @first
    and @is_at_end == (@stretch.last == @now.highest())
    and @old_trace_end == @was.end()
}

pub spec fn Placement.before(self, task: u32) -> Timeline { Timeline { history: @was, task } }

pub spec fn Placement.after(self, task: u32) -> Timeline { Timeline { history: @now, task } }

// Whether these are the task's records in the batch, as spans that no later record has ended yet.
pub spec fn Placement.brings(self, task: u32, arrived: [Span]) -> Bool {
  (every span in arrived {
    @now.record(span.number) is some(record)
      and record.task == task
      and record.time == span.from
      and record.event == span.event
      and span.to == @known_until()
  })
    and every number in @first..@last + 1 {
      if @after(task).has_record(number) {
        any span in arrived { span.number == number }
      }
    }
}

// Where a span of this stretch ends if the task has no later record in it.
pub fn Placement.known_until(self) -> End {
  if @is_at_end { open_end } else { @stretch.end }
}

// The lane of a task with no records. Its one span is empty, and gives the others one to follow.
pub fn blank_lane() -> Lane {
  claim result.spans() == [blank_span]

  Lane(blank_span)
}

pub const blank_span = Span { number: 0, event: :sleep, from: 0, to: 0 }

pub spec fn is_run_of(spans: [Span], first: Int, last: Int) -> Bool {
  in_order(spans) and every span in spans { first <= span.number <= last }
}

// Returns each task's records, as spans that no later record has ended yet.
pub fn spans_by_task(batch: Batch, placement: Placement) -> Map<u32, List<Span>> {
  claim every _, spans in result { is_run_of(spans, batch.first, batch.last()) }
  claim are_arrivals(result, batch, placement)

  var by_task = Map<u32, List<Span>>()
  for i, record in batch.records {
    invariant every _, spans in by_task { is_run_of(spans, batch.first, batch.first + i - 1) }
    invariant every task, spans in by_task {
      every span in spans { is_arrival(span, task, batch, placement) }
    }

    invariant every done in 0..i {
      by_task.get(batch.records[done].task) is some(spans)
        and any span in spans { span.number == batch.first + done }
    }

    by_task.get_or_insert(record.task, []).push(Span {
      number: batch.first + i,
      event: record.event,
      from: record.time,
      to: placement.known_until(),
    })
  }

  by_task
}

// Returns the lane with the batch in it, or none if that changes nothing. `arrived` is this task's
// part of the batch. Even if it's empty, the batch may open or fill a gap.
pub fn weave(lane: Lane, task: u32, placement: Placement, arrived: [Span]) -> Lane? {
  proved require is_run_of(arrived, placement.first, placement.last)
  spec is_sound = placement.is_right_for(task)
    and placement.brings(task, arrived)
    and placement.before(task).matches(lane.spans())

  // **Repairs.** A lane that was right for the earlier records is right for them all.
  claim if is_sound {
    placement.after(task)
      .matches(if result is some(edited) { edited.spans() } else { lane.spans() })
  }

  affected = affected_spans(lane, placement)
  through = placement.reach(affected)
  proof if is_sound { borders_are_right(lane.spans(), affected, task, placement) }
  woven = woven_spans(affected, task, placement, arrived)
  if woven == affected {
    proof if is_sound {
      exchange_is_right(lane.spans(), lane.spans(), affected, woven, task, placement)
    }

    return none
  }

  var edited = lane
  edited.replace(affected[0].number, through, woven)
  proof if is_sound {
    exchange_is_right(lane.spans(), edited.spans(), affected, woven, task, placement)
  }

  edited
}

// Returns the span before the batch, those from records that it repeats, and the one after it if
// that's in the same stretch.
fn affected_spans(lane: Lane, placement: Placement) -> List<Span> {
  claim placement.affects(lane.spans(), result)

  var span = lane.span_before(placement.first) else panic("every lane begins with record 0")
  var affected: List<Span> = [span]
  while span.number <= placement.last {
    invariant is_cut_from(lane.spans(), affected, min(span.number, placement.stretch.last))

    // The span is the last that was kept, unless it's past the stretch and was left out.
    invariant span == affected[affected.size - 1]
      or (span.number > placement.stretch.last
        and affected[affected.size - 1].number <= placement.last)

    span = lane.span_after(span.number) else break
    if span.number <= placement.stretch.last { affected.push(span) }
  }

  affected
}

// The highest number that weaving can touch.
fn Placement.reach(self, affected: [Span]) -> Number {
  if affected.last() is some(span) and span.number > @last { span.number } else { @last }
}

// Returns the spans that take the place of the affected ones.
fn woven_spans(affected: [Span], task: u32, placement: Placement, arrived: [Span]) -> List<Span> {
  proved require placement.borders(affected)
  proved require is_run_of(arrived, placement.first, placement.last)
  spec line = placement.after(task)
  spec is_sound = placement.is_right_for(task)
    and placement.brings(task, arrived)
    and placement.has_right_borders(task, affected)
  claim is_run_of(result, affected[0].number, placement.reach(affected))
  claim if is_sound {
    is_part_of(line, result, affected[0].number, placement.reach(affected))
  }

  var before = affected[0]
  before.to = if before.began_since(placement.stretch.first) {
    placement.known_until()
  } else {
    min(before.to, placement.old_trace_end)
  }

  var woven: List<Span> = [before]
  spec var through = Int(before.number)
  for at, span in arrived {
    invariant through == if at == 0 { before.number } else { arrived[at - 1].number }
    invariant is_run_of(woven, before.number, through)
    invariant if is_sound {
      is_woven(line, woven, before.number, through)
        and placement.leaves_open(task, woven[woven.size - 1])
    }

    spec earlier = woven
    append(edit woven, span, placement.stretch)
    proof if is_sound {
      append_is_right(line, earlier, woven, span, placement.stretch, before.number, through)
    }

    spec through = span.number
  }

  if affected.last() is some(after) and after.number > placement.last {
    spec earlier = woven
    append(edit woven, after, placement.stretch)
    proof if is_sound {
      append_is_right(line, earlier, woven, after, placement.stretch, before.number, through)
    }
  } else {
    proof if is_sound {
      open_to_the_end(woven, before.number, through, task, placement)
    }
  }

  woven
}

fn append(edit woven: List<Span>, span: Span, stretch: Stretch) {
  claim is_appended(old woven, woven, span, stretch)

  edit previous = woven[woven.size - 1]
  if previous.began_since(stretch.first) {
    if is_needless_wake(previous, span) {
      previous.to = span.to
      return
    }

    previous.to = span.from
  }

  woven.push(span)
}

// A kernel may wake a task that's already awake. That mustn't end a run, or split a stall into two
// waits that are both under the limit. The spans have to be of one stretch, since nothing is known
// past a gap.
pub fn is_needless_wake(previous: Span, next: Span) -> Bool {
  next.event is :wake(_) and previous.activity() is not :asleep
}
