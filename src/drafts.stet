// Redoes a lane's spans for a whole run of records, however many gaps that run has had filled or
// opened. It goes a piece at a time, so that even one long lane needn't be held twice.
part proofs/drafts

import ./archive { Archive, Stretch }
import ./history { History }
import ./holders { holder_before }
import ./holding { Holding }
import ./lanes { Lane }
import ./records { Number, Processor, TaskId }
import ./repairs { no_run, Run }
import ./spans { in_order, open_end, End, Span }
import ./timeline { Timeline }
import ./weaving { is_run_of }

const records_per_piece = 4_096

// A lane that's right, but for the spans that begin in `stale` and the end of the one before.
pub data Draft { lane: Lane, stale: Run }

pub spec fn Draft.is_of(self, line: Timeline) -> Bool { is_draft(line, @lane.spans(), @stale) }

// Takes a lane that was right before the records in `changed` arrived. The first span after those
// may be stale too, and so may a processor's time until then.
pub fn Draft.new(lane: Lane, changed: Run, source: Archive) -> Draft {
  claim result.lane.spans() == lane.spans()
  claim if source.is_valid() {
    reaches(result.stale, changed, lane.spans(), source.history())
  }

  last = lane.span_after(changed.last)?.number else source.last_stretch().last
  Draft { lane, stale: Run { first: changed.first, last } }
}

pub fn Draft.is_done(self) -> Bool { @stale.size() == 0 }

// Redoes a task's next piece, from the spans that it has and the numbers of its new records.
// Returns how many spans that piece has.
pub fn Draft.redo_task(edit self, source: Archive, task: u32, arrived: [Number]) -> Size {
  spec line = Timeline { history: source.history(), task }
  claim every was: History {
    if source.is_valid() and (old self).is_of_task(line, was) and are_new(arrived, line, was) {
      @is_of_task(line, was)
    }
  }

  if @is_done() { return 0 }
  first = @stale.first
  last = if @lane.number_beyond(first) is some(next) and first < next <= @stale.last {
    next - 1
  } else {
    @stale.last
  }

  starts = @task_starts(source, last, arrived, proof_only(task))
  count = @redo(source, last, starts, proof_only(line))
  prove every span in (old @lane).spans() { span.number <= last or @lane.spans().has(span) }
  count
}

// Returns the task's stale spans through record `last` and its new records among them, in order.
fn Draft.task_starts(
  self,
  source: Archive,
  last: Number,
  arrived: [Number],
  task: ProofOnly<u32>,
) -> List<Span> {
  spec line = Timeline { history: source.history(), task }
  claim every span in result { span.number <= last }
  claim every was: History {
    if source.is_valid()
        and last <= @stale.last
        and @stale.first >= 1
        and has_old_starts(line, @lane.spans(), @stale, was)
        and are_new(arrived, line, was) {
      are_starts(result, line, @stale.first, last)
    }
  }

  var starts = @lane.spans_between(@stale.first, last)
  spec held = starts
  for at, number in arrived {
    invariant every span in starts { span.number <= last }
    invariant every span in starts {
      held.has(span)
        or (arrived.has(span.number)
          and if source.is_valid() and line.has_record(span.number) { is_record(line, span) })
    }

    invariant every span in held { starts.has(span) }
    invariant every done in arrived[..at] {
      if @stale.first <= done <= last {
        any span in starts { span.number == done }
      }
    }

    if number < @stale.first or number > last { continue }
    record = source.record(number)
    starts.push(Span { number, event: record.event, from: record.time, to: open_end })
  }

  spec known = starts
  starts.sort_by(span => span.number)
  prove every span in starts { known.has(span) }
  prove every span in known { starts.has(span) }
  prove every span in @lane.spans() {
    if @stale.first <= span.number <= last { starts.has(span) }
  }

  starts
}

// Redoes a processor's next piece. Any task's record may end a hold, so this reads them all.
// Returns how many spans that piece has.
pub fn Draft.redo_processor(edit self, source: Archive, processor: Processor) -> Size {
  spec held = Holding { history: source.history(), processor }
  spec line = held.timeline()
  spec is_sound = source.is_valid() and (old self).is_of(line)
  claim if is_sound { @is_of(line) }

  if @is_done() { return 0 }
  first = (source.first_from(@stale.first) else @stale.last).clamp(@stale.first, @stale.last)
  last = min(first + records_per_piece - 1, @stale.last)
  latest = @lane.span_before(@stale.first) else panic("every lane begins with record 0")
  held_by = holder_before(source, first, latest, source.stretch_at(first), proof_only(held))
  var holder = holders.Holder { processor, task: held_by }, starts = List<Span>()
  proof holding.spans_begin(held)
  for at, found in source.records_between(first, last) {
    invariant every span in starts { first <= span.number < first + at }
    invariant if is_sound { holder.task == held.holder_after(first + at - 1) }
    invariant if is_sound { are_starts(starts, line, @stale.first, first + at - 1) }

    record = found else {
      holder.task = none
      continue
    }

    if holder.pass(record) is some(event) {
      starts.push(Span { number: first + at, event, from: record.time, to: open_end })
    }
  }

  @redo(source, last, starts, proof_only(line))
}

// Redoes the stale spans through record `last`. `starts` are the lane's records among those, in
// order. They may be repeated, and may leave out wakes that begin no span.
fn Draft.redo(
  edit self,
  source: Archive,
  last: Number,
  starts: [Span],
  line: ProofOnly<Timeline>,
) -> Size {
  proved require @stale.first <= last <= @stale.last
  proved require every span in starts { span.number <= last }
  spec is_sound = source.is_valid()
    and has_same_times(line.history, source.history())
    and (old self).is_of(line)
    and are_starts(starts, line, old @stale.first, last)

  // **Repairs.** The piece is now right, and the spans after it are as they were.
  claim if is_sound { @is_of(line) }
  claim @is_done() or (@stale.first == last + 1 and @stale.last == old @stale.last)
  claim every span: Span {
    if span.number > last { @lane.spans().has(span) == (old @lane).spans().has(span) }
  }

  before = @lane.span_before(@stale.first) else panic("every lane begins with record 0")
  var open = before, stretch = source.stretch_at(before.number), redone = List<Span>()
  for at, span in starts {
    invariant before.number <= open.number <= last
      and is_run_of(redone, before.number, open.number - 1)
    invariant if is_sound { is_open(open, stretch, line) }
    invariant if is_sound { are_spans(redone, line, before.number, open.number - 1) }
    invariant if is_sound {
      every number in open.number + 1..last + 1 {
        if line.begins_span(number) {
          any i in at..starts.size { starts[i].number == number }
        }
      }
    }

    if span.number <= open.number { continue }
    proof if is_sound { next_record(line, open, stretch, span) }
    if span.number <= stretch.last and weaving.is_needless_wake(open, span) { continue }

    redone.push(ended(open, stretch, span))
    open = span
    if span.number > stretch.last { stretch = source.stretch_at(span.number) }
  }

  next = @lane.span_after(last)
  closed = match next {
    some(later) => ended(open, stretch, later)
    none => if open.number > 0 and stretch.last == source.last_stretch().last {
      Span { ..open, to: open_end }
    } else {
      cut_off(open, stretch)
    }
  }

  prove if is_sound and last == @stale.last { line.has_span(closed) } by {
    if next is some(later) {
      next_record(line, open, stretch, later)
    } else {
      last_in_stretch(line, open, stretch)
    }
  }

  spec earlier = redone
  redone.push(closed)
  if redone != @lane.spans_between(before.number, last) {
    @lane.replace(before.number, last, redone)
  }

  prove every span: Span {
    @lane.spans().has(span)
      == if before.number <= span.number <= last {
        earlier.has(span) or span == closed
      } else {
        (old @lane).spans().has(span)
      }
  }

  @stale = if last < @stale.last { Run { first: last + 1, last: @stale.last } } else { no_run }
  proof if is_sound {
    piece_is_right(line, old self, self, earlier, closed, before.number, last)
  }

  redone.size
}

// Ends a span of this stretch, given the lane's next one.
fn ended(span: Span, stretch: Stretch, next: Span) -> Span {
  if span.number > 0 and next.number <= stretch.last {
    Span { ..span, to: next.from }
  } else {
    cut_off(span, stretch)
  }
}

// Record 0 says nothing about any task, so its span stays empty.
fn cut_off(span: Span, stretch: Stretch) -> Span {
  Span { ..span, to: if span.number == 0 { 0 } else { stretch.end } }
}
