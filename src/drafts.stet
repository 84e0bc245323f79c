// Redoes a lane's spans for a whole run of records, however many gaps that run has had filled or
// opened. It goes a piece at a time, so that even one long lane needn't be held twice.
part proofs/drafts

import ./archive { Archive, Stretch }
import ./history { History }
import ./holding { Holding }
import ./lanes { Lane }
import ./records { Number, Processor, TaskId }
import ./repairs { no_run, Run }
import ./spans { in_order, open_end, End, Span }
import ./timeline { Timeline }

const records_per_piece = 4_096

// A lane that's right, but for the spans that begin in `stale` and the end of the one before.
pub data Draft { lane: Lane, stale: Run }

pub spec fn Draft.is_of(self, line: Timeline) -> Bool { is_draft(line, @lane.spans(), @stale) }

// Takes a lane that was right before the records in `changed` arrived. The first span after those
// may be stale too, and so may a processor's time until then.
pub fn Draft.new(lane: Lane, changed: Run, source: Archive) -> Draft {
  claim result.lane.spans() == lane.spans()
  claim if source.is_valid() {
    reaches(result.stale, changed, lane.spans(), source.history())
  }

  last = lane.span_after(changed.last)?.number else source.last_stretch().last
  Draft { lane, stale: Run { first: changed.first, last } }
}

pub fn Draft.is_done(self) -> Bool { @stale.size() == 0 }

// Redoes a task's next piece, from the spans that it has and the numbers of its new records.
// Returns how many spans that piece has.
pub fn Draft.redo_task(edit self, source: Archive, arrived: [Number]) -> Size {
  claim every task: u32 {
    line = Timeline { history: source.history(), task }
    if source.is_valid() and (old self).is_of_task(line, arrived) { @is_of_task(line, arrived) }
  }

  if @is_done() { return 0 }
  first = @stale.first
  last = if @lane.number_beyond(first) is some(next) and first < next <= @stale.last {
    next - 1
  } else {
    @stale.last
  }

  fresh = arrived.filter(number => first <= number <= last).map(number => span_at(source, number))
  starts = (@lane.spans_between(first, last) + fresh).sorted_by(span => span.number)
  @redo(source, last, starts)
}

fn span_at(source: Archive, number: Number) -> Span {
  record = source.record(number)
  Span { number, event: record.event, from: record.time, to: open_end }
}

// Redoes a processor's next piece. Any task's record may end a hold, so this reads them all.
// Returns how many spans that piece has.
pub fn Draft.redo_processor(edit self, source: Archive, processor: Processor) -> Size {
  spec line = Holding { history: source.history(), processor }.timeline()
  claim if source.is_valid() and (old self).is_of(line) { @is_of(line) }

  if @is_done() { return 0 }
  first = min(source.first_from(@stale.first) else @stale.last, @stale.last)
  last = min(first + records_per_piece - 1, @stale.last)
  var holder = @holder_before(source, first), starts = List<Span>()
  for at, found in source.records_between(first, last) {
    number = first + at
    record = found else {
      holder = none
      continue
    }

    if record.event is :run and record.processor == processor {
      holder = record.task
      starts.push(Span { number, event: :run, from: record.time, to: open_end })
    } else if holder == record.task and record.event is not :wake(_) {
      holder = none
      starts.push(Span { number, event: :sleep, from: record.time, to: open_end })
    }
  }

  @redo(source, last, starts)
}

fn Draft.holder_before(self, source: Archive, number: Number) -> TaskId? {
  span = @lane.span_before(@stale.first) else panic("every lane begins with record 0")
  if span.event is not :run or source.stretch_at(span.number).last < number - 1 { return none }
  source.record(span.number).task
}

// Redoes the stale spans through record `last`. `starts` are the lane's records among those, in
// order. They may be repeated, and may leave out wakes that begin no span.
fn Draft.redo(edit self, source: Archive, last: Number, starts: [Span]) -> Size {
  before = @lane.span_before(@stale.first) else panic("every lane begins with record 0")
  var open = before, stretch = source.stretch_at(before.number), redone = List<Span>()
  for span in starts {
    if span.number <= open.number { continue }

    // A kernel may wake a task that's already awake, which changes nothing.
    is_awake = open.event is not :sleep and span.number <= stretch.last
    if is_awake and span.event is :wake(_) { continue }

    redone.push(ended(open, stretch, span))
    open = span
    if span.number > stretch.last { stretch = source.stretch_at(span.number) }
  }

  redone.push(match @lane.span_after(last) {
    some(next) => ended(open, stretch, next)
    none => if open.number > 0 and stretch.last == source.last_stretch().last {
      Span { ..open, to: open_end }
    } else {
      cut_off(open, stretch)
    }
  })

  if redone != @lane.spans_between(before.number, last) {
    @lane.replace(before.number, last, redone)
  }

  @stale = if last < @stale.last { Run { first: last + 1, last: @stale.last } } else { no_run }
  redone.size
}

// Ends a span of this stretch, given the lane's next one.
fn ended(span: Span, stretch: Stretch, next: Span) -> Span {
  if span.number > 0 and next.number <= stretch.last {
    Span { ..span, to: next.from }
  } else {
    cut_off(span, stretch)
  }
}

// Record 0 says nothing about any task, so its span stays empty.
fn cut_off(span: Span, stretch: Stretch) -> Span {
  Span { ..span, to: if span.number == 0 { 0 } else { stretch.end } }
}
