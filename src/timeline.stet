// What a task's spans have to be, given the records that have arrived. It takes no account of the
// order in which they came. Only claims use it, and it shares no code with weaving.stet.
part proofs/timeline

import ./history { History }
import ./records { Event, Number }
import ./spans { in_order, never_overlap, open_end, Span }

pub spec data Timeline { history: History, task: u32 }

pub spec fn Timeline.has_record(self, number: Int) -> Bool {
  @history.record(number) is some(record) and record.task == @task
}

// Record 0 counts as a sleep that takes no time, so a task's first record always begins a span.
pub spec fn Timeline.event(self, number: Int) -> Event {
  @history.record(number)?.event else :sleep
}

// Whether the task is known to be awake just before this record. Past a gap, nothing is known.
pub spec fn Timeline.is_awake_before(self, number: Int) -> Bool {
  decreases number

  record = @history.record(number - 1) else return false
  if record.task == @task { record.event is not :sleep } else { @is_awake_before(number - 1) }
}

// Each of the task's records begins a span, unless it wakes the task when that's awake.
pub spec fn Timeline.begins_span(self, number: Int) -> Bool {
  number == 0
    or (@has_record(number) and not (@event(number) is :wake(_) and @is_awake_before(number)))
}

// A span that lasts past this record ends where the next begins, or at the last record before a
// gap. Record 0 says nothing about any task, so no span lasts past it.
pub spec fn Timeline.end_after(self, number: Int) -> Int {
  claim 0 <= result <= open_end
  decreases @history.highest() - number

  if number == 0 { return 0 }
  if number >= @history.highest() { return open_end }
  if not @history.has(number + 1) { return @history.time(number) }
  if @begins_span(number + 1) { @history.time(number + 1) } else { @end_after(number + 1) }
}

pub spec fn Timeline.has_start_of(self, span: Span) -> Bool {
  @begins_span(span.number)
    and span.event == @event(span.number)
    and span.from == @history.time(span.number)
}

pub spec fn Timeline.has_span(self, span: Span) -> Bool {
  @has_start_of(span) and span.to == @end_after(span.number)
}

pub spec fn Timeline.span_at(self, number: Number) -> Span {
  Span { number, event: @event(number), from: @history.time(number), to: @end_after(number) }
}

// The task's spans that begin with records up to this one.
pub spec fn Timeline.spans_through(self, number: Number) -> [Span] {
  claim in_order(result) and every span in result { span.number <= number and @has_span(span) }
  claim every start in 0..number + 1 {
    if @begins_span(start) {
      any span in result { span.number == start }
    }
  }

  earlier = if number == 0 { [] } else { @spans_through(number - 1) }
  if @begins_span(number) { earlier + [@span_at(number)] } else { earlier }
}

pub spec fn Timeline.spans(self) -> [Span] {
  opaque

  claim @matches(result)

  @spans_through(records.max_number)
}

// Whether these are all of the task's spans, and no others.
pub spec fn Timeline.matches(self, spans: [Span]) -> Bool {
  in_order(spans) and (every span in spans { @has_span(span) }) and every number: Number {
    if @begins_span(number) {
      any span in spans { span.number == number }
    }
  }
}

// ## What follows for spans that match

// No time is counted twice.
pub proof fn spans_never_overlap(line: Timeline, spans: [Span]) {
  require line.matches(spans) and line.history.is_in_time_order()
  claim never_overlap(spans)

  prove every span in spans { span.from <= span.to } by { end_is_later(line, span.number) }
  prove every j in 0..spans.size {
    every i in 0..j { spans[i].to <= spans[j].from }
  } by {
    ends_by(line, spans[i].number, spans[j].number)
  }
}

// If the record after `before` is missing, no span covers the time from there until a later
// record, unless the task has one of its own in between.
pub proof fn no_span_covers_a_gap(line: Timeline, spans: [Span], before: Int, after: Int) {
  require line.matches(spans) and line.history.is_in_time_order()
  require line.is_lost_between(before, after)
  claim every span in spans {
    span.to <= line.history.time(before) or span.from >= line.history.time(after)
  }

  // Spans that begin before the gap are cut off by it, and the rest begin at `after` or later.
  prove every span in spans {
    if span.number <= before { span.to <= line.history.time(before) }
  } by {
    ends_by(line, span.number, before)
  }
}

pub spec fn Timeline.is_lost_between(self, before: Int, after: Int) -> Bool {
  before < after
    and @history.has(before)
    and not @history.has(before + 1)
    and @history.has(after)
    and every number in before + 1..after { not @has_record(number) }
}

// From any record of the task, spans cover all the time until the next gap.
pub proof fn spans_cover_the_rest(
  line: Timeline,
  spans: [Span],
  first: Int,
  last: Int,
  instant: Int,
) {
  require line.matches(spans) and line.is_followed_between(first, last)
  require line.history.is_in_time_order()
  require line.history.time(first) <= instant < line.history.time(last)
  claim any span in spans { span.from <= instant < span.to }

  number = last_by(line, first, last, instant)
  start = span_start(line, number)
  if start < first { awake_carries(line, start, first) }
  end_carries(line, start, number)
  end_is_later(line, number + 1)
}

pub spec fn Timeline.is_followed_between(self, first: Int, last: Int) -> Bool {
  first <= last and @has_record(first) and @history.has_all(first, last)
}

// The same records give the same spans, however they arrived.
pub proof fn order_of_arrival_is_ignored(
  a: Timeline,
  a_spans: [Span],
  b: Timeline,
  b_spans: [Span],
) {
  require a.matches(a_spans) and b.matches(b_spans)
  require a.task == b.task
    and every number: Int { a.history.record(number) == b.history.record(number) }
  claim a_spans == b_spans

  quiet_task(a, b, a_spans)
  same_spans(b, a_spans, b_spans)
}
