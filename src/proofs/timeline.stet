// How a task's timeline changes as records arrive.
part of timeline

pub spec fn Timeline.begins_none(self, first: Int, last: Int) -> Bool {
  every number in first..last + 1 { not @begins_span(number) }
}

// A span's first record says whether the task is awake, until the next span or a gap.
pub proof fn awake_carries(line: Timeline, start: Int, number: Int) {
  require line.begins_span(start) and start < number and line.begins_none(start + 1, number - 1)
  claim line.is_awake_before(number)
    == (line.history.has_all(start, number - 1) and line.event(start) is not :sleep)
  decreases number - start

  if start < number - 1 { awake_carries(line, start, number - 1) }
}

pub proof fn end_carries(line: Timeline, start: Int, number: Int) {
  require 0 < start <= number
    and line.history.has_all(start, number)
    and line.begins_none(start + 1, number)
  claim line.end_after(start) == line.end_after(number)
  decreases number - start

  if start < number { end_carries(line, start + 1, number) }
}

pub proof fn end_is_later(line: Timeline, number: Int) {
  require line.history.is_in_time_order() and line.history.has(number)
  claim line.history.time(number) <= line.end_after(number) <= open_end
  decreases line.history.highest() - number

  if line.history.has(number + 1) { end_is_later(line, number + 1) }
}

// A span has ended by the next one's record, and by the last record before a gap.
proof fn ends_by(line: Timeline, number: Int, limit: Int) {
  require line.history.is_in_time_order() and line.history.has(number) and line.history.has(limit)
  require (number < limit and line.begins_span(limit))
    or (number <= limit < line.history.highest() and not line.history.has(limit + 1))
  claim line.end_after(number) <= line.history.time(limit)
  decreases limit - number

  if number < limit and line.history.has(number + 1) and not line.begins_span(number + 1) {
    ends_by(line, number + 1, limit)
  }
}

// The last of these records that's no later than the instant.
spec fn last_by(line: Timeline, first: Int, last: Int, instant: Int) -> Int {
  claim if first <= last and line.history.time(first) <= instant < line.history.time(last) {
    first <= result < last and line.history.time(result) <= instant < line.history.time(result + 1)
  }

  decreases last - first

  if last <= first + 1 or line.history.time(first + 1) > instant {
    first
  } else {
    last_by(line, first + 1, last, instant)
  }
}

// The last record up to this one that begins a span.
spec fn span_start(line: Timeline, number: Int) -> Int {
  claim if number >= 0 {
    0 <= result <= number and line.begins_span(result) and line.begins_none(result + 1, number)
  }

  if number <= 0 or line.begins_span(number) { number } else { span_start(line, number - 1) }
}

pub proof fn same_spans(line: Timeline, a: [Span], b: [Span]) {
  require line.matches(a) and line.matches(b)
  claim a == b
}

pub proof fn same_members(a: [Span], b: [Span]) {
  require in_order(a) and in_order(b)
  require (every span in a { b.has(span) }) and every span in b { a.has(span) }
  claim a == b
  decreases a.size

  if a.size > 0 { same_members(a[1..], b[1..]) }
}

// ## Earlier records

pub proof fn same_start(was: Timeline, now: Timeline, number: Int) {
  require was.task == now.task and now.history.is_same_through(was.history, number)
  claim now.is_awake_before(number) == was.is_awake_before(number)
  claim now.begins_span(number) == was.begins_span(number)
  decreases number

  if number > 1 { same_start(was, now, number - 1) }
}

// A span that has ended isn't changed by later records.
pub proof fn same_end(was: Timeline, now: Timeline, number: Int, next: Int) {
  require was.task == now.task and now.history.is_same_through(was.history, next)
  require 0 <= number < next and was.begins_span(next)
  claim now.end_after(number) == was.end_after(number)
  decreases next - number

  same_start(was, now, number + 1)
  if number + 1 < next { same_end(was, now, number + 1, next) }
}

// Records beyond a gap only cut a span off where the trace used to end.
pub proof fn end_before_gap(was: Timeline, now: Timeline, number: Int, missing: Int) {
  require was.task == now.task and now.history.is_same_through(was.history, missing)
  require was.history.has(number) and number < missing < now.history.highest()
  require not now.history.has(missing) and was.history.is_in_time_order()
  claim now.end_after(number) == min(was.end_after(number), was.history.end())
  decreases missing - number

  same_start(was, now, number + 1)
  if was.history.has(number + 1) { end_before_gap(was, now, number + 1, missing) }
}

// Records at the end of the trace change only the span that was open.
pub proof fn end_after_growth(was: Timeline, now: Timeline, number: Int) {
  require was.task == now.task and now.history.extends(was.history) and was.history.has(number)
  claim now.end_after(number)
    == if was.end_after(number) == open_end {
      now.end_after(was.history.highest())
    } else {
      was.end_after(number)
    }

  decreases was.history.highest() - number

  if number < was.history.highest() {
    same_start(was, now, number + 1)
    if was.history.has(number + 1) { end_after_growth(was, now, number + 1) }
  }
}

// ## Later records

// Late records can take a span away, by showing that its task was awake, but can't add one.
pub proof fn stays_awake(was: Timeline, now: Timeline, number: Int) {
  require was.task == now.task and now.history.includes(was.history)
  claim if was.is_awake_before(number) { now.is_awake_before(number) }
  decreases number

  if number > 1 { stays_awake(was, now, number - 1) }
}

// Whether the records before this one have no bearing on the task after it.
pub spec fn Timeline.starts_afresh(self, number: Int) -> Bool {
  number >= 1 and (@has_record(number) or not @history.has(number))
}

pub proof fn same_later_start(was: Timeline, now: Timeline, fresh: Int, number: Int) {
  require was.task == now.task and now.history.is_same_from(was.history, fresh)
  require now.starts_afresh(fresh) and fresh < number <= records.max_number
  claim now.is_awake_before(number) == was.is_awake_before(number)
  claim now.begins_span(number) == was.begins_span(number)
  decreases number - fresh

  if number > fresh + 1 { same_later_start(was, now, fresh, number - 1) }
}

pub proof fn same_later_end(was: Timeline, now: Timeline, fresh: Int, number: Int) {
  require was.task == now.task and now.history.is_same_from(was.history, fresh)
  require now.starts_afresh(fresh) and fresh <= number and was.history.has(number)
  claim now.end_after(number) == was.end_after(number)
  decreases was.history.highest() - number

  if number < was.history.highest() {
    same_later_start(was, now, fresh, number + 1)
    if was.history.has(number + 1) { same_later_end(was, now, fresh, number + 1) }
  }
}

// ## Tasks that a batch leaves alone

// A task with no new record keeps its spans, if the trace has grown without a gap.
pub proof fn quiet_task(was: Timeline, now: Timeline, spans: [Span]) {
  require was.task == now.task and was.matches(spans) and now.history.continues(was.history)
  require every number: Int {
    if now.has_record(number) { number <= was.history.highest() }
  }

  claim now.matches(spans)

  prove every number: Number { now.begins_span(number) == was.begins_span(number) }

  if was.history.highest() > 0 {
    end_carries(now, was.history.highest(), now.history.highest())
  }
}

pub spec fn Timeline.is_blank(self) -> Bool {
  every number: Int { not @has_record(number) }
}
