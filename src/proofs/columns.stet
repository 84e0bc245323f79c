// Lemmas about the time that a column covers.
part of columns

proof fn all_known(line: Timeline, from: Time, to: Time, first: Number, last: Number) {
  require line.history.is_in_time_order() and line.is_followed_between(first, last)
  require line.history.time(first) <= from <= to <= line.history.time(last)
  claim known_time(line.spans(), from, to) >= to - from
  decreases to

  if from < to {
    all_known(line, from, to - 1, first, last)
    known_time_splits(line.spans(), from, to - 1, to)
    timeline.spans_cover_the_rest(line, line.spans(), first, last, to - 1)
    prove known_time(line.spans(), to - 1, to) >= 1
  }
}

pub proof fn row_is_redrawn(
  view: View,
  before: [Column?],
  after: [Column?],
  width: Width,
  line: Timeline,
  spans: [Span],
  stale: Range,
  fresh: [Column],
) {
  spec first = stale.first

  require view.is_drawn_in(before, width, line, stale) and line.matches(spans)
  require first + fresh.size == stale.end <= width and after.size == width
  require after[..first] == before[..first] and after[stale.end..] == before[stale.end..]
  require every offset, column in fresh { after[first + offset] == column }
  require every index in first..stale.end {
    fresh[index - first].shows(
      spans,
      line.history.end(),
      view.edge(width, index),
      view.edge(width, index + 1),
      view.stall_limit,
    )
  }

  claim view.is_drawn_in(after, width, line, no_columns)

  timeline.same_spans(line, spans, line.spans())
}

proof fn row_so_far(view: View, row: [Column?], width: Width, line: Timeline, count: Size) {
  require view.is_drawn_in(row, width, line, no_columns) and count <= width

  spec end = line.history.end()
  spec from = min(view.from, end)
  spec to = min(view.edge(width, count), end)
  claim row[..count].sum(column => column?.running else 0)
    == time_in(line.spans(), :running, from, to)
  claim (any column in row[..count] { column?.has_stall == true })
    == any span in line.spans() { span.wait_reaching(from, to, end) > view.stall_limit }

  decreases count

  if count > 0 {
    middle = min(view.edge(width, count - 1), end)
    row_so_far(view, row, width, line, count - 1)
    time_splits(line.spans(), :running, from, middle, to)
    prove every span in line.spans() {
      (span.wait_reaching(from, to, end) > view.stall_limit)
        == (span.wait_reaching(from, middle, end) > view.stall_limit
          or span.wait_reaching(middle, to, end) > view.stall_limit)
    }
  }
}

proof fn later_column_stays(
  column: Column,
  was: Timeline,
  now: Timeline,
  from: Time,
  to: Time,
  limit: Time,
) {
  require column.is_of(was, from, to, limit)
    and was.history.end() <= now.history.end() <= from <= to
  claim column.is_of(now, from, to, limit)
}

proof fn settled_column_stays(
  column: Column,
  was: Timeline,
  now: Timeline,
  from: Time,
  to: Time,
  limit: Time,
) {
  require was.task == now.task
    and now.history.extends(was.history)
    and now.history.is_in_time_order()
  require column.is_of(was, from, to, limit) and from <= to <= was.history.end() - limit
  claim column.is_of(now, from, to, limit)

  prove was.history.end() <= now.history.end()

  settled_spans_stay(was, now, from, to, limit, records.max_number)
}

proof fn settled_spans_stay(
  was: Timeline,
  now: Timeline,
  from: Time,
  to: Time,
  limit: Time,
  number: Number,
) {
  require was.task == now.task
    and now.history.extends(was.history)
    and now.history.is_in_time_order()
  require from <= to <= was.history.end() - limit

  spec earlier = was.spans_through(number)
  spec later = now.spans_through(number)
  claim time_in(earlier, :running, from, to) == time_in(later, :running, from, to)
  claim time_in(earlier, :waiting, from, to) == time_in(later, :waiting, from, to)
  claim known_time(earlier, from, to) == known_time(later, from, to)
  claim (any span in earlier { span.wait_reaching(from, to, was.history.end()) > limit })
    == any span in later { span.wait_reaching(from, to, now.history.end()) > limit }

  decreases number

  if number > 0 { settled_spans_stay(was, now, from, to, limit, number - 1) }
  prove now.history.has(was.history.highest())
  prove was.history.end() == now.history.time(was.history.highest()) <= now.history.end()
  if number <= was.history.highest() {
    timeline.same_start(was, now, number)
    if was.begins_span(number) {
      timeline.end_after_growth(was, now, number)
      timeline.end_is_later(now, was.history.highest())
      a = was.span_at(number)
      b = now.span_at(number)
      prove a.overlap(from, to) == b.overlap(from, to) and a.event == b.event
      prove (a.wait_reaching(from, to, was.history.end()) > limit)
        == (b.wait_reaching(from, to, now.history.end()) > limit)
    }
  } else {
    prove not was.begins_span(number)
    prove if now.begins_span(number) { now.span_at(number).overlap(from, to) == 0 }
  }
}

// If the trace has only grown, so has each row's.
pub proof fn row_extends(view: View, row: Int, was: History, now: History) {
  claim if now.extends(was) {
    view.timeline(row, now).history.extends(view.timeline(row, was).history)
  }

  claim view.timeline(row, now).task == view.timeline(row, was).task

  processor = view.processors.get(row - view.tasks.size) else 0
  if now.extends(was) {
    holding.same_through(
      Holding { history: was, processor },
      Holding { history: now, processor },
      was.highest(),
    )
  }
}
