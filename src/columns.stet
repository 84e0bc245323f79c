// Draws a lane as a row of columns, and finds the columns that a viewer has to be sent.
part proofs/columns

import ./history { History }
import ./holding { Holding }
import ./lanes { Lane }
import ./records { Number, Processor, TaskId, Time }
import ./spans {
  known_time, known_time_fits, known_time_splits, time_in, time_splits, Span, Window,
}
import ./timeline { Timeline }

pub const max_width = 4_096
pub const max_rows = 64

pub type Width = Int where 1 <= it <= max_width

// What a viewer is looking at, apart from its width. A wait of over `stall_limit` is a stall.
pub data View {
  from: Time,
  to: Time,
  stall_limit: Time,
  tasks: List<TaskId>,
  processors: List<Processor> = [],
} where from < to and tasks.size + processors.size <= max_rows

pub fn View.row_count(self) -> Size { @tasks.size + @processors.size }

// What this row shows. The processors' rows follow the tasks'.
pub spec fn View.timeline(self, row: Int, history: History) -> Timeline {
  claim result.history.highest() == history.highest() and result.history.end() == history.end()
  claim result.history.is_in_time_order() == history.is_in_time_order()

  if 0 <= row < @tasks.size { return Timeline { history, task: @tasks[row] } }
  Holding { history, processor: @processors.get(row - @tasks.size) else 0 }.timeline()
}

// Column i runs from edge i to edge i + 1. Neighbors share an edge, so rounding loses no time.
pub fn View.edge(self, width: Width, index: Int) -> Time {
  require 0 <= index <= width
  claim result == @from + (@to - @from) * index / width

  @from + Int(i128(@to - @from) * index / width)
}

// Whatever time is left over was spent asleep. A processor counts as running while it's held, and
// as asleep while it's idle.
pub data Column { running: Int, waiting: Int, unknown: Int, has_stall: Bool }

// Whether the column is right for this time, by a plain look at each of the task's spans.
spec fn Column.shows(self, spans: [Span], trace_end: Int, from: Int, to: Int, limit: Int) -> Bool {
  (start, end) = (min(from, trace_end), min(to, trace_end))
  @running == time_in(spans, :running, start, end)
    and @waiting == time_in(spans, :waiting, start, end)
    and @unknown == to - from - known_time(spans, start, end)
    and @has_stall == any span in spans { span.wait_reaching(start, end, trace_end) > limit }
}

// Whether the column is right for this time, by the records that have arrived.
spec fn Column.is_of(self, line: Timeline, from: Int, to: Int, limit: Int) -> Bool {
  @shows(line.spans(), line.history.end(), from, to, limit)
}

// **Unknown time.** It's never below zero, and no time is counted twice.
pub proof fn times_fit(column: Column, line: Timeline, from: Time, to: Time, limit: Time) {
  require column.is_of(line, from, to, limit) and from <= to and line.history.is_in_time_order()
  claim column.running >= 0 and column.waiting >= 0 and column.unknown >= 0
  claim column.running + column.waiting + column.unknown <= to - from

  (start, end) = (min(from, line.history.end()), min(to, line.history.end()))
  timeline.spans_never_overlap(line, line.spans())
  known_time_fits(line.spans(), start, end)
  prove time_in(line.spans(), :running, start, end) + time_in(line.spans(), :waiting, start, end)
    <= known_time(line.spans(), start, end)
}

// **The start.** All of a column's time is unknown until the task's first record, if it has any.
pub proof fn the_start_is_unknown(
  column: Column,
  line: Timeline,
  from: Time,
  to: Time,
  limit: Time,
  instant: Int,
) {
  require column.is_of(line, from, to, limit) and from <= to and line.history.is_in_time_order()
  require every number: Int {
    if line.has_record(number) { line.history.time(number) >= instant }
  }

  claim column.unknown >= min(to, instant) - from

  (spans, end) = (line.spans(), min(to, line.history.end()))
  times_fit(column, line, from, to, limit)
  if from < min(end, instant) {
    middle = min(end, instant)
    timeline.spans_never_overlap(line, spans)
    known_time_splits(spans, from, middle, end)
    known_time_fits(spans, middle, end)
    prove every span in spans { span.overlap(from, middle) == 0 }
    prove known_time(spans, from, middle) == 0
  }
}

// All of a column's time is unknown from the start of a gap until the task's next record.
pub proof fn gaps_are_unknown(
  column: Column,
  line: Timeline,
  from: Time,
  to: Time,
  limit: Time,
  before: Number,
  after: Number,
) {
  require column.is_of(line, from, to, limit) and from <= to and line.history.is_in_time_order()
  require line.is_lost_between(before, after)

  spec lost_from = max(from, line.history.time(before))
  spec lost_to = min(to, line.history.time(after))
  claim column.unknown >= lost_to - lost_from

  (spans, end) = (line.spans(), min(to, line.history.end()))
  times_fit(column, line, from, to, limit)
  if lost_from < lost_to {
    timeline.spans_never_overlap(line, spans)
    timeline.no_span_covers_a_gap(line, spans, before, after)
    known_time_splits(spans, from, lost_from, end)
    known_time_splits(spans, lost_from, lost_to, end)
    known_time_fits(spans, from, lost_from)
    known_time_fits(spans, lost_to, end)
    prove known_time(spans, lost_from, lost_to) == 0
  }
}

// None of it is unknown if no record is missing since the task's last one.
pub proof fn the_rest_is_known(
  column: Column,
  line: Timeline,
  from: Time,
  to: Time,
  limit: Time,
  first: Number,
  last: Number,
) {
  require column.is_of(line, from, to, limit) and line.history.is_in_time_order()
  require line.is_followed_between(first, last)
  require line.history.time(first) <= from <= to <= line.history.time(last)
  claim column.unknown == 0

  times_fit(column, line, from, to, limit)
  all_known(line, from, to, first, last)
}

fn draw_column(lane: Lane, trace_end: Time, from: Time, to: Time, stall_limit: Time) -> Column {
  require from <= to
  claim result.shows(lane.spans(), trace_end, from, to, stall_limit)

  summary = lane.summary(Window(from, to, trace_end))
  Column {
    running: summary.running,
    waiting: summary.waiting,
    unknown: to - from - summary.running - summary.waiting - summary.asleep,
    has_stall: summary.longest_wait > stall_limit,
  }
}

// The columns from `first` up to `end`.
pub data Range { first: Size, end: Size } where first <= end

pub spec fn Range.has(self, index: Int) -> Bool { @first <= index < @end }

pub const no_columns = Range { first: 0, end: 0 }

pub fn all_columns(width: Width) -> Range { Range { first: 0, end: width } }

// Returns these columns of a row.
pub fn draw(lane: Lane, trace_end: Time, view: View, width: Width, range: Range) -> List<Column> {
  require range.end <= width
  claim result.size == range.end - range.first
  claim every index in range.first..range.end {
    result[index - range.first].shows(
      lane.spans(),
      trace_end,
      view.edge(width, index),
      view.edge(width, index + 1),
      view.stall_limit,
    )
  }

  // **Zooming.** A whole row's running time doesn't depend on its width.
  claim if range == all_columns(width) {
    result.sum(column => column.running)
      == time_in(lane.spans(), :running, min(view.from, trace_end), min(view.to, trace_end))
  }

  // **Stalls.** No width hides a stall that's in view.
  claim if range == all_columns(width) {
    every span in lane.spans() {
      if span.wait_reaching(min(view.from, trace_end), min(view.to, trace_end), trace_end)
          > view.stall_limit {
        any column in result { column.has_stall }
      }
    }
  }

  var columns = List<Column>()
  spec start = min(view.edge(width, range.first), trace_end)
  for index in range.first..range.end {
    invariant columns.sum(column => column.running)
      == time_in(lane.spans(), :running, start, min(view.edge(width, index), trace_end))
    invariant every span in lane.spans() {
      if span.wait_reaching(start, min(view.edge(width, index), trace_end), trace_end)
          > view.stall_limit {
        any column in columns { column.has_stall }
      }
    }

    (from, to) = (view.edge(width, index), view.edge(width, index + 1))
    proof time_splits(lane.spans(), :running, start, min(from, trace_end), min(to, trace_end))
    columns.push(draw_column(lane, trace_end, from, to, view.stall_limit))
  }

  columns
}

// Returns the first column that can change as the trace grows past `trace_end`, or `width` if none
// can. Only a late record changes those before it. New records add time after the old end, and may
// take a wait that's still open over the limit, which flags it back to where it began.
pub fn View.first_unsettled(self, width: Width, trace_end: Time) -> Size {
  claim result <= width
  claim every index in 0..result { @edge(width, index + 1) <= trace_end - @stall_limit }

  var settled: Size = 0
  while settled < width and @edge(width, settled + 1) <= trace_end - @stall_limit { settled += 1 }
  settled
}

// Returns the columns from `first` on that begin before the trace ends. The later ones are unknown
// throughout, as they always have been.
pub fn View.reached_from(self, width: Width, first: Size, trace_end: Time) -> Range {
  require first <= width
  claim result.first == first and result.end <= width
  claim every index in first..width { result.has(index) == (@edge(width, index) < trace_end) }

  var end = first
  while end < width and @edge(width, end) < trace_end { end += 1 }
  Range { first, end }
}

// Whether a viewer has each of a row's columns but the stale ones, and each is right by the
// records.
pub spec fn View.is_drawn_in(
  self,
  row: [Column?],
  width: Width,
  line: Timeline,
  stale: Range,
) -> Bool {
  row.size == width and every index in 0..width {
    stale.has(index)
      or (row[index] is some(column)
        and column.is_of(line, @edge(width, index), @edge(width, index + 1), @stall_limit))
  }
}

// Whether these include every column that can differ between the two histories.
pub spec fn View.can_only_change(
  self,
  width: Width,
  stale: Range,
  was: History,
  now: History,
) -> Bool {
  was.end() <= now.end() and every index in 0..width {
    stale.has(index)
      or @edge(width, index) >= now.end()
      or (now.extends(was) and @edge(width, index + 1) <= was.end() - @stall_limit)
  }
}

// **Growth.** The columns that aren't redrawn are still right.
pub proof fn other_columns_stay(
  view: View,
  row: [Column?],
  width: Width,
  was: Timeline,
  now: Timeline,
  stale: Range,
) {
  require view.is_drawn_in(row, width, was, no_columns)
  require was.task == now.task and now.history.is_in_time_order()
  require view.can_only_change(width, stale, was.history, now.history)
  claim view.is_drawn_in(row, width, now, stale)

  prove every index in 0..width {
    stale.has(index)
      or (row[index] is some(column)
        and column.is_of(
          now,
          view.edge(width, index),
          view.edge(width, index + 1),
          view.stall_limit,
        ))
  } by {
    (from, to) = (view.edge(width, index), view.edge(width, index + 1))
    if not stale.has(index) and row[index] is some(held) {
      if from >= now.history.end() {
        later_column_stays(held, was, now, from, to, view.stall_limit)
      } else {
        settled_column_stays(held, was, now, from, to, view.stall_limit)
      }
    }
  }
}

// **Zooming and stalls,** for a row that a viewer has, however many updates it's made of.
pub proof fn whole_row_is_right(view: View, row: [Column?], width: Width, line: Timeline) {
  require view.is_drawn_in(row, width, line, no_columns)

  spec end = line.history.end()
  spec from = min(view.from, end)
  spec to = min(view.to, end)
  claim row.sum(column => column?.running else 0) == time_in(line.spans(), :running, from, to)
  claim (any column in row { column?.has_stall == true })
    == any span in line.spans() { span.wait_reaching(from, to, end) > view.stall_limit }

  row_so_far(view, row, width, line, width)
}

pub data Change { index: Size, column: Column }
