// Draws a lane as a row of columns, and finds the columns that a viewer has to be sent.
import ./lanes { Lane }
import ./records { TaskId, Time }
import ./spans { Window }

pub const max_width = 4_096
pub const max_rows = 64

pub type Width = Int where 1 <= it <= max_width

// What a viewer is looking at, apart from its width. A wait of over `stall_limit` is a stall.
pub data View { from: Time, to: Time, stall_limit: Time, tasks: List<TaskId> }
  where from < to and tasks.size <= max_rows

// Column i runs from edge i to edge i + 1. Neighbors share an edge, so rounding loses no time.
pub fn View.edge(self, width: Width, index: Int) -> Time {
  require 0 <= index <= width

  @from + Int(i128(@to - @from) * index / width)
}

// Whatever time is left over was spent asleep.
pub data Column { running: Int, waiting: Int, unknown: Int, has_stall: Bool }

fn draw_column(lane: Lane, trace_end: Time, from: Time, to: Time, stall_limit: Time) -> Column {
  require from <= to

  summary = lane.summary(Window(from, to, trace_end))
  Column {
    running: summary.running,
    waiting: summary.waiting,
    unknown: to - from - summary.running - summary.waiting - summary.asleep,
    has_stall: summary.longest_wait > stall_limit,
  }
}

// Returns a row's columns from `first` on.
pub fn draw(lane: Lane, trace_end: Time, view: View, width: Width, first: Size) -> List<Column> {
  require first <= width

  var columns = List<Column>()
  for index in first..width {
    (from, to) = (view.edge(width, index), view.edge(width, index + 1))
    columns.push(draw_column(lane, trace_end, from, to, view.stall_limit))
  }

  columns
}

// Returns the first column that can change as the trace grows past `trace_end`, or `width` if none
// can. Only a late record changes those before it. New records add time after the old end, and may
// take a wait that's still open over the limit, which flags it back to where it began.
pub fn View.first_unsettled(self, width: Width, trace_end: Time) -> Size {
  var settled: Size = 0
  while settled < width and @edge(width, settled + 1) <= trace_end - @stall_limit { settled += 1 }
  settled
}

pub data Change { index: Size, column: Column }

// Brings what a viewer has of a row up to date from column `first` on, and returns what to send.
pub fn update(edit shown: List<Column?>, first: Size, fresh: [Column]) -> List<Change> {
  require first + fresh.size == shown.size

  var changes = List<Change>()
  for offset, column in fresh {
    index = first + offset
    if shown[index] != column {
      shown[index] = column
      changes.push(Change { index, column })
    }
  }

  changes
}
