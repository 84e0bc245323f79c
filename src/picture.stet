// What one viewer has been sent of the trace. There's no queue of updates: each one is the
// difference between this and the trace as it is now, so a slow viewer just skips ahead.
part proofs/picture

import cores
import server/listener
import ./columns { all_columns, no_columns, Range, View, Width }
import ./history { History }
import ./lanes { Lane }
import ./messages
import ./records { Time }
import ./rows { Row }
import ./shortage
import ./timeline
import ./trace { Status, Trace }

// Even when the trace is full, there's room for this many columns for each place.
const max_ordinary_columns = 32 * 1_920

// A view and its width, and the columns that the viewer has for each of its rows.
type Grid { view: View, width: Width, rows: List<Row> }

// Whether this row's columns are right for these records, but for the stale ones.
spec fn Grid.has_row(self, row: Int, history: History, stale: Range) -> Bool {
  0 <= row < @rows.size
    and row < @view.row_count()
    and @view.is_drawn_in(@rows[row].columns(), @width, @view.timeline(row, history), stale)
}

spec fn Grid.shows(self, history: History, stale: Range) -> Bool {
  every row in 0..@view.row_count() { @has_row(row, history, stale) }
}

// `status` is the trace as it was last drawn, or none if the view is new.
pub type Picture { grid: Grid? = none, status: Status? = none }

pub fn Picture.new() -> Picture { Picture {} }

pub fn Picture.is_large(self) -> Bool {
  @grid is some(grid) and grid.view.row_count() * grid.width > max_ordinary_columns
}

pub spec fn Picture.is_of(self, view: View, width: Width) -> Bool {
  @grid is some(grid) and grid.view == view and grid.width == width
}

pub spec fn Picture.has_view_of(self, other: Picture) -> Bool {
  if other.grid is some(grid) { @is_of(grid.view, grid.width) }
}

// Whether every column that the viewer has is right for these records. A new view has none yet.
pub spec fn Picture.shows(self, history: History) -> Bool {
  (if @status is some(drawn) { drawn.is_of(history) })
    and if @grid is some(grid) {
      grid.shows(history, if @status is none { all_columns(grid.width) } else { no_columns })
    }
}

// All that an update needs of the trace, from one moment.
pub data Snapshot { status: Status, lanes: Lanes, history: ProofOnly<History> }

// Either the lane of each row, or the trace to read them from one at a time.
pub type Lanes = taken(List<Lane>) | left_in(Trace)

spec fn Snapshot.has_lanes_for(self, view: View) -> Bool {
  match @lanes {
    :taken(lanes) => lanes.size == view.row_count()
      and every row, lane in lanes { view.timeline(row, @history).matches(lane.spans()) }
    :left_in(source) => source.is_valid() and identical(@history, source.history())
  }
}

pub spec fn Snapshot.is_for(self, picture: Picture) -> Bool {
  @status.is_of(@history)
    and @history.is_in_time_order()
    and if picture.grid is some(grid) { @has_lanes_for(grid.view) }
}

pub fn Picture.snapshot(self, source: Trace) -> Snapshot {
  claim identical(result.history, source.history())
    and result.status.late_batches == source.late_batches
  claim if source.is_valid() { result.is_for(self) }

  lanes = if @grid is some(grid) {
    List.filled_by(grid.view.row_count(), row => lane_of(grid.view, row, source))
  } else {
    []
  }

  Snapshot { status: source.status(), lanes: :taken(lanes), history: proof_only(source.history()) }
}

// This is for a trace with a backlog that it can't work through, since it saves copying every row's
// lane at once. Of a trace that's changing, it would hold all the lanes that get replaced.
pub fn whole_snapshot(source: Trace) -> Snapshot {
  claim identical(result.history, source.history())
    and result.status.late_batches == source.late_batches
  claim if source.is_valid() {
    every shown: Picture { result.is_for(shown) }
  }

  Snapshot {
    status: source.status(),
    lanes: :left_in(copy source),
    history: proof_only(source.history()),
  }
}

fn lane_of(view: View, row: Size, source: Trace) -> Lane {
  claim if source.is_valid() { view.timeline(row, source.history()).matches(result.spans()) }

  if row < view.tasks.size { return source.lane(view.tasks[row]) }
  source.processor_lane(view.processors[row - view.tasks.size])
}

pub fn Picture.set_view(edit self, edit connection: listener.Connection, view: View, width: Width) {
  claim @is_of(view, width)
  claim every history: History {
    if (old self).shows(history) { @shows(history) }
  }

  if @grid is some(grid) and grid.view == view and grid.width == width { return }
  @grid = Grid { view, width, rows: List.filled(view.row_count(), Row(width)) }
  @status = none
  connection.send(messages.view(view, width))
}

// Whether the trace has lost no record since the picture was drawn, and has either only grown or
// counted a late batch.
pub spec fn Snapshot.follows(self, picture: Picture, was: History) -> Bool {
  if picture.status is some(drawn) {
    @history.includes(was) and (drawn.late_batches != @status.late_batches or @history.extends(was))
  }
}

pub fn Picture.redraw(edit self, now: Snapshot) {
  claim @has_view_of(old self)

  // **Updates.** Afterward every column is right, including those that weren't redrawn.
  claim every was: History {
    if succeeds and (old self).shows(was) and now.is_for(old self) and now.follows(old self, was) {
      @status == now.status and @shows(now.history)
    }
  }

  if @status == now.status {
    prove every was: History {
      if @shows(was) and now.follows(self, was) and now.is_for(self) { @shows(now.history) }
    } by {
      if @grid is some(same) { nothing_is_new(same, was, now.history) }
    }

    return
  }

  if edit @grid is some(grid) {
    stale = grid.stale_columns(@status, now.status)
    prove every was: History {
      if (old self).shows(was) and now.is_for(old self) and now.follows(old self, was) {
        grid.shows(now.history, stale)
      }
    } by {
      if @status is not none { other_rows_stay(grid, was, now.history, stale) }
    }

    if stale.first < stale.end { grid.redraw(now, stale) }
  }

  @status = now.status
}

// Returns the columns that can have changed since the grid was drawn, if it has been.
fn Grid.stale_columns(self, drawn: Status?, now: Status) -> Range {
  was = drawn else return all_columns(@width)
  first = if was.late_batches == now.late_batches {
    @view.first_unsettled(@width, was.end)
  } else {
    0
  }

  @view.reached_from(@width, first, now.end)
}

fn Grid.redraw(edit self, now: Snapshot, stale: Range) {
  spec is_sound = (old self).shows(now.history, stale)
    and now.has_lanes_for(old @view)
    and now.status.is_of(now.history)
  claim @view == old @view and @width == old @width
  claim if is_sound and succeeds { @shows(now.history, no_columns) }

  (end, history) = (now.status.end, now.history)
  for row in 0..@view.row_count() {
    invariant if is_sound {
      every other in 0..@view.row_count() {
        @has_row(other, now.history, if other < row { no_columns } else { stale })
      }
    }

    @rows[row] = match now.lanes {
      // A large view takes a while, and mustn't hold up the rig or the other viewers.
      :taken(lanes) => cores.compute(() => @redrawn_row(row, lanes[row], end, stale, history))
        else fail listener.EndReason.aborted
      :left_in(source) => shortage.draw_alone(() => {
        @redrawn_row(row, lane_of(@view, row, source), end, stale, history)
      })
    }
  }
}

fn Grid.redrawn_row(
  self,
  row: Size,
  lane: Lane,
  trace_end: Time,
  stale: Range,
  history: ProofOnly<History>,
) -> Row {
  spec line = @view.timeline(row, history)
  spec is_sound =
    @has_row(row, history, stale) and line.matches(lane.spans()) and trace_end == history.end()
  claim if is_sound {
    @view.is_drawn_in(result.columns(), @width, line, no_columns)
  }

  fresh = columns.draw(lane, trace_end, @view, @width, stale)
  var redrawn = @rows[row]
  redrawn.put(stale.first, fresh)
  proof if is_sound {
    columns.row_is_redrawn(
      @view,
      @rows[row].columns(),
      redrawn.columns(),
      @width,
      line,
      lane.spans(),
      stale,
      fresh,
    )
  }

  redrawn
}

// Takes up a copy of this picture that's been redrawn. It sends the columns that have changed, and
// then the status, which tells the viewer that's all.
pub fn Picture.send_changes(edit self, edit connection: listener.Connection, redrawn: Picture) {
  claim if succeeds { identical(self, redrawn) }

  if redrawn.status is some(status) and status != @status {
    if @grid is some(was) and redrawn.grid is some(now) {
      stale = was.stale_columns(@status, status)
      for row, fresh in now.rows {
        if fresh != was.rows[row] {
          connection.send(shortage.retrying(() => row_frame(row, fresh, was.rows[row], stale)))
        }
      }
    }

    connection.send(messages.status(status))
  }

  self = redrawn
}

// Returns no frame at all if no column has changed.
fn row_frame(index: Size, now: Row, was: Row, stale: Range) -> List<u8> {
  cores.compute(() => {
    changes = now.changes_since(was, stale)
    if changes.is_empty() { List<u8>() } else { messages.row(index, changes) }
  }) else fail listener.EndReason.aborted
}
