// What one viewer has been sent of the trace. There's no queue of updates: each one is the
// difference between this and the trace as it is now, so a slow viewer just skips ahead.
import cores
import server/listener
import ./columns { Column, View, Width }
import ./lanes { Lane }
import ./messages
import ./trace { Status, Trace }

// A view and its width, and the columns that the viewer has for each of its tasks.
type Grid { view: View, width: Width, rows: List<List<Column?>> }

// `status` is the trace as it was last drawn, or none if the view is new.
pub type Picture { grid: Grid? = none, status: Status? = none }

pub fn Picture.new() -> Picture { Picture {} }

// All that an update needs of the trace, from one moment.
pub data Snapshot { status: Status, lanes: List<Lane> }

pub fn Picture.snapshot(self, source: Trace) -> Snapshot {
  lanes = if @grid is some(grid) { grid.view.tasks.map(task => source.lane(task)) } else { [] }
  Snapshot { status: source.status(), lanes }
}

pub spec fn Picture.is_of(self, view: View, width: Width) -> Bool {
  @grid is some(grid) and grid.view == view and grid.width == width
}

pub fn Picture.set_view(edit self, edit connection: listener.Connection, view: View, width: Width) {
  claim @is_of(view, width)

  if @grid is some(grid) and grid.view == view and grid.width == width { return }
  @grid = Grid { view, width, rows: view.tasks.map(_ => List<Column?>.filled(width, none)) }
  @status = none
  connection.send(messages.view(view, width))
}

// Sends the columns that have changed, and then the status, which tells the viewer that's all.
pub fn Picture.update(edit self, edit connection: listener.Connection, now: Snapshot) {
  if @status == now.status { return }
  if edit @grid is some(grid) {
    first = if @status is some(drawn) and drawn.late_batches == now.status.late_batches {
      grid.view.first_unsettled(grid.width, drawn.end)
    } else {
      0
    }

    if first < grid.width { grid.redraw(edit connection, now, first) }
  }

  @status = now.status
  connection.send(messages.status(now.status))
}

fn Grid.redraw(edit self, edit connection: listener.Connection, now: Snapshot, first: Size) {
  for row, lane in now.lanes {
    // A large view takes a while, and mustn't hold up the rig or the other viewers.
    fresh = cores.compute(() => columns.draw(lane, now.status.end, @view, @width, first))
      else fail listener.EndReason.aborted
    changes = columns.update(edit @rows[row], first, fresh)
    if not changes.is_empty() { connection.send(messages.row(row, changes)) }
  }
}
