// The stalls that viewers have marked. The server keeps each one's chain in step with the trace.
import server/store
import ./chains { Stall }
import ./records { Name, TaskId, Time }
import ./refusal { Refusal }
import ./trace { Trace }

const max_markers = 1_000

// Ids count from 1, and aren't used again.
pub type MarkerId = Int where it >= 0

pub type Note = Text where it.size <= 255 and records.is_printable(it)

// The marker is pinned to the instant `at`, and `stall` is the wait that includes it. That's none
// if late records have shown that the task wasn't waiting after all.
pub data Marker { author: Name, note: Note, task: TaskId, at: Time, stall: Stall? }

// `revision` is the board's as of the marker's last change.
data Row { marker: Marker, revision: Int }

pub type Board {
  rows: store.Table<Int, Row> = store.Table(max_rows: max_markers),
  last_id: MarkerId = 0,
  pub readonly revision: Int = 0,
}

pub Board is store.Tables

pub fn Board.new() -> Board { Board {} }

// A viewer marks a stretch, such as a flagged column, since it can't see exactly where a stall is.
pub data Mark { task: TaskId, from: Time, to: Time, note: Note } where from < to

pub fn Board.add(edit self, source: Trace, author: Name, mark: Mark) -> MarkerId {
  stall = chains.find_stall(source, mark.task, mark.from, mark.to) else fail Refusal.not_found
  if @rows.size() >= max_markers { fail Refusal.full }

  @last_id += 1
  at = max(stall.from, mark.from)
  @put(@last_id, Marker { author, note: mark.note, task: mark.task, at, stall })
  @last_id
}

pub fn Board.remove(edit self, id: MarkerId) {
  if not @rows.has(id) { fail Refusal.not_found }
  @rows.remove(id)
  @revision += 1
}

// Call this after records are added. Unless they were late, they can only end a wait that's open.
pub fn Board.refresh(edit self, source: Trace, were_late: Bool) {
  for (id, row) in @rows.all().to_list() {
    marker = row.marker
    is_open = marker.stall is some(wait) and wait.to is none
    if not (were_late or is_open) { continue }

    stall = chains.find_stall(source, marker.task, marker.at, marker.at + 1)
    if stall != marker.stall { @put(id, Marker { ..marker, stall }) }
  }
}

fn Board.put(edit self, id: MarkerId, take marker: Marker) {
  @revision += 1
  @rows.put(id, Row { marker, revision: @revision })
}

// What one viewer has been sent of the board.
pub type Seen { revision: Int = 0, ids: List<MarkerId> = [] }

pub fn Seen.new() -> Seen { Seen {} }

pub type News = changed(id: MarkerId, marker: Marker) | removed(id: MarkerId)

// Returns what the viewer has to be sent, and takes it as sent.
pub fn Seen.catch_up(edit self, board: Board) -> List<News> {
  if @revision == board.revision { return [] }

  var news = @ids.filter(id => not board.rows.has(id)).map(id => News.removed(id))
  @ids.clear()
  for (id, row) in board.rows.all().to_list() {
    @ids.push(id)
    if row.revision > @revision { news.push(:changed(id, row.marker)) }
  }

  @revision = board.revision
  news
}
