// The stalls that viewers have marked. The server keeps each one's chain and report in step with
// the trace.
import server/store
import ./chains { Stall }
import ./history { History }
import ./records { Name, TaskId, Time }
import ./refusal { Refusal }
import ./reports { Report }
import ./trace { Trace }

const max_markers = 1_000

// Ids count from 1, and aren't used again.
pub type MarkerId = Int where it >= 0

pub type Note = Text where it.size <= 255 and records.is_printable(it)

// The marker is pinned to the instant `at`, and `stall` is the wait that includes it. That's none
// if late records have shown that the task wasn't waiting after all. `report` says who held the
// wait's processor, if it has one and has ended.
pub data Marker {
  author: Name,
  note: Note,
  task: TaskId,
  at: Time,
  stall: Stall?,
  report: Report? = none,
}

// `revision` is the board's as of the marker's last change.
data Row { marker: Marker, revision: Int }

pub type Board {
  rows: store.Table<Int, Row> = store.Table(max_rows: max_markers),
  last_id: MarkerId = 0,
  pub readonly revision: Int = 0,
}

pub Board is store.Tables

pub fn Board.new() -> Board { Board {} }

pub spec fn Board.marker(self, id: Int) -> Marker? { @rows.row(id)?.marker }

// No marker has an id that's still to be given out, and each link is one of these records.
pub spec fn Board.is_valid(self, history: History) -> Bool {
  every id: Int {
    if @rows.row(id) is some(row) {
      0 <= id <= @last_id
        and if row.marker.stall is some(stall) { stall.is_recorded(history, row.marker.task) }
    }
  }
}

pub proof fn stays_valid(board: Board, was: History, now: History) {
  require board.is_valid(was) and now.includes(was)
  claim board.is_valid(now)

  // A record is never changed, so a link that was one still is.
  prove every id: Int {
    if board.marker(id) is some(marker) and marker.stall is some(stall) {
      stall.is_recorded(now, marker.task)
    }
  } by {
    if board.marker(id) is some(held) and held.stall is some(wait) {
      chains.stays_recorded(wait, held.task, was, now)
    }
  }
}

// Whether the revisions give away every change since the earlier board.
pub spec fn Board.follows(self, earlier: Board) -> Bool {
  @revision >= earlier.revision and every id: Int {
    @rows.row(id) == earlier.rows.row(id)
      or (@revision > earlier.revision
        and if @rows.row(id) is some(row) { row.revision > earlier.revision })
  }
}

// A viewer marks a stretch, such as a flagged column, since it can't see exactly where a stall is.
pub data Mark { task: TaskId, from: Time, to: Time, note: Note } where from < to

pub fn Board.add(edit self, source: Trace, author: Name, mark: Mark) -> MarkerId {
  claim @follows(old self)
  claim if source.is_valid() and (old self).is_valid(source.history()) {
    @is_valid(source.history())
  }

  // Any wait can be marked while there's room.
  claim if chains.find_stall(source, mark.task, mark.from, mark.to) returns found {
    succeeds == (found is not none and (old @rows).size() < max_markers)
  }

  // The marker is as its author asked, and takes no other's place.
  claim if succeeds {
    @marker(result) is some(added)
      and added.author == author
      and added.note == mark.note
      and added.task == mark.task
      and (every id: Int { id == result or @marker(id) == (old self).marker(id) })
      and result > old @last_id
  }

  claim if succeeds and source.is_valid() {
    @marker(result) is some(added)
      and added.stall is some(wait)
      and is_report_on(added.report, source, wait)
  }

  stall = chains.find_stall(source, mark.task, mark.from, mark.to) else fail Refusal.not_found
  if @rows.size() >= max_markers { fail Refusal.full }

  @last_id += 1
  at = max(stall.from, mark.from)
  report = report_on(source, stall)
  @put(@last_id, Marker { author, note: mark.note, task: mark.task, at, stall, report })
  @last_id
}

pub fn Board.remove(edit self, id: MarkerId) {
  claim @follows(old self) and @last_id == old @last_id
  claim succeeds == ((old self).marker(id) is not none)
  claim every other: Int {
    @rows.row(other) == if other == id { none } else { (old @rows).row(other) }
  }

  if not @rows.has(id) { fail Refusal.not_found }
  @rows.remove(id)
  @revision += 1
}

// Call this after records are added, with the times between which they can have changed the trace.
// A chain only leads back, and never across a gap, so markers outside those times stay as they are.
pub fn Board.refresh(edit self, source: Trace, from: Time, to: Time) {
  spec is_sound = source.is_valid() and (old self).is_valid(source.history())
  claim @follows(old self)
  claim if is_sound { @is_valid(source.history()) }

  // Only stalls and their reports change.
  claim @has_pins_of(old self)

  for (id, row) in @rows.all().to_list() {
    marker = row.marker
    ended_earlier = (marker.stall?.to else from) < from
    if ended_earlier or marker.at >= to { continue }

    stall = chains.find_stall(source, marker.task, marker.at, marker.at + 1)
    report = if stall is some(wait) { marker.report_for(source, wait) } else { none }
    if stall != marker.stall or report != marker.report {
      @put(id, Marker { ..marker, stall, report })
    }
  }
}

spec fn is_report_on(report: Report?, source: Trace, wait: Stall) -> Bool {
  if wait.processor is some(processor) and wait.to is some(to) {
    report is some(found) and found.is_of(source.holding(processor), wait.from, to)
  } else {
    report is none
  }
}

fn report_on(source: Trace, wait: Stall) -> Report? {
  claim if source.is_valid() { is_report_on(result, source, wait) }

  reports.report(source, try wait.processor, wait.from, try wait.to)
}

// Records only fill in time that was unknown, so a report stands while its wait is the same and as
// much of that is unknown. That saves going through a long wait again for each late batch.
fn Marker.report_for(self, source: Trace, wait: Stall) -> Report? {
  (processor, to) = (try wait.processor, try wait.to)
  if @stall is some(was)
      and (was.from, was.to, was.processor) == (wait.from, wait.to, wait.processor)
      and @report?.unknown == reports.unknown_time(source, processor, wait.from, to) {
    return @report
  }

  report_on(source, wait)
}

spec fn Board.has_pins_of(self, earlier: Board) -> Bool {
  every id: Int {
    if earlier.marker(id) is some(was) {
      @marker(id) is some(now) and now == Marker { ..was, stall: now.stall, report: now.report }
    } else {
      @marker(id) is none
    }
  }
}

fn Board.put(edit self, id: MarkerId, take marker: Marker) {
  @revision += 1
  @rows.put(id, Row { marker, revision: @revision })
}

// What one viewer has been sent of the board.
pub type Seen { revision: Int = 0, ids: List<MarkerId> = [] }

pub fn Seen.new() -> Seen { Seen {} }

pub type News = changed(id: MarkerId, marker: Marker) | removed(id: MarkerId)

pub spec fn Seen.is_of(self, board: Board) -> Bool {
  @revision == board.revision
    and every id: MarkerId { @ids.has(id) == (board.marker(id) is not none) }
}

// Returns what to tell a viewer of this marker.
pub fn Board.news_of(self, id: MarkerId) -> News {
  // **Markers.** A viewer is told nothing false.
  claim result
    == if @marker(id) is some(marker) { News.changed(id, marker) } else { News.removed(id) }

  row = @rows.get(id) else return :removed(id)
  :changed(id, row.marker)
}

// Returns the ids of the markers that the viewer has to be told of, and takes it as told. A full
// board is more than a viewer's task may hold when memory is short, so this keeps no marker.
pub fn Seen.take_news(edit self, board: Board) -> List<MarkerId> {
  // **Markers.** A viewer that had an earlier board is told of every difference.
  claim every earlier: Board {
    if (old self).is_of(earlier) and board.follows(earlier) {
      @is_of(board)
        and every id: MarkerId { board.marker(id) == earlier.marker(id) or result.has(id) }
    }
  }

  if @revision == board.revision { return [] }

  removed = @ids.filter(id => not board.rows.has(id))
  @ids = board.rows.all().keys().map(id => MarkerId(id))
  changed = @ids.filter(id => board.rows.get(id) is some(row) and row.revision > @revision)
  @revision = board.revision
  removed + changed
}
