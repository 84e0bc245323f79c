// The trace: the saved records, and a lane for each task that's worked out from them.
import server/store
import ./archive { Archive }
import ./lanes { Lane }
import ./records { Batch, Number, TaskId, Time }
import ./refusal { Refusal }
import ./spans { Window }
import ./weaving { Placement }

pub const max_tasks = 65_536

// The key of the lane that stands for every task without records. It shows just the gaps, and a
// task's own lane starts as a copy of it.
const unseen_task: u32 = 0

pub type Trace {
  pub readonly archive: Archive = Archive(),
  pub readonly late_batches: Int = 0,  // While this stays the same, the trace has only grown.
  lanes: store.Table<u32, Lane, store.Unsaved> = store.Table(),
}

pub Trace is store.Tables

pub fn Trace.new() -> Trace { Trace {} }

// The time of the last record. Everything after it is unknown.
pub fn Trace.end(self) -> Time { @archive.last_stretch().end }

pub data Status { start: Time, end: Time, record_count: Int, missing_count: Int, late_batches: Int }

pub fn Trace.status(self) -> Status {
  Status {
    start: @archive.start,
    end: @end(),
    record_count: @archive.record_count,
    missing_count: @archive.last_stretch().last - @archive.record_count,
    late_batches: @late_batches,
  }
}

pub fn Trace.lane(self, task: u32) -> Lane {
  @lanes.get(task) else @lanes.get(unseen_task) else weaving.blank_lane()
}

fn Trace.task_count(self) -> Int { @lanes.size() - Int(@lanes.has(unseen_task)) }

// Returns the first tasks after this one that have records.
pub fn Trace.tasks_after(self, task: u32, limit: Size) -> List<TaskId> {
  @lanes.all().after(task).limit(limit).keys().map(key => TaskId(key))
}

pub fn Trace.running_time(self, task: u32) -> Int {
  @lane(task).summary(Window(0, @end(), @end())).running
}

// Adds the batch's new records, and returns how many there were. If this fails, discard the trace.
pub fn Trace.add(edit self, batch: Batch) -> Int {
  old_last = @archive.last_stretch()
  spec was = @archive.history()
  added = @archive.add(batch)
  if added == 0 { return 0 }

  stretch = @archive.stretch_at(batch.first)
  placement = Placement {
    first: batch.first,
    last: batch.last(),
    stretch,
    is_at_end: stretch.last >= old_last.last,
    old_trace_end: old_last.end,
    was: proof_only(was),
    now: proof_only(@archive.history()),
  }

  is_late = batch.first < old_last.first
  if is_late { @late_batches += 1 }
  @update_lanes(batch, placement, moves_gap: is_late or stretch.first > old_last.last)
  if @task_count() > max_tasks { fail Refusal.full }
  added
}

// Returns this trace with its lanes worked out from the records, as is needed after a start.
pub fn Trace.rebuilt(self) -> Trace {
  var fresh = Trace { archive: copy @archive, late_batches: @late_batches }, last: Number = 0
  while @archive.batch_from(last + 1) is some(batch) {
    placement = Placement {
      first: batch.first,
      last: batch.last(),
      stretch: @archive.stretch_at(batch.first),
      is_at_end: true,
      old_trace_end: @archive.stretch_at(last).end,
      was: proof_only(@archive.history().through(last)),
      now: proof_only(@archive.history().through(batch.last())),
    }

    fresh.update_lanes(batch, placement, moves_gap: batch.first > last + 1)
    last = batch.last()
  }

  fresh
}

pub fn Trace.has_lanes(self) -> Bool { @lanes.size() > 0 }

// Copies the lanes of a trace with the same records. A change can't replace a whole table.
pub fn Trace.restore_lanes(edit self, rebuilt: Trace) {
  for (task, lane) in rebuilt.lanes.all().to_list() { @lanes.insert(task, lane) }
}

// A batch that opens, narrows or fills a gap can change any lane. One that only continues the trace
// leaves the other tasks' open spans as they are.
fn Trace.update_lanes(edit self, batch: Batch, placement: Placement, moves_gap: Bool) {
  proved require placement.first == batch.first and placement.last == batch.last()

  arrived = weaving.spans_by_task(batch, placement)
  for task in [unseen_task][..] + arrived.keys() {
    if not @lanes.has(task) { @lanes.insert(task, @lane(task)) }
  }

  for task in if moves_gap { @lanes.all().keys() } else { arrived.keys() } {
    if weaving.weave(@lane(task), task, placement, arrived.get(task) else []) is some(lane) {
      @lanes.put(task, lane)
    }
  }
}
