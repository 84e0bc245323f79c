// How the trace puts off a large request's lanes, and then works through them.
part of trace

// Requests this small are woven in however short memory is, which is quicker than a backlog.
const always_affordable = 1_280

// Catching up goes on by this many lanes a change however short memory is.
const least_progress = 128

pub fn Trace.is_caught_up(self) -> Bool { not @backlog_row.has(0) }

// About how many lanes one change can edit in this many bytes. An edit replaces the lane's row, a
// node of spans and the nodes above it, and the runtime may copy what's new.
fn Trace.edits_in(self, room: Int) -> Int {
  records_per_lane = @archive.record_count / max(@lanes.size(), 1)
  room / (2 * (512 + 40 * min(records_per_lane, 100)))
}

// About how many lanes `add` would edit for this batch.
fn Trace.edits_for(self, batch: Batch) -> Int {
  placement = Placement {
    first: batch.first,
    last: batch.last(),
    stretch: @archive.stretch_with(batch),
    is_at_end: false,
    old_trace_end: 0,
    was: proof_only(@history()),
    now: proof_only(@history()),
  }

  before_gap = repairs.run_before_gap(placement, @archive.last_stretch())
  loose = @loose_end().stretch
  to_edit = if loose.first == before_gap.first or before_gap.size() == 0 {
    no_run
  } else if @slack().cost + @cost_of(before_gap) < @cost_of(loose) {
    before_gap
  } else {
    loose
  }

  batch.records.size
    + @cost_of(to_edit)
    + @cost_of(repairs.run_beside_join(placement))
    + @processor_lanes.size()
}

// About how many edits take as long as working through a backlog of these batches.
fn Trace.time_to_redo(self, batches: [Batch]) -> Int {
  reach = min(batches[batches.size - 1].last() - batches[0].first, @archive.record_count)
  @lanes.size() + reach * (8 + @processor_lanes.size()) / 1_000
}

// Adds the batches' new records to the archive, and leaves their lanes as a backlog. Returns how
// many there were.
fn Trace.put_off(edit self, batches: [Batch]) -> Int {
  require not batches.is_empty()

  backlog = Backlog(batches, @loose_end(), proof_only(@history()))
  old_last = @archive.last_stretch()
  @add_blank_lanes(batches)
  var added = 0
  for batch in batches { added += @archive.add(batch) }
  if added == 0 { return 0 }

  first = backlog.tasks.changed.first
  if first < old_last.first {
    @late_batches += 1

    // Every lane is going to be tied, so the loose end can move to where a gap is being filled.
    @slack_row.put(0, Slack { record: first })
  }

  @backlog_row.put(0, backlog)
  if @lanes.size() > max_tasks { fail Refusal.full }
  added
}

fn Trace.add_blank_lanes(edit self, batches: [Batch]) {
  blank = weaving.blank_lane()
  for batch in batches {
    for record in batch.records {
      if not @lanes.has(record.task) { @lanes.put(record.task, blank) }
    }

    for processor in holds.processors_taken(batch) {
      if not @processor_lanes.has(processor) { @processor_lanes.put(processor, blank) }
    }
  }
}

// Works through as much of the backlog as one change can in this many bytes.
pub fn Trace.catch_up(edit self, room: Int) { @redo_next(max(@edits_in(room), least_progress)) }

fn Trace.redo_next(edit self, edits: Int) {
  var backlog = @backlog_row.get(0) else return
  var left = edits
  while left > 0 {
    spans = if next_key(@processor_lanes, backlog.processors) is some(key) {
      @redo_processor(edit backlog, Processor(key))
    } else if next_key(@lanes, backlog.tasks) is some(task) {
      @redo_task(edit backlog, task)
    } else {
      return @backlog_row.remove(0)
    }

    left -= 1 + spans / 128
  }

  @backlog_row.put(0, backlog)
}

fn next_key(lanes: Lanes, sweep: Sweep) -> u32? {
  var later = lanes.all().from(try u32.of(sweep.next))
  later.next()?.key()
}

fn Trace.redo_task(edit self, edit backlog: Backlog, task: u32) -> Size {
  var draft = backlog.tasks.draft(task, @loose_lane(task), @archive)
  spans = draft.redo_task(@archive, backlog.arrived(task))
  backlog.tasks = backlog.tasks.past(task, draft)
  @lanes.put(task, draft.lane)
  spans
}

fn Trace.redo_processor(edit self, edit backlog: Backlog, processor: Processor) -> Size {
  var draft = backlog.processors.draft(processor, @stored_processor_lane(processor), @archive)
  spans = draft.redo_processor(@archive, processor)
  backlog.processors = backlog.processors.past(processor, draft)
  @processor_lanes.put(processor, draft.lane)
  spans
}

fn Trace.redone_lane(self, backlog: Backlog, task: u32) -> Lane {
  var draft = backlog.tasks.draft(task, @loose_lane(task), @archive)
  arrived = backlog.arrived(task)
  while not draft.is_done() { _ = draft.redo_task(@archive, arrived) }
  draft.lane
}

fn Trace.redone_processor_lane(self, backlog: Backlog, processor: Processor) -> Lane {
  var draft = backlog.processors.draft(processor, @stored_processor_lane(processor), @archive)
  while not draft.is_done() { _ = draft.redo_processor(@archive, processor) }
  draft.lane
}
