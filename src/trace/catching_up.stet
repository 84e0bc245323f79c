// How the trace puts off a large request's lanes, and then works through them.
part of trace

pub fn Trace.is_caught_up(self) -> Bool { not @backlog_row.has(0) }

// Adds the batches' new records to the archive, and leaves their lanes as a backlog. Returns how
// many there were.
fn Trace.put_off(edit self, batches: [Batch]) -> Int {
  require not batches.is_empty()
  proved require @is_caught_up()
  spec was = old @history()
  spec is_valid = old @is_valid()
  claim if succeeds { @archive.has_grown_from(old @archive) }

  // **Backlogs.** The trace is as valid with a backlog as it would be with the batches woven in.
  claim if is_valid and succeeds {
    @is_valid()
      and @follows(old self)
      and @history().adds_all(batches, was)
      and result == @archive.record_count - old @archive.record_count
  }

  claim every whole: History {
    if is_valid and whole.is_in_time_order() and whole.merges(batches, was) {
      succeeds or @lanes.size() > max_tasks
    }
  }

  // The runtime may copy all of a task's memory when it makes a node, so these come first.
  pending = Backlog(batches, @loose_end(), proof_only(was))
  @add_blank_lanes(batches)

  old_last = @archive.last_stretch()
  added = @archive.add_all(batches)
  if added == 0 {
    proof if is_valid { nothing_is_new(old self, self, batches) }
    return 0
  }

  first = pending.tasks.changed.first
  if first < old_last.first {
    @late_batches += 1

    // Every lane is going to be tied, so the loose end can move to where a gap is being filled.
    @slack_row.put(0, Slack { record: @archive.stretch_at(first).first })
  }

  proof if is_valid { backlog_is_right(old self, self, pending, batches) }
  @backlog_row.put(0, pending)
  if @lanes.size() > max_tasks { fail Refusal.full }
  added
}

// Gives each new task and processor a lane, so that it's listed and gets its turn.
fn Trace.add_blank_lanes(edit self, batches: [Batch]) {
  claim identical(self, Trace { ..old self, lanes: @lanes, processor_lanes: @processor_lanes })
  claim @has_blanks_for(batches, old self)

  blank = weaving.blank_lane()
  for at, batch in batches {
    invariant @has_blanks_for(batches[..at], old self)

    add_missing(edit @lanes, batch.records.map(record => u32(record.task)), blank)
    add_missing(
      edit @processor_lanes,
      holds.processors_taken(batch).map(taken => u32(taken)),
      blank,
    )
  }
}

fn add_missing(edit lanes: Lanes, keys: [u32], blank: Lane) {
  proved require blank.spans() == [blank_span]
  claim every key: u32 {
    spans_in(lanes, key) == spans_in(old lanes, key)
      and (lanes.row(key) is not none) == ((old lanes).row(key) is not none or keys.has(key))
  }

  for key in keys {
    if not lanes.has(key) { lanes.put(key, blank) }
  }
}

// Catching up goes on by this many edits a change however short memory is.
const least_progress = 128

// A long piece replaces many of a lane's nodes, so each two full ones count as another edit.
const spans_per_edit = 128

// Works through as much of the backlog as one change can in this many bytes.
pub fn Trace.catch_up(edit self, budget: Int) { @redo_next(max(@edits_in(budget), least_progress)) }

pub fn Trace.catch_up_a_little(edit self) { @redo_next(least_progress) }

fn Trace.redo_next(edit self, edits: Int) {
  spec is_valid = old @is_valid()
  claim identical(@archive, old @archive) and @late_batches == old @late_batches
  claim if is_valid { @is_valid() }

  var pending = @backlog_row.get(0) else return
  var left = edits
  while left > 0 {
    // The work can stop after any piece, and the trace is then valid with what's left.
    invariant if is_valid { @has_lanes_for(pending) }

    spans = if next_key(@processor_lanes, pending.processors) is some(key) {
      @redo_processor(edit pending, Processor(key))
    } else if next_key(@lanes, pending.tasks) is some(task) {
      @redo_task(edit pending, task)
    } else {
      proof if is_valid { all_done(self, pending) }
      return @backlog_row.remove(0)
    }

    left -= 1 + spans / spans_per_edit
  }

  @backlog_row.put(0, pending)
}

fn next_key(lanes: Lanes, sweep: Sweep) -> u32? {
  claim is_next(result, lanes, sweep)

  var later = lanes.all().from(try u32.of(max(sweep.next, 0)))
  later.next()?.key()
}

fn Trace.redo_task(edit self, edit pending: Backlog, task: u32) -> Size {
  spec is_sound =
    (old self).has_lanes_for(old pending) and is_next(task, old @lanes, (old pending).tasks)
  claim identical(self, Trace { ..old self, lanes: @lanes })
  claim identical(pending.processors, (old pending).processors)
  claim if is_sound { @has_lanes_for(pending) }

  var draft = pending.task_draft(task, stored_lane(@lanes, task), @archive)
  spans = draft.redo_task(@archive, task, pending.arrived(task))
  pending.tasks = pending.tasks.past(task, draft)
  spec redone = draft
  @lanes.put(task, draft.lane)
  proof if is_sound {
    task_is_redone(old @lanes, @lanes, old pending, pending, task, redone, @history())
  }

  spans
}

fn Trace.redo_processor(edit self, edit pending: Backlog, processor: Processor) -> Size {
  spec is_sound = (old self).has_lanes_for(old pending)
    and is_next(processor, old @processor_lanes, (old pending).processors)
  claim identical(self, Trace { ..old self, processor_lanes: @processor_lanes })
  claim if is_sound { @has_lanes_for(pending) }

  var draft = pending.processor_draft(processor, stored_lane(@processor_lanes, processor), @archive)
  spans = draft.redo_processor(@archive, processor)
  pending.processors = pending.processors.past(processor, draft)
  spec redone = draft
  @processor_lanes.put(processor, draft.lane)
  proof if is_sound {
    processor_is_redone(
      old @processor_lanes,
      @processor_lanes,
      old pending,
      pending,
      processor,
      redone,
      @history(),
    )
  }

  spans
}

// ## Reading a lane that's still in the backlog

fn Trace.redone_lane(self, pending: Backlog, task: u32) -> Lane {
  claim if @has_tasks_for(pending) { @timeline(task).matches(result.spans()) }

  var draft = pending.task_draft(task, stored_lane(@lanes, task), @archive)
  arrived = pending.arrived(task)
  while not draft.is_done() {
    invariant if @has_tasks_for(pending) { draft.is_of_task(@timeline(task), pending.was) }

    _ = draft.redo_task(@archive, task, arrived)
  }

  draft.lane
}

fn Trace.redone_processor_lane(self, pending: Backlog, processor: Processor) -> Lane {
  spec line = @holding(processor).timeline()
  claim if @has_processors_for(pending) { line.matches(result.spans()) }

  var draft = pending.processor_draft(processor, stored_lane(@processor_lanes, processor), @archive)
  while not draft.is_done() {
    invariant if @has_processors_for(pending) { draft.is_of(line) }

    _ = draft.redo_processor(@archive, processor)
  }

  draft.lane
}
