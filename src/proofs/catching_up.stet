// Why the trace is valid with a backlog, and at each step of working through it.
part of trace

// Whether each lane is as far along as the backlog says.
spec fn Trace.has_lanes_for(self, pending: Backlog) -> Bool {
  @has_tasks_for(pending) and @has_processors_for(pending)
}

spec fn are_pending_tasks(lanes: Lanes, pending: Backlog, history: History) -> Bool {
  every task: u32 {
    pending.has_task(task, spans_in(lanes, task), history)
      and (lanes.row(task) is not none or Timeline { history, task }.is_blank())
  }
}

spec fn are_pending_processors(lanes: Lanes, pending: Backlog, history: History) -> Bool {
  every processor: Processor {
    pending.has_processor(processor, spans_in(lanes, processor), history)
      and (lanes.row(processor) is none) == Holding { history, processor }.is_never_taken()
  }
}

// ## Putting off

// Whether the spans are those of the earlier trace, with a lane for each new task and processor.
spec fn Trace.has_blanks_for(self, batches: [Batch], earlier: Trace) -> Bool {
  (every task: u32 {
    spans_in(@lanes, task) == spans_in(earlier.lanes, task)
      and (@lanes.row(task) is not none)
        == (earlier.lanes.row(task) is not none or any batch in batches { names_task(batch, task) })
  })
    and every processor: Processor {
      spans_in(@processor_lanes, processor) == spans_in(earlier.processor_lanes, processor)
        and (@processor_lanes.row(processor) is not none)
          == (earlier.processor_lanes.row(processor) is not none
            or any batch in batches { takes(batch, processor) })
    }
}

spec fn names_task(batch: Batch, task: u32) -> Bool {
  any record in batch.records { record.task == task }
}

spec fn takes(batch: Batch, processor: Processor) -> Bool {
  any record in batch.records { record.event is :run and record.processor == processor }
}

proof fn blanks_are_right(before: Trace, after: Trace, batches: [Batch]) {
  require before.is_valid() and before.is_caught_up() and after.has_blanks_for(batches, before)
  require after.history().adds_all(batches, before.history())
  claim every task: u32 {
    after.lanes.row(task) is not none or after.timeline(task).is_blank()
  }

  claim every processor: Processor {
    (after.processor_lanes.row(processor) is none) == after.holding(processor).is_never_taken()
  }

  (was, now) = (before.history(), after.history())
  prove every batch in batches {
    every at, record in batch.records { now.record(batch.first + at) == record }
  }

  prove every number: Int {
    if now.record(number) is some(record) and not was.has(number) {
      any batch in batches { batch.records.has(record) }
    }
  }
}

proof fn nothing_is_new(before: Trace, after: Trace, batches: [Batch]) {
  spec was = before.history()
  spec now = after.history()

  require before.is_valid() and before.is_caught_up() and after.has_blanks_for(batches, before)
  require identical(after.slack_row, before.slack_row) and after.is_caught_up()
  require after.archive.is_valid() and now.adds_all(batches, was)
  require every number: Int { now.record(number) == was.record(number) }

  claim after.is_valid()

  blanks_are_right(before, after, batches)
  same_records(before.lanes, was, now, before.loose_stretch())
  same_processors(before.processor_lanes, was, now)
  prove after.loose_stretch() == before.loose_stretch()
}

proof fn backlog_is_right(before: Trace, after: Trace, pending: Backlog, batches: [Batch]) {
  require before.is_valid() and before.is_caught_up() and after.has_blanks_for(batches, before)
  require after.archive.is_valid() and after.history().adds_all(batches, before.history())
  require pending.is_for(after.history()) and identical(pending.was, before.history())
  require pending.tasks.is_new(pending.tasks.loose) and pending.processors.is_new(no_loose_end)
  require pending.tasks.loose.stretch == before.loose_stretch()
  claim after.has_lanes_for(pending)

  blanks_are_right(before, after, batches)
}

// ## Catching up

// Whether this is the first key with a lane that isn't done, if there is one.
spec fn is_next(next: u32?, lanes: Lanes, sweep: Sweep) -> Bool {
  (if next is some(found) { found >= sweep.next and lanes.row(found) is not none })
    and every key: u32 {
      if key >= sweep.next and lanes.row(key) is not none { next is some(first) and first <= key }
    }
}

proof fn blank_task(line: Timeline) {
  require line.is_blank()
  claim line.matches([blank_span])
}

proof fn task_is_redone(
  before: Lanes,
  after: Lanes,
  was: Backlog,
  now: Backlog,
  task: u32,
  draft: Draft,
  history: History,
) {
  require are_pending_tasks(before, was, history) and is_next(task, before, was.tasks)
  require draft.is_of_task(Timeline { history, task }, was.was)
  require identical(now.was, was.was) and now.tasks == was.tasks.past(task, draft)
  require after.differs_only_at(before, task) and identical(after.row(task), some(draft.lane))
  claim are_pending_tasks(after, now, history)

  // The tasks that the sweep has skipped have no lanes, and so no records.
  prove every other: u32 { now.has_task(other, spans_in(after, other), history) } by {
    if was.tasks.next <= other < task { blank_task(Timeline { history, task: other }) }
  }
}

proof fn processor_is_redone(
  before: Lanes,
  after: Lanes,
  was: Backlog,
  now: Backlog,
  processor: Processor,
  draft: Draft,
  history: History,
) {
  require are_pending_processors(before, was, history)
    and is_next(processor, before, was.processors)
  require draft.is_of(Holding { history, processor }.timeline())
  require identical(now.was, was.was) and now.processors == was.processors.past(processor, draft)
  require after.differs_only_at(before, processor)
    and identical(after.row(processor), some(draft.lane))
  claim are_pending_processors(after, now, history)

  prove every other: Processor { now.has_processor(other, spans_in(after, other), history) } by {
    if was.processors.next <= other < processor {
      never_taken(Holding { history, processor: other })
    }
  }
}

proof fn all_done(done: Trace, pending: Backlog) {
  require done.has_lanes_for(pending)
  require is_next(none, done.lanes, pending.tasks)
    and is_next(none, done.processor_lanes, pending.processors)
  claim are_lanes_of(done.lanes, done.history(), done.loose_stretch())
  claim are_processors_of(done.processor_lanes, done.history())

  prove every task: u32 { done.timeline(task).matches(spans_in(done.lanes, task)) } by {
    if task >= pending.tasks.next { blank_task(done.timeline(task)) }
  }

  prove every processor: Processor {
    is_processor_of(done.processor_lanes, done.holding(processor))
  } by {
    if processor >= pending.processors.next { never_taken(done.holding(processor)) }
  }
}
