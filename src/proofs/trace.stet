// Why the table of lanes keeps up with the archive.
part of trace

spec fn spans_in(lanes: Lanes, task: u32) -> [Span] {
  if lanes.row(task) is some(lane) { lane.spans() } else { [blank_span] }
}

// Each task's spans are right once they're tied, and each task with a record has a lane of its own.
spec fn are_lanes_of(lanes: Lanes, history: History, loose: Run) -> Bool {
  every task: u32 { is_lane_of(lanes, Timeline { history, task }, loose) }
}

spec fn is_lane_of(lanes: Lanes, line: Timeline, loose: Run) -> Bool {
  nearly_matches(line, spans_in(lanes, line.task), loose)
    and (lanes.row(line.task) is not none or line.is_blank())
}

// Whether `part` has the rows of `whole` up to some key, and no others.
spec fn is_start_of(part: Lanes, whole: Lanes) -> Bool {
  every last: u32 {
    if part.row(last) is not none {
      every key: u32 {
        if key <= last { identical(part.row(key), whole.row(key)) }
      }
    }
  }
}

proof fn no_lanes_yet(lanes: Lanes, history: History, loose: Run) {
  require history.has_none(1, max_number) and every task: u32 { lanes.row(task) is none }
  claim are_lanes_of(lanes, history, loose)
}

proof fn same_records(lanes: Lanes, was: History, now: History, loose: Run) {
  require are_lanes_of(lanes, was, loose)
    and every number: Int { now.record(number) == was.record(number) }
  claim are_lanes_of(lanes, now, loose)

  prove every task: u32 { is_lane_of(lanes, Timeline { history: now, task }, loose) } by {
    repairs.same_records(
      Timeline { history: was, task },
      Timeline { history: now, task },
      spans_in(lanes, task),
      loose,
    )
  }
}

proof fn any_end_may_be_loose(lanes: Lanes, history: History, loose: Run) {
  require are_lanes_of(lanes, history, no_run)
  claim are_lanes_of(lanes, history, loose)
}

proof fn placed_right(placement: Placement, batch: Batch, old_last: Stretch) {
  spec was = placement.was
  spec now = placement.now
  spec stretch = placement.stretch

  require placement.first == batch.first and placement.last == batch.last()
  require now.adds(batch, was) and was.is_in_time_order()
  require old_last.is_in(was)
    and old_last.last == was.highest()
    and placement.old_trace_end == old_last.end
  require stretch.is_in(now)
    and stretch.first <= batch.first
    and placement.is_at_end == (stretch.last >= old_last.last)

  claim placement.is_right()
  claim if batch.first >= old_last.first { now.extends(was) }
  claim if batch.first >= old_last.first and stretch.first <= old_last.last { now.continues(was) }
}

proof fn replayed_right(
  placement: Placement,
  batch: Batch,
  all: History,
  whole: Stretch,
  last: Number,
) {
  spec was = placement.was
  spec now = placement.now

  require identical(was, all.through(last)) and identical(now, all.through(batch.last()))
  require placement.first == batch.first and placement.last == batch.last() and placement.is_at_end
  require all.is_in_time_order() and all.has(last) and placement.old_trace_end == all.time(last)
  require batch.first > last and all.has_none(last + 1, batch.first - 1)
  require every held in batch.first..batch.last() + 1 { all.record(held) == batch.record(held) }
  require whole.is_in(all)
    and whole.first <= batch.first
    and all.has_none(whole.last + 1, batch.first)
  require placement.stretch == Stretch { ..whole, last: batch.last(), end: batch.end() }

  claim placement.is_right() and now.adds(batch, was)
  claim if batch.first == last + 1 { now.continues(was) }
}

// Whether each lane is either right, or untouched and that of a task that had no call to be
// visited.
spec fn are_updated(before: Lanes, after: Lanes, others: [u32], placement: Placement) -> Bool {
  every task: u32 {
    (after.row(task) is some(woven) and placement.after(task).matches(woven.spans()))
      or (identical(after.row(task), before.row(task))
        and not others.has(task)
        and Run { first: placement.first, last: placement.last }.misses(placement.after(task)))
  }
}

// Whether these include each task that has a lane, and a record in the run.
spec fn has_tasks_in(tasks: [u32], run: Run, lanes: Lanes, history: History) -> Bool {
  every task: u32 {
    lanes.row(task) is none or tasks.has(task) or run.misses(Timeline { history, task })
  }
}

proof fn all_lanes_are_right(
  before: Lanes,
  after: Lanes,
  others: [u32],
  placement: Placement,
  before_gap: Run,
  was_loose: Run,
  loose: Run,
) {
  require placement.is_right() and are_lanes_of(before, placement.was, was_loose)
  require are_updated(before, after, others, placement)
  require every task: u32 {
    if before.row(task) is not none
        and not others.has(task)
        and Run { first: placement.first, last: placement.last }.misses(placement.after(task)) {
      repairs.is_spared(placement, task, before_gap, was_loose, loose)
    }
  }

  claim are_lanes_of(after, placement.now, loose)

  prove every task: u32 { is_lane_of(after, placement.after(task), loose) } by {
    if after.row(task) is not none and not placement.after(task).matches(spans_in(after, task)) {
      repairs.spared_lane_stays(
        placement,
        task,
        before_gap,
        was_loose,
        loose,
        spans_in(after, task),
      )
    }
  }
}

// ## Processors

// Each processor's spans are right, and it has a lane just if a run record names it.
spec fn are_processors_of(lanes: Lanes, history: History) -> Bool {
  every processor: Processor { is_processor_of(lanes, Holding { history, processor }) }
}

spec fn is_processor_of(lanes: Lanes, held: Holding) -> Bool {
  held.timeline().matches(spans_in(lanes, held.processor))
    and (lanes.row(held.processor) is none) == held.is_never_taken()
}

proof fn never_taken(held: Holding) {
  require held.is_never_taken()
  claim held.timeline().matches([blank_span])

  // Nobody ever holds it, so nobody releases it either.
  prove every number: Int { held.holder_after(number) is none } by {
    holding.never_held(held, number)
  }
}

proof fn no_processors_yet(lanes: Lanes, history: History) {
  require history.has_none(1, max_number) and every key: u32 { lanes.row(key) is none }
  claim are_processors_of(lanes, history)
}

proof fn same_processors(lanes: Lanes, was: History, now: History) {
  require are_processors_of(lanes, was)
    and every number: Int { now.record(number) == was.record(number) }
  claim are_processors_of(lanes, now)

  prove every processor: Processor {
    is_processor_of(lanes, Holding { history: now, processor })
  } by {
    (before, after) = (Holding { history: was, processor }, Holding { history: now, processor })
    holding.same_through(before, after, max_number)
    timeline.quiet_task(before.timeline(), after.timeline(), spans_in(lanes, processor))
  }
}
