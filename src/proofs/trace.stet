// Why the table of lanes keeps up with the archive.
part of trace

type Lanes = store.Table<u32, Lane, store.Unsaved>

spec fn spans_in(lanes: Lanes, task: u32) -> [Span] {
  if (lanes.row(task) else lanes.row(unseen_task)) is some(lane) {
    lane.spans()
  } else {
    [blank_span]
  }
}

// Each task's spans are right, and each task with a record has a lane of its own.
spec fn are_lanes_of(lanes: Lanes, history: History) -> Bool {
  every task: u32 { is_lane_of(lanes, Timeline { history, task }) }
}

spec fn is_lane_of(lanes: Lanes, line: Timeline) -> Bool {
  line.matches(spans_in(lanes, line.task)) and (lanes.row(line.task) is not none or line.is_blank())
}

proof fn no_lanes_yet(lanes: Lanes, history: History) {
  require history.has_none(1, max_number) and every task: u32 { lanes.row(task) is none }
  claim are_lanes_of(lanes, history)
}

proof fn same_records(lanes: Lanes, was: History, now: History) {
  require are_lanes_of(lanes, was)
    and every number: Int { now.record(number) == was.record(number) }
  claim are_lanes_of(lanes, now)

  prove every task: u32 { is_lane_of(lanes, Timeline { history: now, task }) } by {
    timeline.quiet_task(
      Timeline { history: was, task },
      Timeline { history: now, task },
      spans_in(lanes, task),
    )
  }
}

proof fn placed_right(placement: Placement, batch: Batch, old_last: Stretch) {
  spec was = placement.was
  spec now = placement.now
  spec stretch = placement.stretch

  require placement.first == batch.first and placement.last == batch.last()
  require now.adds(batch, was) and was.is_in_time_order()
  require old_last.is_in(was)
    and old_last.last == was.highest()
    and placement.old_trace_end == old_last.end
  require stretch.is_in(now)
    and stretch.first <= batch.first
    and placement.is_at_end == (stretch.last >= old_last.last)

  claim placement.is_right()
  claim if batch.first >= old_last.first { now.extends(was) }
  claim if batch.first >= old_last.first and stretch.first <= old_last.last { now.continues(was) }
}

proof fn replayed_right(
  placement: Placement,
  batch: Batch,
  all: History,
  whole: Stretch,
  last: Number,
) {
  spec was = placement.was
  spec now = placement.now

  require identical(was, all.through(last)) and identical(now, all.through(batch.last()))
  require placement.first == batch.first and placement.last == batch.last() and placement.is_at_end
  require all.is_in_time_order() and all.has(last) and placement.old_trace_end == all.time(last)
  require batch.first > last and all.has_none(last + 1, batch.first - 1)
  require every held in batch.first..batch.last() + 1 { all.record(held) == batch.record(held) }
  require whole.is_in(all)
    and whole.first <= batch.first
    and all.has_none(whole.last + 1, batch.first)
  require placement.stretch == Stretch { ..whole, last: batch.last(), end: batch.end() }

  claim placement.is_right() and now.adds(batch, was)
  claim if batch.first == last + 1 { now.continues(was) }
}

proof fn all_lanes_are_right(
  before: Lanes,
  prepared: Lanes,
  after: Lanes,
  tasks: [u32],
  arrived: Map<u32, List<Span>>,
  batch: Batch,
  placement: Placement,
  moves_gap: Bool,
) {
  require are_lanes_of(before, placement.was) and placement.now.adds(batch, placement.was)
  require are_arrivals(arrived, batch, placement)
    and (moves_gap or placement.now.continues(placement.was))
  require prepared.row(unseen_task) is not none
  require every task: u32 {
    spans_in(prepared, task) == spans_in(before, task)
      and (prepared.row(task) is not none or (before.row(task) is none and not arrived.has(task)))
  }

  require every task: u32 {
    tasks.has(task) == if moves_gap { prepared.row(task) is not none } else { arrived.has(task) }
  }

  require every task: u32 {
    if tasks.has(task) {
      after.row(task) is some(woven) and placement.after(task).matches(woven.spans())
    } else {
      identical(after.row(task), prepared.row(task))
    }
  }

  claim are_lanes_of(after, placement.now)

  prove every task: u32 {
    if prepared.row(task) is not none { is_lane_of(after, placement.after(task)) }
  } by {
    if not tasks.has(task) {
      timeline.quiet_task(placement.before(task), placement.after(task), spans_in(before, task))
    }
  }

  prove every task: u32 { is_lane_of(after, placement.after(task)) } by {
    if prepared.row(task) is none {
      timeline.blank_tasks(
        placement.after(unseen_task),
        placement.after(task),
        spans_in(after, unseen_task),
      )
    }
  }
}
