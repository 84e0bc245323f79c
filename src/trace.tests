import random
import ./model { Instant, Model }
import ./records { Event, Record }
import ./spans { Summary }
import ./chains

fn Trace.instants(self, task: u32, end: Size) -> List<Instant> {
  lane = @lane(task)
  List.filled_by(end, time => {
    summary = lane.summary(Window(time, time + 1, @end()))
    match (summary.running, summary.waiting, summary.asleep) {
      (0, 0, 0) => Instant.unknown
      (1, 0, 0) => :running
      (0, 1, 0) => :waiting(summary.longest_wait)
      (0, 0, 1) => :asleep
      else => panic("a task is in two states at once")
    }
  })
}

// Shows each nanosecond as running (#), waiting (w), asleep (.) or unknown (?).
fn Trace.picture(self, task: u32, end: Size) -> Text {
  @instants(task, end)
    .map(instant => match instant {
      :running => "#"
      :waiting(_) => "w"
      :asleep => "."
      :unknown => "?"
    })
    .join("")
}

// Adds new records, each of which is given as a time, a task and an event.
pub fn send(edit target: Trace, first: Int, sent: [(Int, u32, Event)]) {
  batch = sent.map(((time, task, event)) => Record { time, task, event })
  expect target.add(Batch { first, records: batch }) == sent.size
}

test "after missing records, a task is unknown until its next record or until they arrive" {
  var trace = Trace()
  send(edit trace, 1, [(1, 1, :wake(none)), (2, 1, :run), (4, 2, :wake(1))])
  expect trace.picture(1, 12) == "?w##????????"

  send(edit trace, 5, [(7, 2, :run), (9, 1, :wake(2)), (11, 2, :sleep)])
  expect trace.picture(1, 12) == "?w##?????ww?"
  expect trace.picture(2, 12) == "???????####?"
  expect trace.picture(3, 12) == "????????????"

  send(edit trace, 4, [(5, 1, :sleep)])
  expect trace.picture(1, 12) == "?w###....ww?"
  expect trace.picture(2, 12) == "????www####?"
  expect trace.picture(3, 12) == "????????????"
}

test "waking a task that's awake neither ends its run nor splits its wait" {
  var trace = Trace()
  send(edit trace, 1, [(0, 1, :wake(none)), (1, 1, :wake(2)), (2, 1, :run), (3, 1, :wake(2))])
  send(edit trace, 5, [(4, 1, :sleep)])
  expect trace.instants(1, 4) == [:waiting(2), :waiting(2), :running, :running]
}

test "the lanes agree with the model after each batch, and after a restart" (seed: u64) {
  compare_lanes_with_model(seed, scale: 1)
}

// A lane of over 1,024 spans has at least three levels, and these get about 1,200.
test "lanes of many nodes agree with the model as late records repair them" {
  set_time_limit(120s)
  compare_lanes_with_model(u64(each(0..3)), scale: 120)
}

fn compare_lanes_with_model(seed: u64, scale: Size) {
  var rng = random.new(seed)
  all = model.random_records(edit rng, 40 * scale)
  end = 80 * scale
  var trace = Trace(), expected = Model(all.size)
  for batch in model.random_batches(edit rng, all, scale) {
    _ = trace.add(batch)
    expected.add(batch)
    restarted = trace.rebuilt()
    for task in 1..=model.task_count + 1 {
      instants = expected.instants(task, end)
      expect trace.instants(u32(task), end) == instants
      expect restarted.instants(u32(task), end) == instants
    }

    if rng.below(8) == 0 { trace = restarted }
  }
}

// With few records for each task, most batches leave most lanes unvisited, and the loose end moves.
test "the lanes of quiet tasks agree with the model after each batch" (seed: u64) {
  set_time_limit(120s)
  var rng = random.new(seed)
  task_count = 2 + rng.below(14)
  all = model.random_records(edit rng, 40)
    .map(record => { Record { ..record, task: u32(1 + rng.below(task_count)) } })

  var trace = Trace(), expected = Model(all.size), first = 0
  for _ in 0..40 {
    first = if rng.below(3) == 0 { rng.below(all.size) } else { (first + rng.below(4)) % all.size }
    batch = Batch { first: first + 1, records: all[first..].first_items(1 + rng.below(3)) }
    _ = trace.add(batch)
    expected.add(batch)
    if rng.below(20) == 0 { trace = trace.rebuilt() }
    for task in 1..=task_count + 1 {
      expect trace.instants(u32(task), 80) == expected.instants(task, 80)
    }
  }
}

test "a trace has room for 65,536 tasks" {
  var trace = Trace()
  for first in 1..=65_536 by 16_384 {
    send(edit trace, first, List.filled_by(16_384, i => (0, u32(first + i), Event.run)))
  }

  send(edit trace, 65_537, [(1, 65_536, :sleep)])
  extra = Batch { first: 65_538, records: [Record { time: 1, task: 65_537, event: :run }] }
  expect trace.add(extra) fails :full
}

test "a trace takes over the rebuilt lanes a few at a time, and then has them all" (seed: u64) {
  var rng = random.new(seed), whole = Trace()
  _ = whole.add(Batch { first: 1, records: model.random_records_on(edit rng, 40) })
  rebuilt = whole.rebuilt()
  var opened = Trace { archive: copy whole.archive }
  while not opened.is_restored() { opened.restore_some(rebuilt, 1 + rng.below(3)) }

  expect opened.held_times() == whole.held_times()
  for task in 1..=model.task_count {
    expect opened.instants(u32(task), 80) == whole.instants(u32(task), 80)
  }
}

// ## Backlogs

// All that a viewer can learn of the first few tasks and processors.
fn Trace.expect_same_as(self, woven: Trace) {
  expect @status() == Status { ..woven.status(), late_batches: @late_batches }
  expect @tasks_after(0, 100) == woven.tasks_after(0, 100) and @held_times() == woven.held_times()
  for task in 1..=model.task_count + 1 {
    expect @lane(u32(task)).spans_between(0, max_number)
      == woven.lane(u32(task)).spans_between(0, max_number)
    expect chains.find_stall(self, u32(task), 0, @end())
      == chains.find_stall(woven, u32(task), 0, @end())
  }

  for processor in 0..=model.processor_count {
    expect @processor_lane(u8(processor)).spans_between(0, max_number)
      == woven.processor_lane(u8(processor)).spans_between(0, max_number)
  }
}

fn compare_backlogs_with_weaving(seed: u64, scale: Size) {
  var rng = random.new(seed), trace = Trace(), woven = Trace()
  all = model.random_records_on(edit rng, 40 * scale)
  for batches in model.random_batches(edit rng, all, scale).chunks(1 + rng.below(3)) {
    added = batches.sum(batch => woven.add(batch))
    (late_batches, highest) = (trace.late_batches, trace.archive.last_stretch().last)
    is_woven = rng.below(3) == 0
    expect added
      == if is_woven { batches.sum(batch => trace.add(batch)) } else { trace.put_off(batches) }
    expect trace.late_batches > late_batches or added == trace.archive.count_after(highest)

    trace.expect_same_as(woven)
    while not trace.is_caught_up() {
      trace.redo_next(1 + rng.below(3))
      trace.expect_same_as(woven)
    }
  }
}

fn Archive.count_after(self, number: Number) -> Int {
  @records_between(number, @last_stretch().last)[1..].count(record => record is not none)
}

test "a trace reads the same with a backlog, partway through it and afterward" (seed: u64) {
  set_time_limit(120s)
  compare_backlogs_with_weaving(seed, scale: 1)
}

test "a trace reads the same throughout a backlog whose lanes are redone in several pieces" {
  set_time_limit(120s)
  compare_backlogs_with_weaving(u64(each(0..3)), scale: 300)
}

test "a large request leaves a backlog only when memory is short, and the quota holds for it" {
  budget = each(0, 1 << 40)
  var trace = Trace()
  for first in 1..=65_536 by 16_384 {
    batch = List.filled_by(16_384, i => Record { time: 0, task: u32(first + i), event: :run })
    expect trace.add_all([Batch { first, records: batch }], budget) == 16_384
    expect trace.is_caught_up() == (budget > 0)
    while not trace.is_caught_up() { trace.catch_up(budget) }
  }

  extra = List.filled_by(2_000, i => Record { time: 1, task: u32(65_537 - i), event: :run })
  expect trace.add_all([Batch { first: 65_537, records: extra }], budget) fails :full
}
