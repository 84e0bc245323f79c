// The trace: the saved records, and a lane for each task and processor that's worked out from them.
part catching_up, proofs/catching_up, proofs/trace

import server/store
import ./archive { Archive, Stretch }
import ./backlog { Backlog, Sweep }
import ./drafts { Draft }
import ./history { History }
import ./holding { Holding }
import ./holds
import ./lanes { Lane }
import ./records { max_number, Batch, Number, Processor, TaskId, Time }
import ./refusal { Refusal }
import ./repairs { nearly_matches, no_loose_end, no_run, LooseEnd, Run }
import ./spans { open_end, time_in, Span, Window }
import ./timeline { Timeline }
import ./weaving { are_arrivals, arrivals_are_right, blank_span, Placement }

pub const max_tasks = 65_536

// A record of the stretch that has the loose end, and what editing other stretches has cost since
// it moved there.
data Slack { record: Number = 0, cost: Int = 0 }

pub type Trace {
  pub readonly archive: Archive = Archive(),
  pub readonly late_batches: Int = 0,  // While this stays the same, the trace has only grown.
  lanes: store.Table<u32, Lane, store.Unsaved> = store.Table(),
  processor_lanes: store.Table<u32, Lane, store.Unsaved> = store.Table(),
  // These have one row at most. Only a table can be left unsaved, as the lanes are.
  slack_row: store.Table<u8, Slack, store.Unsaved> = store.Table(),
  backlog_row: store.Table<u8, Backlog, store.Unsaved> = store.Table(),
}

pub Trace is store.Tables

pub fn Trace.new() -> Trace { Trace {} }

pub spec fn Trace.history(self) -> History { @archive.history() }

pub spec fn Trace.timeline(self, task: u32) -> Timeline { Timeline { history: @history(), task } }

pub spec fn Trace.holding(self, processor: Processor) -> Holding {
  Holding { history: @history(), processor }
}

// Every lane has just the spans that the records call for, once it's tied or redone.
pub spec fn Trace.is_valid(self) -> Bool {
  if @backlog_row.row(0) is some(pending) {
    return @has_lanes_for(pending) and @history().has(@loose_record())
  }

  @has_valid_tasks() and are_processors_of(@processor_lanes, @history())
}

pub spec fn Trace.has_valid_tasks(self) -> Bool {
  @archive.is_valid()
    and @backlog_row.row(0) is none
    and @history().has(@loose_record())
    and are_lanes_of(@lanes, @history(), @loose_stretch())
}

spec fn Trace.loose_record(self) -> Number { @slack_row.row(0)?.record else 0 }

spec fn Trace.loose_stretch(self) -> Run { repairs.stretch_around(@history(), @loose_record()) }

// No record has been lost, and any late batch has been counted. Viewers rely on that count to know
// which columns can have changed.
pub spec fn Trace.follows(self, earlier: Trace) -> Bool {
  @history().includes(earlier.history())
    and @late_batches >= earlier.late_batches
    and (@late_batches > earlier.late_batches or @history().extends(earlier.history()))
}

pub spec fn Trace.differs_only_in_blocks(self, earlier: Trace) -> Bool {
  identical(self, Trace { ..earlier, archive: @archive })
    and @archive.differs_only_in_blocks(earlier.archive)
}

pub proof fn starts_valid() {
  claim Trace().is_valid()

  archive.starts_empty()
  no_lanes_yet(Trace().lanes, Trace().history(), Trace().loose_stretch())
  no_processors_yet(Trace().processor_lanes, Trace().history())
}

// The time of the last record. Everything after it is unknown.
pub fn Trace.end(self) -> Time {
  claim if @is_valid() { result == @history().end() }

  @archive.last_stretch().end
}

pub data Status { start: Time, end: Time, record_count: Int, missing_count: Int, late_batches: Int }

pub spec fn Status.is_of(self, history: History) -> Bool {
  @end == history.end()
    and @record_count == history.count(1, max_number + 1)
    and @record_count + @missing_count == history.highest()
}

pub fn Trace.status(self) -> Status {
  claim result.late_batches == @late_batches
  claim if @is_valid() { result.is_of(@history()) }

  Status {
    start: @archive.start,
    end: @end(),
    record_count: @archive.record_count,
    missing_count: @archive.last_stretch().last - @archive.record_count,
    late_batches: @late_batches,
  }
}

pub fn Trace.lane(self, task: u32) -> Lane {
  claim if @is_valid() or @has_valid_tasks() { @timeline(task).matches(result.spans()) }

  if @backlog_row.get(0) is some(pending) { return @redone_lane(pending, task) }
  @loose_end().tie(@loose_lane(task))
}

// Returns the task's last span before this record that began with a wake or a sleep. Only its start
// can be relied on, which saves tying a lane for each link of a chain.
pub fn Trace.wake_or_sleep_before(self, task: u32, number: Int) -> Span {
  require number > 0
  spec line = @timeline(task)
  claim result.number < number and result.is_wake_or_sleep()
  claim if @is_valid() { line.has_start_of(result) }
  claim if @is_valid() {
    every later in result.number + 1..number {
      not (line.begins_span(later) and line.event(later) is :wake(_) | :sleep)
    }
  }

  lane = if @is_caught_up() { @loose_lane(task) } else { @lane(task) }
  lane.wake_or_sleep_before(number) else panic("record 0 counts as a sleep")
}

fn Trace.loose_lane(self, task: u32) -> Lane {
  claim result.spans() == spans_in(@lanes, task)

  @lanes.get(task) else weaving.blank_lane()
}

fn Trace.slack(self) -> Slack { @slack_row.get(0) else Slack {} }

fn Trace.loose_end(self) -> LooseEnd {
  claim if @archive.is_valid() and @history().has(@loose_record()) {
    result.stretch == @loose_stretch() and result.is_in(@history())
  }

  stretch = @archive.stretch_at(@slack().record)
  LooseEnd {
    stretch: Run { first: stretch.first, last: stretch.last },
    to: if stretch.last == @archive.last_stretch().last { open_end } else { stretch.end },
  }
}

// Returns the first tasks after this one that have records.
pub fn Trace.tasks_after(self, task: u32, limit: Size) -> List<TaskId> {
  @lanes.all().after(task).limit(limit).keys().map(key => TaskId(key))
}

pub fn Trace.running_time(self, task: u32) -> Int {
  claim if @is_valid() {
    result == time_in(@timeline(task).spans(), :running, 0, @history().end())
  }

  lane = @lane(task)
  proof if @is_valid() {
    timeline.same_spans(@timeline(task), lane.spans(), @timeline(task).spans())
  }

  lane.summary(Window(0, @end(), @end())).running
}

pub fn Trace.processor_lane(self, processor: Processor) -> Lane {
  claim if @is_valid() { result.spans() == @holding(processor).timeline().spans() }

  lane = if @backlog_row.get(0) is some(pending) {
    @redone_processor_lane(pending, processor)
  } else {
    @stored_processor_lane(processor)
  }

  proof if @is_valid() {
    line = @holding(processor).timeline()
    timeline.same_spans(line, lane.spans(), line.spans())
  }

  lane
}

fn Trace.stored_processor_lane(self, processor: Processor) -> Lane {
  claim result.spans() == spans_in(@processor_lanes, processor)

  @processor_lanes.get(processor) else weaving.blank_lane()
}

fn Trace.processors(self) -> List<Processor> {
  claim every processor: Processor {
    result.has(processor) == (@processor_lanes.row(processor) is not none)
  }

  @processor_lanes.all().keys().map(key => Processor(key))
}

pub data HeldTime { processor: Processor, time: Int }

// Lists each processor that a run record names, in order.
pub fn Trace.held_times(self) -> List<HeldTime> {
  claim if @is_valid() {
    every processor: Processor {
      @holding(processor).is_never_taken() == every held in result { held.processor != processor }
    }
  }

  claim if @is_valid() {
    every held in result {
      held.time
        == time_in(@holding(held.processor).timeline().spans(), :running, 0, @history().end())
    }
  }

  @processors().map(processor => HeldTime {
    processor,
    time: @processor_lane(processor).summary(Window(0, @end(), @end())).running,
  })
}

// Adds the batches' new records, and returns how many there were. The batches may overlap, and come
// in any order. If their lanes take more than about `room` bytes to edit, some are left as a
// backlog. If this fails, discard the trace.
pub fn Trace.add_all(edit self, batches: [Batch], room: Int) -> Int {
  proved require @is_caught_up()
  spec was = old @history()
  spec is_valid = old @is_valid()
  claim if succeeds { @archive.has_grown_from(old @archive) }

  // **Buffers.** Every record is added, and nothing else. One that's repeated counts once.
  claim if is_valid and succeeds {
    @is_valid()
      and @follows(old self)
      and @history().adds_all(batches, was)
      and result == @history().count(1, max_number + 1) - was.count(1, max_number + 1)
  }

  // Only the quota can refuse batches that could be part of one trace with the other records.
  claim every whole: History {
    if is_valid and whole.is_in_time_order() and whole.merges(batches, was) {
      succeeds or @lanes.size() > max_tasks
    }
  }

  var added = 0, edits = 0
  for at, batch in batches {
    invariant @is_caught_up() and @archive.has_grown_from(old @archive)
    invariant if is_valid {
      @is_valid()
        and @follows(old self)
        and @history().adds_all(batches[..at], was)
        and added == @archive.record_count - old @archive.record_count
    }

    spec before = @history()
    prove every whole: History {
      if is_valid and whole.is_in_time_order() and whole.merges(batches, was) {
        before.agrees_with(batch)
          and before.has_time_for(batch)
          and whole.merges(batches[at..], before)
      }
    } by {
      history.part_has_room(whole, before, batch)
    }

    // Redoing the lanes takes less memory than weaving, and less time too if there are many gaps.
    to_come = (batches.size - at - 1) * (1 + @processor_lanes.size())
    is_slow = edits + to_come > @time_to_redo(batches[at..])
    edits += @edits_for(batch)
    if is_slow or edits + to_come > max(@edits_in(room), always_affordable) {
      added += @put_off(batches[at..])
      proof if is_valid {
        history.adding_the_rest(@history(), before, was, batches, at)
      }

      if is_slow { @redo_next(@edits_in(room - 2_048 * batches.size)) }
      return added
    }

    added += @add(batch)
    proof if is_valid { history.count_after_adding(@history(), batch, before) }
  }

  added
}

// Adds the batch's new records, and returns how many there were. If this fails, discard the trace.
pub fn Trace.add(edit self, batch: Batch) -> Int {
  proved require @is_caught_up()
  spec was = old @history()
  claim @is_caught_up() and @archive.has_grown_from(old @archive)

  // **Late records.** The lanes are right after any batch, wherever it lands.
  claim if old @is_valid() and succeeds { @is_valid() and @history().adds(batch, was) }
  claim if old @is_valid() and succeeds {
    result == batch.records.size - was.count(batch.first, batch.last() + 1)
  }

  claim if old @is_valid() and succeeds { @follows(old self) }

  // Only the quota can refuse a batch that fits the other records.
  claim if old @is_valid() and was.agrees_with(batch) and was.has_time_for(batch) {
    succeeds or @lanes.size() > max_tasks
  }

  spec is_valid = @is_valid()
  old_last = @archive.last_stretch()
  loose = @loose_end()
  added = @archive.add(batch)
  if added == 0 {
    proof if is_valid {
      history.count_of_run(was, batch.first, batch.last() + 1)
      same_records(@lanes, was, @history(), loose.stretch)
      same_processors(@processor_lanes, was, @history())
      prove @loose_stretch() == loose.stretch
    }

    return 0
  }

  stretch = @archive.stretch_at(batch.first)
  placement = Placement {
    first: batch.first,
    last: batch.last(),
    stretch,
    is_at_end: stretch.last >= old_last.last,
    old_trace_end: old_last.end,
    was: proof_only(was),
    now: proof_only(@history()),
  }

  if batch.first < old_last.first { @late_batches += 1 }
  proof if is_valid { placed_right(placement, batch, old_last) }
  before_gap = repairs.run_before_gap(placement, old_last)
  prove if is_valid {
    @history().has_all(before_gap.first, before_gap.last) and @loose_stretch().covers(loose.stretch)
  }

  to_edit = @choose_run_to_edit(before_gap, loose)
  others = @tasks_in(to_edit) + @tasks_in(repairs.run_beside_join(placement))
  @update_lanes(batch, placement, loose, others)
  proof if is_valid {
    all_lanes_are_right(
      old @lanes,
      @lanes,
      others,
      placement,
      before_gap,
      loose.stretch,
      @loose_stretch(),
    )
  }

  prove if is_valid { holds.is_ready(self, batch, placement) }
  @update_processors(batch, placement)
  if @lanes.size() > max_tasks { fail Refusal.full }
  added
}

// This only changes how the records are stored.
pub fn Trace.join_blocks(edit self, groups: [Number]) {
  claim @differs_only_in_blocks(old self)
  claim if old @archive.is_valid() {
    @archive.is_valid() and identical(@history(), old @history())
  }

  claim if old @is_valid() { @is_valid() }

  for group in groups { @archive.join_blocks(group) }
}

// Returns this trace with its lanes worked out from the records, as is needed after a start.
pub fn Trace.rebuilt(self) -> Trace {
  claim identical(result.archive, @archive) and result.late_batches == @late_batches
  claim result.is_caught_up() and if @archive.is_valid() { result.is_valid() }

  var fresh = Trace { archive: copy @archive, late_batches: @late_batches }
  var last: Number = 0, end: Time = 0
  while @archive.batch_after(last) is some(batch) {
    invariant if @archive.is_valid() {
      @archive.splits_after(last)
        and @history().has(last)
        and end == @history().time(last)
        and are_lanes_of(fresh.lanes, @history().through(last), no_run)
    }

    invariant if @archive.is_valid() {
      are_processors_of(fresh.processor_lanes, @history().through(last))
    }

    whole = @archive.stretch_at(batch.first)
    placement = Placement {
      first: batch.first,
      last: batch.last(),
      stretch: Stretch { ..whole, last: batch.last(), end: batch.end() },
      is_at_end: true,
      old_trace_end: end,
      was: proof_only(@history().through(last)),
      now: proof_only(@history().through(batch.last())),
    }

    proof if @archive.is_valid() { replayed_right(placement, batch, @history(), whole, last) }
    before_gap = if batch.first > last + 1 {
      Run { first: @archive.stretch_at(last).first, last }
    } else {
      no_run
    }

    others = fresh.tasks_in(before_gap)
    spec before = fresh.lanes
    prove if @archive.is_valid() { before_gap.is_before_gap(placement) }
    fresh.update_lanes(batch, placement, no_loose_end, others)
    proof if @archive.is_valid() {
      all_lanes_are_right(before, fresh.lanes, others, placement, before_gap, no_run, no_run)
    }

    fresh.update_processors(batch, placement)
    (last, end) = (batch.last(), batch.end())
  }

  proof if @archive.is_valid() {
    same_records(fresh.lanes, @history().through(last), @history(), no_run)
    same_processors(fresh.processor_lanes, @history().through(last), @history())
    any_end_may_be_loose(fresh.lanes, @history(), fresh.loose_stretch())
  }

  fresh
}

// Whether this has been given all of its lanes since the start.
pub fn Trace.is_restored(self) -> Bool { @slack_row.has(0) }

// Whether each lane so far is that of the rebuilt trace, and none has been skipped.
pub spec fn Trace.is_restoring(self, rebuilt: Trace) -> Bool {
  identical(@archive, rebuilt.archive)
    and @is_caught_up()
    and rebuilt.is_caught_up()
    and is_start_of(@lanes, rebuilt.lanes)
    and is_start_of(@processor_lanes, rebuilt.processor_lanes)
}

// Copies the next lanes of a trace with the same records. A change can't replace a whole table, and
// one that copied every lane might not fit in memory.
pub fn Trace.restore_some(edit self, rebuilt: Trace, limit: Size) {
  require limit > 0
  claim identical(@archive, old @archive) and @late_batches == old @late_batches
  claim if (old self).is_restoring(rebuilt) { @is_restoring(rebuilt) }
  claim if (old self).is_restoring(rebuilt) and rebuilt.is_valid() and not old @is_restored() {
    if @is_restored() { @is_valid() }
  }

  if copy_next(edit @lanes, rebuilt.lanes, limit) { return }
  if copy_next(edit @processor_lanes, rebuilt.processor_lanes, limit) { return }
  @slack_row.put(0, rebuilt.slack())
}

// Returns false if there were none left to copy.
fn copy_next(edit target: Lanes, source: Lanes, limit: Size) -> Bool {
  require limit > 0
  claim if is_start_of(old target, source) {
    is_start_of(target, source)
      and (result or every key: u32 { identical(target.row(key), source.row(key)) })
  }

  last = last_key(target)
  rows = source.all().after(last).limit(limit).to_list()
  prove every (key, lane) in rows { identical(source.row(key), some(lane)) }
  prove every key: u32 {
    if source.row(key) is not none and (last is none or last is some(copied) and key > copied) {
      rows.size > 0 and (key > rows[rows.size - 1].0 or any row in rows { row.0 == key })
    }
  }

  for at, row in rows {
    invariant every key: u32 {
      identical(
        target.row(key),
        if any done in rows[..at] { done.0 == key } {
          source.row(key)
        } else {
          (old target).row(key)
        },
      )
    }

    target.put(row.0, row.1)
  }

  not rows.is_empty()
}

fn last_key(lanes: Lanes) -> u32? {
  claim if result is some(last) { lanes.row(last) is not none }
  claim every key: u32 {
    if lanes.row(key) is not none { result is some(last) and key <= last }
  }

  var backward = lanes.all().reversed()
  backward.next()?.key()
}

// Either the spans before the gap have to be edited, or the loose end has to move there, and then
// those of its old stretch do. It moves once leaving it has cost as much as moving it would, so the
// moves never cost more than the edits that led to them.
fn Trace.choose_run_to_edit(edit self, before_gap: Run, loose: LooseEnd) -> Run {
  claim identical(self, Trace { ..old self, slack_row: @slack_row })
  claim if @archive.is_valid()
      and @history().has(old @loose_record())
      and @history().has_all(before_gap.first, before_gap.last)
      and (old @loose_stretch()).covers(loose.stretch) {
    @history().has(@loose_record())
      and (@loose_stretch().covers(before_gap) or result == before_gap)
      and (@loose_stretch().covers(loose.stretch) or result == loose.stretch)
  }

  if @loose_end().stretch.covers(before_gap) { return no_run }

  cost = @slack().cost + @cost_of(before_gap)
  if cost < @cost_of(loose.stretch) {
    @slack_row.put(0, Slack { ..@slack(), cost })
    before_gap
  } else {
    @slack_row.put(0, Slack { record: before_gap.first })
    loose.stretch
  }
}

// About how many steps it takes to visit the tasks that have a record in this run.
fn Trace.cost_of(self, run: Run) -> Int { min(run.size(), @lanes.size()) }

// Returns every task that has a record in this run, and perhaps others.
fn Trace.tasks_in(self, run: Run) -> List<u32> {
  claim has_tasks_in(result, run, @lanes, @history())

  if run.size() == 0 { return [] }
  if @cost_of(run) == @lanes.size() { return @lanes.all().keys() }
  @archive.tasks_between(run.first, run.last).map(task => u32(task))
}

// Weaves the batch into the lanes of its own tasks, and of these others. `loose` is the loose end
// as it was before the batch.
fn Trace.update_lanes(
  edit self,
  batch: Batch,
  placement: Placement,
  loose: LooseEnd,
  others: [u32],
) {
  proved require placement.first == batch.first and placement.last == batch.last()
  spec is_sound = are_lanes_of(old @lanes, placement.was, loose.stretch)
    and loose.is_in(placement.was)
    and placement.is_right()
    and placement.now.adds(batch, placement.was)
  claim identical(self, Trace { ..old self, lanes: @lanes })
  claim if is_sound { are_updated(old @lanes, @lanes, others, placement) }

  arrived = weaving.spans_by_task(batch, placement)
  tasks = Set.of(arrived.keys() + others).keys()
  for at, task in tasks {
    invariant every other: u32 {
      if tasks[..at].has(other) {
        @lanes.row(other) is some(woven)
          and if is_sound { placement.after(other).matches(woven.spans()) }
      } else {
        identical(@lanes.row(other), (old @lanes).row(other))
      }
    }

    prove not tasks[..at].has(task)
    proof if is_sound {
      arrivals_are_right(arrived, task, batch, placement)
      weaving.is_right_for_any_task(placement, task)
    }

    prove if is_sound {
      nearly_matches(placement.before(task), spans_in(@lanes, task), loose.stretch)
    } by {
      prove spans_in(@lanes, task) == spans_in(old @lanes, task)
    }

    lane = loose.tie(@loose_lane(task))
    prove if is_sound { placement.before(task).matches(lane.spans()) }
    @lanes.put(task, weaving.weave(lane, task, placement, arrived.get(task) else []) else lane)
  }

  prove every task: u32 {
    if is_sound and not arrived.has(task) {
      Run { first: placement.first, last: placement.last }.misses(placement.after(task))
    }
  } by {
    arrivals_are_right(arrived, task, batch, placement)
  }
}

// Any task's record may end a hold, and there are few processors, so this visits them all.
fn Trace.update_processors(edit self, batch: Batch, placement: Placement) {
  proved require placement.first == batch.first and placement.last == batch.last()
  spec is_sound = holds.is_ready(old self, batch, placement)
    and are_processors_of(old @processor_lanes, placement.was)
  claim identical(self, Trace { ..old self, processor_lanes: @processor_lanes })
  claim if is_sound { are_processors_of(@processor_lanes, placement.now) }

  processors = Set.of(@processors() + holds.processors_taken(batch)).keys()
  for at, processor in processors {
    invariant identical(self, Trace { ..old self, processor_lanes: @processor_lanes })
    invariant every other: Processor {
      if processors[..at].has(other) {
        @processor_lanes.row(other) is some(woven)
          and if is_sound {
            Holding { history: placement.now, processor: other }.timeline().matches(woven.spans())
          }
      } else {
        identical(@processor_lanes.row(other), (old @processor_lanes).row(other))
      }
    }

    prove not processors[..at].has(processor)
    lane = @stored_processor_lane(processor)
    prove if is_sound {
      Holding { history: placement.was, processor }.timeline().matches(lane.spans())
    }

    prove if is_sound { holds.is_ready(self, batch, placement) }
    @processor_lanes.put(processor, holds.weave(self, lane, processor, batch, placement) else lane)
  }

  prove every processor: Processor {
    if is_sound {
      is_processor_of(@processor_lanes, Holding { history: placement.now, processor })
    }
  } by {
    now = Holding { history: placement.now, processor }
    if is_sound and not processors.has(processor) {
      prove Holding { history: placement.was, processor }.is_never_taken()
      prove now.is_never_taken()
      never_taken(now)
    } else if is_sound {
      prove not now.is_never_taken()
    }
  }
}
