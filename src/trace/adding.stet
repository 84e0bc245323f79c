// Adds a request's records, and weaves them into the lanes that they bear on.
part of trace

// Adds the batches' new records, and returns how many there were. The batches may overlap, and come
// in any order. If their lanes take more than about `budget` bytes to edit, some are left as a
// backlog. If this fails, discard the trace.
pub fn Trace.add_all(edit self, batches: [Batch], budget: Int) -> Int {
  proved require @is_caught_up()
  spec was = old @history()
  spec is_valid = old @is_valid()
  claim if succeeds { @archive.has_grown_from(old @archive) }

  // **Buffers.** Every record is added, and nothing else. One that's repeated counts once.
  claim if is_valid and succeeds {
    @is_valid()
      and @follows(old self)
      and @history().adds_all(batches, was)
      and result == @history().count(1, max_number + 1) - was.count(1, max_number + 1)
  }

  // Only the quota can refuse batches that could be part of one trace with the other records.
  claim every whole: History {
    if is_valid and whole.is_in_time_order() and whole.merges(batches, was) {
      succeeds or @lanes.size() > max_tasks
    }
  }

  var added = 0, planner = Planner { budget }
  for at, batch in batches {
    invariant @is_caught_up() and @archive.has_grown_from(old @archive)
    invariant if is_valid {
      @is_valid()
        and @follows(old self)
        and @history().adds_all(batches[..at], was)
        and added == @archive.record_count - old @archive.record_count
    }

    spec before = @history()
    prove every whole: History {
      if is_valid and whole.is_in_time_order() and whole.merges(batches, was) {
        before.agrees_with(batch)
          and before.has_time_for(batch)
          and whole.merges(batches[at..], before)
      }
    } by {
      history.part_has_room(whole, before, batch)
    }

    plan = planner.next_plan(self, batches[at..])
    if plan is not :weave {
      added += @put_off(batches[at..])
      proof if is_valid {
        history.adding_the_rest(@history(), before, was, batches, at)
      }

      if plan is :redo_now { @redo_next(planner.edits_to_redo(self, batches)) }
      return added
    }

    added += @add(batch)
    proof if is_valid { history.count_after_adding(@history(), batch, before) }
  }

  added
}

// Adds the batch's new records, and returns how many there were. If this fails, discard the trace.
pub fn Trace.add(edit self, batch: Batch) -> Int {
  proved require @is_caught_up()
  spec was = old @history()
  claim @is_caught_up() and @archive.has_grown_from(old @archive)

  // **Late records.** The lanes are right after any batch, wherever it lands.
  claim if old @is_valid() and succeeds { @is_valid() and @history().adds(batch, was) }
  claim if old @is_valid() and succeeds {
    result == batch.records.size - was.count(batch.first, batch.last() + 1)
  }

  claim if old @is_valid() and succeeds { @follows(old self) }

  // Only the quota can refuse a batch that fits the other records.
  claim if old @is_valid() and was.agrees_with(batch) and was.has_time_for(batch) {
    succeeds or @lanes.size() > max_tasks
  }

  spec is_valid = @is_valid()
  old_last = @archive.last_stretch()
  loose = @loose_end()
  added = @archive.add(batch)
  if added == 0 {
    proof if is_valid {
      history.count_of_run(was, batch.first, batch.last() + 1)
      same_records(@lanes, was, @history(), loose.stretch)
      same_processors(@processor_lanes, was, @history())
      prove @loose_stretch() == loose.stretch
    }

    return 0
  }

  stretch = @archive.stretch_at(batch.first)
  placement = Placement {
    first: batch.first,
    last: batch.last(),
    stretch,
    is_at_end: stretch.last >= old_last.last,
    old_trace_end: old_last.end,
    was: proof_only(was),
    now: proof_only(@history()),
  }

  if batch.first < old_last.first { @late_batches += 1 }
  proof if is_valid { placed_right(placement, batch, old_last) }
  before_gap = repairs.run_before_gap(batch, stretch, old_last)
  prove if is_valid {
    @history().has_all(before_gap.first, before_gap.last) and @loose_stretch().covers(loose.stretch)
  }

  to_edit = @choose_run_to_edit(before_gap, loose)
  others = @tasks_in(to_edit) + @tasks_in(repairs.run_beside_join(batch, stretch))
  @update_lanes(batch, placement, loose, others)
  proof if is_valid {
    all_lanes_are_right(
      old @lanes,
      @lanes,
      others,
      placement,
      before_gap,
      loose.stretch,
      @loose_stretch(),
    )
  }

  prove if is_valid { holds.is_ready(self, batch, placement) }
  @update_processors(batch, placement)
  if @lanes.size() > max_tasks { fail Refusal.full }
  added
}

// Chooses a repair, keeps its slack, and returns the run whose tasks have to be edited.
fn Trace.choose_run_to_edit(edit self, before_gap: Run, loose: LooseEnd) -> Run {
  claim identical(self, Trace { ..old self, slack_row: @slack_row })
  claim if @archive.is_valid()
      and @history().has(old @loose_record())
      and @history().has_all(before_gap.first, before_gap.last)
      and (old @loose_stretch()).covers(loose.stretch) {
    @history().has(@loose_record())
      and (@loose_stretch().covers(before_gap) or result == before_gap)
      and (@loose_stretch().covers(loose.stretch) or result == loose.stretch)
  }

  repair = @repair_for(before_gap, loose.stretch) else return no_run
  @slack_row.put(0, repair.slack)
  repair.to_edit
}

// Returns every task that has a record in this run, and perhaps others.
fn Trace.tasks_in(self, run: Run) -> List<u32> {
  claim has_tasks_in(result, run, @lanes, @history())

  if run.size() == 0 { return [] }
  if @cost_of(run) == @lanes.size() { return @lanes.all().keys() }
  @archive.tasks_between(run.first, run.last).map(task => u32(task))
}

// Weaves the batch into the lanes of its own tasks, and of these others. `loose` is the loose end
// as it was before the batch.
fn Trace.update_lanes(
  edit self,
  batch: Batch,
  placement: Placement,
  loose: LooseEnd,
  others: [u32],
) {
  proved require placement.first == batch.first and placement.last == batch.last()
  spec is_sound = are_lanes_of(old @lanes, placement.was, loose.stretch)
    and loose.is_in(placement.was)
    and placement.is_right()
    and placement.now.adds(batch, placement.was)
  claim identical(self, Trace { ..old self, lanes: @lanes })
  claim if is_sound { are_updated(old @lanes, @lanes, others, placement) }

  arrived = weaving.spans_by_task(batch, placement)
  tasks = Set.of(arrived.keys() + others).keys()
  for at, task in tasks {
    invariant every other: u32 {
      if tasks[..at].has(other) {
        @lanes.row(other) is some(woven)
          and if is_sound { placement.after(other).matches(woven.spans()) }
      } else {
        identical(@lanes.row(other), (old @lanes).row(other))
      }
    }

    prove not tasks[..at].has(task)
    proof if is_sound {
      arrivals_are_right(arrived, task, batch, placement)
      weaving.is_right_for_any_task(placement, task)
    }

    prove if is_sound {
      nearly_matches(placement.before(task), spans_in(@lanes, task), loose.stretch)
    } by {
      prove spans_in(@lanes, task) == spans_in(old @lanes, task)
    }

    lane = loose.tie(stored_lane(@lanes, task))
    prove if is_sound { placement.before(task).matches(lane.spans()) }
    @lanes.put(task, weaving.weave(lane, task, placement, arrived.get(task) else []) else lane)
  }

  prove every task: u32 {
    if is_sound and not arrived.has(task) {
      Run { first: placement.first, last: placement.last }.misses(placement.after(task))
    }
  } by {
    arrivals_are_right(arrived, task, batch, placement)
  }
}

// Any task's record may end a hold, and there are few processors, so this visits them all.
fn Trace.update_processors(edit self, batch: Batch, placement: Placement) {
  proved require placement.first == batch.first and placement.last == batch.last()
  spec is_sound = holds.is_ready(old self, batch, placement)
    and are_processors_of(old @processor_lanes, placement.was)
  claim identical(self, Trace { ..old self, processor_lanes: @processor_lanes })
  claim if is_sound { are_processors_of(@processor_lanes, placement.now) }

  processors = Set.of(@processors() + holds.processors_taken(batch)).keys()
  for at, processor in processors {
    invariant identical(self, Trace { ..old self, processor_lanes: @processor_lanes })
    invariant every other: Processor {
      if processors[..at].has(other) {
        @processor_lanes.row(other) is some(woven)
          and if is_sound {
            Holding { history: placement.now, processor: other }.timeline().matches(woven.spans())
          }
      } else {
        identical(@processor_lanes.row(other), (old @processor_lanes).row(other))
      }
    }

    prove not processors[..at].has(processor)
    lane = stored_lane(@processor_lanes, processor)
    prove if is_sound {
      Holding { history: placement.was, processor }.timeline().matches(lane.spans())
    }

    prove if is_sound { holds.is_ready(self, batch, placement) }
    @processor_lanes.put(processor, holds.weave(self, lane, processor, batch, placement) else lane)
  }

  prove every processor: Processor {
    if is_sound {
      is_processor_of(@processor_lanes, Holding { history: placement.now, processor })
    }
  } by {
    now = Holding { history: placement.now, processor }
    if is_sound and not processors.has(processor) {
      prove Holding { history: placement.was, processor }.is_never_taken()
      prove now.is_never_taken()
      never_taken(now)
    } else if is_sound {
      prove not now.is_never_taken()
    }
  }
}
