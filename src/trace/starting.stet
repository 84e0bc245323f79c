// Lanes aren't saved. A start rebuilds them from the records, and then hands them to the store.
part of trace

// Returns this trace with its lanes worked out from the records, as is needed after a start.
pub fn Trace.rebuilt(self) -> Trace {
  claim identical(result.archive, @archive) and result.late_batches == @late_batches
  claim result.is_caught_up() and if @archive.is_valid() { result.is_valid() }

  var fresh = Trace { archive: copy @archive, late_batches: @late_batches }
  var last: Number = 0, end: Time = 0
  while @archive.batch_after(last) is some(batch) {
    invariant if @archive.is_valid() {
      @archive.splits_after(last)
        and @history().has(last)
        and end == @history().time(last)
        and are_lanes_of(fresh.lanes, @history().through(last), no_run)
    }

    invariant if @archive.is_valid() {
      are_processors_of(fresh.processor_lanes, @history().through(last))
    }

    whole = @archive.stretch_at(batch.first)
    placement = Placement {
      first: batch.first,
      last: batch.last(),
      stretch: Stretch { ..whole, last: batch.last(), end: batch.end() },
      is_at_end: true,
      old_trace_end: end,
      was: proof_only(@history().through(last)),
      now: proof_only(@history().through(batch.last())),
    }

    proof if @archive.is_valid() { replayed_right(placement, batch, @history(), whole, last) }
    before_gap = if batch.first > last + 1 {
      Run { first: @archive.stretch_at(last).first, last }
    } else {
      no_run
    }

    others = fresh.tasks_in(before_gap)
    spec before = fresh.lanes
    prove if @archive.is_valid() { before_gap.is_before_gap(placement) }
    fresh.update_lanes(batch, placement, no_loose_end, others)
    proof if @archive.is_valid() {
      all_lanes_are_right(before, fresh.lanes, others, placement, before_gap, no_run, no_run)
    }

    fresh.update_processors(batch, placement)
    (last, end) = (batch.last(), batch.end())
  }

  proof if @archive.is_valid() {
    same_records(fresh.lanes, @history().through(last), @history(), no_run)
    same_processors(fresh.processor_lanes, @history().through(last), @history())
    any_end_may_be_loose(fresh.lanes, @history(), fresh.loose_stretch())
  }

  fresh
}

// Whether this has been given all of its lanes since the start. The lanes themselves can't tell,
// since a trace may have none. But the slack isn't saved either, `restore_some` puts it in last,
// and it's never removed.
pub fn Trace.is_restored(self) -> Bool { @slack_row.has(0) }

// Whether each lane so far is that of the rebuilt trace, and none has been skipped.
pub spec fn Trace.is_restoring(self, rebuilt: Trace) -> Bool {
  identical(@archive, rebuilt.archive)
    and @is_caught_up()
    and rebuilt.is_caught_up()
    and is_start_of(@lanes, rebuilt.lanes)
    and is_start_of(@processor_lanes, rebuilt.processor_lanes)
}

// Copies the next lanes of a trace with the same records. A change can't replace a whole table, and
// one that copied every lane might not fit in memory.
pub fn Trace.restore_some(edit self, rebuilt: Trace, limit: Size) {
  require limit > 0
  claim identical(@archive, old @archive) and @late_batches == old @late_batches
  claim if (old self).is_restoring(rebuilt) { @is_restoring(rebuilt) }
  claim if (old self).is_restoring(rebuilt) and rebuilt.is_valid() and not old @is_restored() {
    if @is_restored() { @is_valid() }
  }

  if copy_next(edit @lanes, rebuilt.lanes, limit) { return }
  if copy_next(edit @processor_lanes, rebuilt.processor_lanes, limit) { return }
  @slack_row.put(0, rebuilt.slack())
}

// Returns false if there were none left to copy.
fn copy_next(edit target: Lanes, source: Lanes, limit: Size) -> Bool {
  require limit > 0
  claim if is_start_of(old target, source) {
    is_start_of(target, source)
      and (result or every key: u32 { identical(target.row(key), source.row(key)) })
  }

  last = last_key(target)
  rows = source.all().after(last).limit(limit).to_list()
  prove every (key, lane) in rows { identical(source.row(key), some(lane)) }
  prove every key: u32 {
    if source.row(key) is not none and (last is none or last is some(copied) and key > copied) {
      rows.size > 0 and (key > rows[rows.size - 1].0 or any row in rows { row.0 == key })
    }
  }

  for at, row in rows {
    invariant every key: u32 {
      identical(
        target.row(key),
        if any done in rows[..at] { done.0 == key } {
          source.row(key)
        } else {
          (old target).row(key)
        },
      )
    }

    target.put(row.0, row.1)
  }

  not rows.is_empty()
}

fn last_key(lanes: Lanes) -> u32? {
  claim if result is some(last) { lanes.row(last) is not none }
  claim every key: u32 {
    if lanes.row(key) is not none { result is some(last) and key <= last }
  }

  var backward = lanes.all().reversed()
  backward.next()?.key()
}
