// The records that have arrived, and which are missing. A record is never changed or removed.
part archive/blocks, archive/stretches, proofs/archive

import server/store
import ./history { History }
import ./records { max_number, Batch, Event, Number, Processor, Record, TaskId, Time }
import ./refusal { Refusal }

// Both tables are keyed by the number of their first record.
pub type Archive {
  blocks: store.Table<Int, Block> = store.Table(),
  stretches: store.Table<Int, Stretch> = store.Table(),
  pub readonly record_count: Int = 0,
  pub readonly start: Time = 0,  // The time of the earliest record that has arrived.
}

pub Archive is store.Tables

pub fn Archive.new() -> Archive { Archive {} }

pub spec fn Archive.history(self) -> History { history_of(@blocks) }

// No record is held twice, and the stretches and the count are those of the records.
pub spec fn Archive.is_valid(self) -> Bool {
  are_apart(@blocks)
    and are_stretches_of(@stretches, @history())
    and @history().is_in_time_order()
    and @record_count == @history().count(1, max_number + 1)
}

pub spec fn Archive.keeps_blocks_of(self, earlier: Archive) -> Bool {
  are_kept(earlier.blocks, @blocks)
}

// Whether records have only been added. This doesn't depend on the lanes, which a start leaves out.
pub spec fn Archive.has_grown_from(self, earlier: Archive) -> Bool {
  @keeps_blocks_of(earlier)
    and if earlier.is_valid() { @is_valid() and @history().includes(earlier.history()) }
}

pub spec fn Archive.differs_only_in_blocks(self, earlier: Archive) -> Bool {
  identical(self, Archive { ..earlier, blocks: @blocks })
}

pub proof fn starts_empty() {
  claim Archive().is_valid() and Archive().history().has_none(1, max_number)

  history.count_of_run(Archive().history(), 1, max_number + 1)
}

// Whether each block that has been replaced or removed still has its records here.
pub fn Archive.keeps_records_of(self, earlier: Archive) -> Bool {
  claim if @is_valid() and earlier.is_valid() and @history().includes(earlier.history()) { result }

  @blocks.all_changes(earlier.blocks, (first, was, _) => {
    block = was else return true
    @records_between(first, first + block.records.size - 1)
      == List.filled_by(block.records.size, at => some(block.record(at)))
  })
}

// Adds the batch's new records, and returns how many there were. A batch that contradicts the
// archive is refused whole.
pub fn Archive.add(edit self, batch: Batch) -> Int {
  spec was = old @history()
  claim if old @is_valid() {
    succeeds == (was.agrees_with(batch) and was.has_time_for(batch))
  }

  claim if fails { identical(self, old self) }
  claim @has_grown_from(old self)

  // **Records.** None is lost or changed, and one that's sent twice counts once.
  claim if old @is_valid() and succeeds {
    @is_valid()
      and @history().adds(batch, was)
      and result == batch.records.size - was.count(batch.first, batch.last() + 1)
  }

  spec is_valid = @is_valid()
  @check_order(batch)
  @check_repeats(batch)

  touching = @stretches_touching(batch)
  added = fill_in(edit @blocks, batch, touching)
  join_stretches(edit @stretches, batch, touching, proof_only(was), proof_only(@history()))
  @start = if @record_count == 0 { batch.start() } else { min(@start, batch.start()) }
  @record_count += added
  proof if is_valid {
    history.adding_keeps_time_order(@history(), batch, was)
    history.count_after_adding(@history(), batch, was)
  }

  added
}

// Adds the batches' new records, and returns how many there were. If this fails, discard the
// archive.
pub fn Archive.add_all(edit self, batches: [Batch]) -> Int {
  spec was = old @history()
  spec is_valid = old @is_valid()
  claim if succeeds { @has_grown_from(old self) }
  claim if is_valid and succeeds {
    @is_valid()
      and @history().adds_all(batches, was)
      and result == @record_count - old @record_count
      and (result > 0 or @history().is_same_from(was, 0))
  }

  claim every whole: History {
    if is_valid and whole.is_in_time_order() and whole.merges(batches, was) { succeeds }
  }

  var added = 0
  for at, batch in batches {
    invariant @has_grown_from(old self)
    invariant if is_valid {
      @is_valid()
        and @history().adds_all(batches[..at], was)
        and added == @record_count - old @record_count
        and (added > 0 or (added == 0 and @history().is_same_from(was, 0)))
    }

    spec before = @history()
    prove every whole: History {
      if is_valid and whole.is_in_time_order() and whole.merges(batches, was) {
        before.agrees_with(batch) and before.has_time_for(batch)
      }
    } by {
      history.part_has_room(whole, before, batch)
    }

    added += @add(batch)
    proof history.count_of_run(before, batch.first, batch.last() + 1)
    proof if is_valid { history.count_after_adding(@history(), batch, before) }
  }

  added
}
