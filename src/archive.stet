// The records that have arrived, and which are missing. A record is never changed or removed.
import server/store
import ./records { Batch, Number, Record, Time }
import ./refusal { Refusal }

// A run of records with none missing, which is as long as it can be. `start` and `end` are the
// times of its first and last records.
pub data Stretch { first: Number, last: Number, start: Time, end: Time }

// A run of missing records. `start` and `end` are the times of the records on either side.
pub data Gap { first: Number, last: Number, start: Time, end: Time }

// Every trace begins with an imaginary record 0 at time 0. So there's a stretch before any real
// record, and a missing record 1 is a gap like any other.
const origin = Stretch { first: 0, last: 0, start: 0, end: 0 }

data Block { records: List<Record> }

// Both tables are keyed by the number of their first record.
pub type Archive {
  blocks: store.Table<Int, Block> = store.Table(),
  stretches: store.Table<Int, Stretch> = store.Table(),
  pub readonly record_count: Int = 0,
  pub readonly start: Time = 0,  // The time of the earliest record that has arrived.
}

pub Archive is store.Tables

pub fn Archive.new() -> Archive { Archive {} }

// Returns the last stretch that begins at or before this record.
pub fn Archive.stretch_at(self, number: Number) -> Stretch {
  var earlier = @stretches.all().through(number).reversed()
  earlier.next()?.value() else origin
}

pub fn Archive.last_stretch(self) -> Stretch { @stretch_at(records.max_number) }

// Every record up to this one has arrived.
pub fn Archive.complete_through(self) -> Number { @stretch_at(0).last }

// Returns the first records that were saved together and begin at or after this number.
pub fn Archive.batch_from(self, number: Int) -> Batch? {
  var later = @blocks.all().from(number)
  row = try later.next()
  Batch { first: row.key(), records: row.value().records }
}

// Returns the first gaps that end after this record.
pub fn Archive.gaps_after(self, number: Number, limit: Size) -> List<Gap> {
  var before = @stretch_at(number), gaps = List<Gap>()
  for stretch in @stretches.all().after(number).limit(limit + 1).values() {
    gap = Gap {
      first: before.last + 1,
      last: stretch.first - 1,
      start: before.end,
      end: stretch.start,
    }

    if gap.last > number and gaps.size < limit { gaps.push(gap) }
    before = stretch
  }

  gaps
}

pub fn Archive.keeps_records_of(self, earlier: Archive) -> Bool {
  @blocks.all_old_rows(earlier.blocks, _ => false)
}

// Adds the batch's new records, and returns how many there were. A batch that contradicts the
// archive is refused whole.
pub fn Archive.add(edit self, batch: Batch) -> Int {
  @check_order(batch)
  @check_repeats(batch)

  var joined = Stretch {
    first: batch.first,
    last: batch.last(),
    start: batch.start(),
    end: batch.end(),
  }

  var next: Int = batch.first, added = 0
  for stretch in @stretches_touching(batch) {
    added += @add_block(batch, next, stretch.first)
    next = stretch.last + 1
    joined = join(joined, stretch)
    @stretches.remove(stretch.first)
  }

  added += @add_block(batch, next, batch.last() + 1)
  @stretches.insert(joined.first, joined)
  @start = if @record_count == 0 { batch.start() } else { min(@start, batch.start()) }
  @record_count += added
  added
}

fn join(a: Stretch, b: Stretch) -> Stretch {
  Stretch {
    first: min(a.first, b.first),
    last: max(a.last, b.last),
    start: min(a.start, b.start),
    end: max(a.end, b.end),
  }
}

// Returns the stretches that overlap the batch or are right beside it.
fn Archive.stretches_touching(self, batch: Batch) -> List<Stretch> {
  before = @stretch_at(batch.first)
  later = @stretches.all().after(batch.first).through(batch.last() + 1).values()
  if before.last + 1 >= batch.first { [before] + later } else { later }
}

// Saves the batch's records from `first` up to `end`, if there are any, and returns their count.
fn Archive.add_block(edit self, batch: Batch, first: Int, end: Int) -> Int {
  if first >= end { return 0 }
  @blocks.insert(first, Block { records: batch.records[first - batch.first..end - batch.first] })
  end - first
}

fn Archive.check_order(self, batch: Batch) {
  if not batch.records.map(record => record.time).is_sorted() { fail Refusal.out_of_order }

  // A stretch that overlaps the batch shares a record with it, which `check_repeats` compares.
  before = @stretch_at(batch.first)
  if before.last < batch.first and before.end > batch.start() { fail Refusal.out_of_order }

  var later = @stretches.all().after(batch.last())
  if later.next() is some(row) and row.value().start < batch.end() { fail Refusal.out_of_order }
}

fn Archive.check_repeats(self, batch: Batch) {
  if batch.first > @last_stretch().last { return }
  earlier = @blocks.all().before(batch.first).reversed().limit(1).to_list()
  inside = @blocks.all().from(batch.first).through(batch.last()).to_list()
  for (first, block) in earlier + inside {
    for number in max(first, batch.first)..min(first + block.records.size, batch.last() + 1) {
      if block.records[number - first] != batch.records[number - batch.first] {
        fail Refusal.conflict
      }
    }
  }
}
