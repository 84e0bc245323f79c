// The records that have arrived, and which are missing. A record is never changed or removed.
part proofs/archive

import server/store
import ./history { History }
import ./records { max_number, Batch, Event, Number, Processor, Record, TaskId, Time }
import ./refusal { Refusal }

// A run of records with none missing, which is as long as it can be. `start` and `end` are the
// times of its first and last records.
pub data Stretch { first: Number, last: Number, start: Time, end: Time }

pub spec fn Stretch.is_in(self, history: History) -> Bool {
  @first <= @last
    and history.has_all(@first, @last)
    and not history.has(@first - 1)
    and not history.has(@last + 1)
    and @start == history.time(@first)
    and @end == history.time(@last)
}

// A run of missing records. `start` and `end` are the times of the records on either side.
pub data Gap { first: Number, last: Number, start: Time, end: Time }

// Every trace begins with an imaginary record 0 at time 0. So there's a stretch before any real
// record, and a missing record 1 is a gap like any other.
const origin = Stretch { first: 0, last: 0, start: 0, end: 0 }

data BareRecord { time: Time, task: TaskId, event: Event }

// `processors` is empty if no record names one. As a field of each record, it would take six more
// bytes of memory for each, even in a trace that has no processors.
data Block { records: List<BareRecord>, processors: List<Processor?> = [] }

fn Block.new(held: [Record]) -> Block {
  claim result.records.size == held.size
  claim every at, record in held { result.record(at) == record }

  processors = held.map(record => record.processor)
  Block {
    records: held.map(record => BareRecord {
      time: record.time,
      task: record.task,
      event: record.event,
    }),
    processors: if processors.all(named => named is none) { [] } else { processors },
  }
}

fn Block.record(self, at: Size) -> Record {
  require at < @records.size

  BareRecord { time, task, event } = @records[at]
  Record {
    time,
    task,
    event,
    processor: if at < @processors.size { @processors[at] } else { none },
  }
}

type Blocks = store.Table<Int, Block>
type Stretches = store.Table<Int, Stretch>

// Both tables are keyed by the number of their first record.
pub type Archive {
  blocks: store.Table<Int, Block> = store.Table(),
  stretches: store.Table<Int, Stretch> = store.Table(),
  pub readonly record_count: Int = 0,
  pub readonly start: Time = 0,  // The time of the earliest record that has arrived.
}

pub Archive is store.Tables

pub fn Archive.new() -> Archive { Archive {} }

pub spec fn Archive.history(self) -> History { history_of(@blocks) }

// No record is held twice, and the stretches and the count are those of the records.
pub spec fn Archive.is_valid(self) -> Bool {
  are_apart(@blocks)
    and are_stretches_of(@stretches, @history())
    and @history().is_in_time_order()
    and @record_count == @history().count(1, max_number + 1)
}

pub spec fn Archive.keeps_blocks_of(self, earlier: Archive) -> Bool {
  are_kept(earlier.blocks, @blocks)
}

// Whether records have only been added. This doesn't depend on the lanes, which a start leaves out.
pub spec fn Archive.has_grown_from(self, earlier: Archive) -> Bool {
  @keeps_blocks_of(earlier)
    and if earlier.is_valid() { @is_valid() and @history().includes(earlier.history()) }
}

pub spec fn Archive.differs_only_in_blocks(self, earlier: Archive) -> Bool {
  identical(self, Archive { ..earlier, blocks: @blocks })
}

pub proof fn starts_empty() {
  claim Archive().is_valid() and Archive().history().has_none(1, max_number)

  history.count_of_run(Archive().history(), 1, max_number + 1)
}

// Returns the last stretch that begins at or before this record.
pub fn Archive.stretch_at(self, number: Number) -> Stretch {
  claim if @is_valid() {
    result.is_in(@history())
      and result.first <= number
      and @history().has_none(result.last + 1, number)
  }

  var earlier = @stretches.all().through(number).reversed()
  row = earlier.next()
  spec key = row?.key() else 0
  stretch = row?.value() else origin
  prove if row is not none { key <= number and @stretches.row(key) == stretch }
  prove if row is none { @stretches.row(0) is none }
  prove every later in key + 1..number + 1 { @stretches.row(later) is none }
  proof if @is_valid() {
    no_records_between(@stretches, @history(), stretch.last + 1, number)
  }

  stretch
}

pub fn Archive.last_stretch(self) -> Stretch {
  claim if @is_valid() {
    result.is_in(@history()) and result.last == @history().highest()
  }

  @stretch_at(max_number)
}

// Every record up to this one has arrived.
pub fn Archive.complete_through(self) -> Number {
  claim if @is_valid() {
    @history().has_all(1, result) and not @history().has(result + 1)
  }

  @stretch_at(0).last
}

// Whether the records on either side of this point were saved apart.
pub spec fn Archive.splits_after(self, number: Number) -> Bool {
  @blocks.row(number + 1) is not none or not @history().has(number + 1)
}

// Whether the batch has the first records after this number and ends where a block does, or is none
// because there are no more.
pub spec fn Archive.has_next(self, number: Number, next: Batch?) -> Bool {
  if next is some(batch) {
    batch.first > number
      and @splits_after(batch.last())
      and @history().has_none(number + 1, batch.first - 1)
      and every held in batch.first..batch.last() + 1 {
        @history().record(held) == batch.record(held)
      }
  } else {
    @history().has_none(number + 1, max_number)
  }
}

// More would make a start a little faster, but leave it holding more memory.
const enough_to_join = 2_048

// Returns the first records after this number. It joins up small blocks, since processors' buffers
// leave many, and a start would be slow to take those one at a time.
pub fn Archive.batch_after(self, number: Number) -> Batch? {
  spec is_sound = @is_valid() and @splits_after(number)
  claim if is_sound { @has_next(number, result) }

  var batch = try @block_after(number)
  while batch.records.size < enough_to_join {
    next = @block_after(batch.last()) else break
    if next.first != batch.last() + 1 { break }
    batch.records.extend(next.records)
  }

  batch
}

// Returns the first records that were saved together and begin after this number.
fn Archive.block_after(self, number: Number) -> Batch? {
  claim if @is_valid() and @splits_after(number) { @has_next(number, result) }

  var later = @blocks.all().after(number)
  next = later.next()
  spec key = next?.key() else max_number + 1
  prove if next is some(found) { key > number and @blocks.row(key) == found.value() }
  prove every other in number + 1..key { @blocks.row(other) is none }
  proof if @is_valid() and @splits_after(number) { no_blocks_between(@blocks, number, key) }
  row = try next
  block = row.value()
  proof if @is_valid() { block_is_held(@blocks, key, block) }
  Batch { first: row.key(), records: List.filled_by(block.records.size, at => block.record(at)) }
}

// Returns a record that has arrived.
pub fn Archive.record(self, number: Number) -> Record {
  claim if @is_valid() and @history().record(number) is some(record) { result == record }

  var earlier = @blocks.all().through(number).reversed()
  row = earlier.next() else panic("the record has arrived")
  prove row.key() <= number and @blocks.row(row.key()) == row.value()
  prove every later in row.key() + 1..number + 1 { @blocks.row(later) is none }
  at = number - row.key()
  row.read(block => block.record(at))
}

// Returns the number of the first record that has arrived from this one on.
pub fn Archive.first_from(self, number: Number) -> Number? {
  claim if @is_valid() {
    @history().has_none(number, (result else max_number + 1) - 1)
  }

  if @stretch_at(number).last >= number { return number }
  var later = @stretches.all().after(number)
  row = later.next()
  spec key = row?.key() else max_number + 1
  prove if row is some(found) { key > number and @stretches.row(key) == found.value() }
  prove every other in number + 1..key { @stretches.row(other) is none }
  proof if @is_valid() { no_records_between(@stretches, @history(), number, key - 1) }
  (try row).value().first
}

// Returns each record from `first` through `last`, or none in the place of one that's missing.
pub fn Archive.records_between(self, first: Number, last: Number) -> List<Record?> {
  require first <= last
  claim result.size == last - first + 1
  claim if @is_valid() {
    every at, found in result { found == @history().record(first + at) }
  }

  var found = List<Record?>.filled(last - first + 1, none)
  rows = blocks_touching(@blocks, first, last)
  for at, row in rows {
    invariant found.size == last - first + 1
    invariant if @is_valid() {
      every number in first..last + 1 {
        found[number - first]
          == if any done in rows[..at] { done.1.has(done.0, number) } {
            @history().record(number)
          } else {
            none
          }
      }
    }

    proof if @is_valid() { block_is_held(@blocks, row.0, row.1) }
    row.1.copy_to(edit found, row.0, first)
  }

  found
}

// `found` begins with record `first`, and the block with record `key`.
fn Block.copy_to(self, edit found: List<Record?>, key: Int, first: Number) {
  claim found.size == old found.size and every at in 0..found.size {
    found[at]
      == if @has(key, first + at) { some(@record(first + at - key)) } else { (old found)[at] }
  }

  for number in max(key, first)..min(key + @records.size, first + found.size) {
    found[number - first] = @record(number - key)
  }
}

// Returns the task of each record from `first` through `last`.
pub fn Archive.tasks_between(self, first: Number, last: Number) -> List<TaskId> {
  claim every number in first..last + 1 {
    if @history().record(number) is some(record) { result.has(record.task) }
  }

  var tasks = List<TaskId>()
  rows = blocks_touching(@blocks, first, last)
  for at, row in rows {
    invariant every (key, block) in rows[..at] { block.has_tasks_among(tasks, key, first, last) }

    tasks.extend(row.1.tasks_between(row.0, first, last))
  }

  tasks
}

fn Block.tasks_between(self, key: Int, first: Number, last: Number) -> List<TaskId> {
  claim @has_tasks_among(result, key, first, last)

  var tasks = List<TaskId>()
  start = max(key, first)
  for number in start..min(key + @records.size, last + 1) {
    tasks.push(@records[number - key].task)
  }

  tasks
}

// Returns the first gaps that end after this record.
pub fn Archive.gaps_after(self, number: Number, limit: Size) -> List<Gap> {
  var before = @stretch_at(number), gaps = List<Gap>()
  for stretch in @stretches.all().after(number).limit(limit + 1).values() {
    gap = Gap {
      first: before.last + 1,
      last: stretch.first - 1,
      start: before.end,
      end: stretch.start,
    }

    if gap.last > number and gaps.size < limit { gaps.push(gap) }
    before = stretch
  }

  gaps
}

// Whether each block that has been replaced or removed still has its records here.
pub fn Archive.keeps_records_of(self, earlier: Archive) -> Bool {
  claim if @is_valid() and earlier.is_valid() and @history().includes(earlier.history()) { result }

  @blocks.all_changes(earlier.blocks, (first, was, _) => {
    block = was else return true
    @records_between(first, first + block.records.size - 1)
      == List.filled_by(block.records.size, at => some(block.record(at)))
  })
}

// Processors' buffers leave a block for nearly every record, which then takes two thirds more
// memory. So once a group of this many numbers has all its records, its blocks are joined up.
const group_size = 32
const too_many_blocks = 8

// Returns the first number of each group where a batch begins or ends, and that's worth joining up.
pub fn Archive.scattered_groups(self, batches: [Batch]) -> List<Number> {
  var groups = Set<Number>()
  for batch in batches {
    for number in [batch.first, batch.last()] { groups.add(number - number % group_size) }
  }

  groups.keys().filter(group => @scattered_run(group) is not none)
}

// Returns the first records of the group's first and last blocks, if it has many blocks and all of
// its records.
fn Archive.scattered_run(self, group: Number) -> (Number, Number)? {
  claim if result is some((first, end)) {
    @blocks.row(first) is not none and @blocks.row(end) is not none
  }

  last = group + group_size - 1
  if @stretch_at(group).last < last { return none }
  keys = @blocks.all().from(group).through(last).keys()
  if keys.size < too_many_blocks { return none }
  (Number(keys[0]), Number(keys[keys.size - 1]))
}

// Makes one block of those that begin in the group, but for the last, which may be large.
pub fn Archive.join_blocks(edit self, group: Number) {
  claim if old @is_valid() { @is_valid() and identical(@history(), old @history()) }

  (first, end) = @scattered_run(group) else return
  held = @records_between(first, end - 1).map(found => found else panic("none is missing"))
  batch = Batch { first, records: held }
  for key in first..end { @blocks.remove(key) }

  proof if old @is_valid() { blocks_removed(old @blocks, @blocks, first, end) }
  _ = add_block(edit @blocks, batch, first, end)
  proof if old @is_valid() { same_history(old @blocks, @blocks) }
}

// Adds the batch's new records, and returns how many there were. A batch that contradicts the
// archive is refused whole.
pub fn Archive.add(edit self, batch: Batch) -> Int {
  spec was = old @history()
  claim if old @is_valid() {
    succeeds == (was.agrees_with(batch) and was.has_time_for(batch))
  }

  claim if fails { identical(self, old self) }
  claim @has_grown_from(old self)

  // **Records.** None is lost or changed, and one that's sent twice counts once.
  claim if old @is_valid() and succeeds {
    @is_valid()
      and @history().adds(batch, was)
      and result == batch.records.size - was.count(batch.first, batch.last() + 1)
  }

  spec is_valid = @is_valid()
  @check_order(batch)
  @check_repeats(batch)

  touching = @stretches_touching(batch)
  added = fill_in(edit @blocks, batch, touching)
  join_up(edit @stretches, batch, touching, proof_only(was), proof_only(@history()))
  @start = if @record_count == 0 { batch.start() } else { min(@start, batch.start()) }
  @record_count += added
  proof if is_valid {
    history.adding_keeps_time_order(@history(), batch, was)
    history.count_after_adding(@history(), batch, was)
  }

  added
}

// Adds the batches' new records, and returns how many there were. If this fails, discard the
// archive.
pub fn Archive.add_all(edit self, batches: [Batch]) -> Int {
  spec was = old @history()
  spec is_valid = old @is_valid()
  claim if succeeds { @has_grown_from(old self) }
  claim if is_valid and succeeds {
    @is_valid()
      and @history().adds_all(batches, was)
      and result == @record_count - old @record_count
      and (result > 0 or @history().is_same_from(was, 0))
  }

  claim every whole: History {
    if is_valid and whole.is_in_time_order() and whole.merges(batches, was) { succeeds }
  }

  var added = 0
  for at, batch in batches {
    invariant @has_grown_from(old self)
    invariant if is_valid {
      @is_valid()
        and @history().adds_all(batches[..at], was)
        and added == @record_count - old @record_count
        and (added > 0 or (added == 0 and @history().is_same_from(was, 0)))
    }

    spec before = @history()
    prove every whole: History {
      if is_valid and whole.is_in_time_order() and whole.merges(batches, was) {
        before.agrees_with(batch) and before.has_time_for(batch)
      }
    } by {
      history.part_has_room(whole, before, batch)
    }

    added += @add(batch)
    proof history.count_of_run(before, batch.first, batch.last() + 1)
    proof if is_valid { history.count_after_adding(@history(), batch, before) }
  }

  added
}

// Returns the stretch that the batch would be part of.
pub fn Archive.stretch_with(self, batch: Batch) -> Stretch {
  var joined = stretch_of(batch)
  for stretch in @stretches_touching(batch) { joined = join(joined, stretch) }
  joined
}

// Returns the stretches that overlap the batch or are right beside it.
fn Archive.stretches_touching(self, batch: Batch) -> List<Stretch> {
  claim if @is_valid() { are_touching(result, batch, @history()) }

  before = @stretch_at(batch.first)
  later = stretches_between(@stretches, batch.first, batch.last() + 1)
  proof if @is_valid() { touching_found(before, later, batch, @history()) }
  if before.last + 1 >= batch.first { [before] + later } else { later }
}

// Returns the stretches that begin after one record, and no later than another.
fn stretches_between(stretches: Stretches, after: Int, through: Int) -> List<Stretch> {
  claim if are_keyed(stretches) {
    (every j in 0..result.size {
      every i in 0..j { result[i].first < result[j].first }
    })
      and (every found in result {
        after < found.first <= through and stretches.row(found.first) == found
      })
      and every key in after + 1..through + 1 {
        if stretches.row(key) is some(stretch) { result.has(stretch) }
      }
  }

  rows = stretches.all().after(after).through(through).to_list()
  prove every (key, stretch) in rows { after < key <= through and stretches.row(key) == stretch }
  prove every key: Int {
    if after < key <= through and stretches.row(key) is some(stretch) { rows.has((key, stretch)) }
  }

  prove every j in 0..rows.size {
    every i in 0..j { rows[i].0 < rows[j].0 }
  }

  rows.map(row => row.1)
}

// Saves the batch's records that are in none of these stretches, and returns their count.
fn fill_in(edit blocks: Blocks, batch: Batch, touching: [Stretch]) -> Int {
  spec was = history_of(old blocks)
  spec is_sound =
    are_apart(old blocks) and are_touching(touching, batch, was) and was.agrees_with(batch)
  claim are_kept(old blocks, blocks)
  claim if is_sound {
    are_apart(blocks)
      and history_of(blocks).adds(batch, was)
      and result == batch.records.size - was.count(batch.first, batch.last() + 1)
  }

  var next: Int = batch.first, added = 0
  for at, stretch in touching {
    invariant next == if at == 0 { batch.first } else { touching[at - 1].last + 1 }
    invariant if is_sound {
      next >= batch.first
        and are_apart(blocks)
        and is_filled_to(history_of(blocks), next, batch, was)
    }

    invariant if is_sound { added == missing_before(was, batch, next) }

    proof if is_sound { gap_before(touching, at, batch, was) }
    added += add_block(edit blocks, batch, next, stretch.first)
    next = stretch.last + 1
  }

  proof if is_sound { gap_at_end(touching, batch, was) }
  added + add_block(edit blocks, batch, next, batch.last() + 1)
}

// Saves the batch's records from `first` up to `end`, if there are any, and returns their count.
fn add_block(edit blocks: Blocks, batch: Batch, first: Int, end: Int) -> Int {
  spec was = history_of(old blocks)
  claim result == max(end - first, 0) and are_kept(old blocks, blocks)
  claim if are_apart(old blocks) and was.has_none(first, end - 1) {
    are_apart(blocks) and every number: Int {
      history_of(blocks).record(number)
        == if first <= number < end { batch.record(number) } else { was.record(number) }
    }
  }

  if first >= end { return 0 }
  block = Block(batch.records[first - batch.first..end - batch.first])
  spec added = block
  blocks.insert(first, block)
  proof if are_apart(old blocks) and was.has_none(first, end - 1) {
    block_added(old blocks, blocks, first, added)
  }

  end - first
}

// Puts one stretch in the place of the batch and those that touch it.
fn join_up(
  edit stretches: Stretches,
  batch: Batch,
  touching: [Stretch],
  was: ProofOnly<History>,
  now: ProofOnly<History>,
) {
  spec is_sound = are_stretches_of(old stretches, was)
    and are_touching(touching, batch, was)
    and now.adds(batch, was)
    and now.is_in_time_order()
  claim if is_sound { are_stretches_of(stretches, now) }

  var joined = stretch_of(batch)
  for at, stretch in touching {
    invariant every key: Int {
      stretches.row(key)
        == if any done in touching[..at] { done.first == key } {
          none
        } else {
          (old stretches).row(key)
        }
    }

    prove if is_sound {
      now.has(joined.first)
        and now.has(joined.last)
        and now.has(stretch.first)
        and now.has(stretch.last)
        and stretch.start == now.time(stretch.first)
        and stretch.end == now.time(stretch.last)
    }

    joined = join(joined, stretch)
    stretches.remove(stretch.first)
  }

  proof if is_sound { joined_is_stretch(joined, touching, batch, was, now) }
  stretches.insert(joined.first, joined)
  proof if is_sound {
    stretches_joined(old stretches, stretches, joined, touching, batch, was, now)
  }
}

fn stretch_of(batch: Batch) -> Stretch {
  Stretch { first: batch.first, last: batch.last(), start: batch.start(), end: batch.end() }
}

fn join(a: Stretch, b: Stretch) -> Stretch {
  Stretch {
    first: min(a.first, b.first),
    last: max(a.last, b.last),
    start: min(a.start, b.start),
    end: max(a.end, b.end),
  }
}

fn Archive.check_order(self, batch: Batch) {
  claim if @is_valid() and @history().agrees_with(batch) {
    succeeds == @history().has_time_for(batch)
  }

  if not batch.records.map(record => record.time).is_sorted() { fail Refusal.out_of_order }

  // A stretch that overlaps the batch shares a record with it, which `check_repeats` compares.
  before = @stretch_at(batch.first)
  if before.last < batch.first and before.end > batch.start() { fail Refusal.out_of_order }

  var later = @stretches.all().after(batch.last())
  row = later.next()
  spec key = row?.key() else max_number + 1
  prove if row is some(found) { key > batch.last() and @stretches.row(key) == found.value() }
  prove every other in batch.last() + 1..key { @stretches.row(other) is none }
  proof if @is_valid() and not @history().has(batch.last()) {
    no_records_between(@stretches, @history(), batch.last(), key - 1)
  }

  if row?.value() is some(after) and after.start < batch.end() { fail Refusal.out_of_order }
}

fn Archive.check_repeats(self, batch: Batch) {
  claim if @is_valid() { succeeds == @history().agrees_with(batch) }

  if batch.first > @last_stretch().last { return }
  for (first, block) in blocks_touching(@blocks, batch.first, batch.last()) {
    block.check_repeats(first, batch)
  }
}

// Returns every block that has a record from `first` through `last`, and perhaps the one before.
fn blocks_touching(blocks: Blocks, first: Number, last: Number) -> List<(Int, Block)> {
  claim every (key, block) in result { blocks.row(key) == block }
  claim every number in first..last + 1 {
    if blocks.row(block_start(blocks, number)) is some(block) {
      result.has((block_start(blocks, number), block))
    }
  }

  var earlier = blocks.all().through(first).reversed()
  from = earlier.next()?.key() else first
  prove from <= first
  prove blocks.row(from) is not none or every key in 0..from + 1 { blocks.row(key) is none }
  rows = blocks.all().from(from).through(last).to_list()
  prove every key: Int {
    if from <= key <= last and blocks.row(key) is some(block) { rows.has((key, block)) }
  }

  rows
}

fn Block.check_repeats(self, first: Int, batch: Batch) {
  claim succeeds == @agrees_with(first, batch)

  for number in max(first, batch.first)..min(first + @records.size, batch.last() + 1) {
    if @record(number - first) != batch.records[number - batch.first] { fail Refusal.conflict }
  }
}
