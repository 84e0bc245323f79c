// The records themselves, which are saved in blocks of consecutive ones.
part of archive

data BareRecord { time: Time, task: TaskId, event: Event }

// `processors` is empty if no record names one. As a field of each record, it would take six more
// bytes of memory for each, even in a trace that has no processors.
data Block { records: List<BareRecord>, processors: List<Processor?> = [] }

type Blocks = store.Table<Int, Block>

fn Block.new(held: [Record]) -> Block {
  claim result.records.size == held.size
  claim every at, record in held { result.record(at) == record }

  processors = held.map(record => record.processor)
  Block {
    records: held.map(record => BareRecord {
      time: record.time,
      task: record.task,
      event: record.event,
    }),
    processors: if processors.all(named => named is none) { [] } else { processors },
  }
}

fn Block.record(self, at: Size) -> Record {
  require at < @records.size

  BareRecord { time, task, event } = @records[at]
  Record {
    time,
    task,
    event,
    processor: if at < @processors.size { @processors[at] } else { none },
  }
}

// ## Reading

// Returns a record that has arrived.
pub fn Archive.record(self, number: Number) -> Record {
  claim if @is_valid() and @history().record(number) is some(record) { result == record }

  var earlier = @blocks.all().through(number).reversed()
  row = earlier.next() else panic("the record has arrived")
  prove row.key() <= number and @blocks.row(row.key()) == row.value()
  prove every later in row.key() + 1..number + 1 { @blocks.row(later) is none }
  at = number - row.key()
  row.read(block => block.record(at))
}

// Returns each record from `first` through `last`, or none in the place of one that's missing.
pub fn Archive.records_between(self, first: Number, last: Number) -> List<Record?> {
  require first <= last
  claim result.size == last - first + 1
  claim if @is_valid() {
    every at, found in result { found == @history().record(first + at) }
  }

  var found = List<Record?>.filled(last - first + 1, none)
  rows = blocks_touching(@blocks, first, last)
  for at, row in rows {
    invariant found.size == last - first + 1
    invariant if @is_valid() {
      every number in first..last + 1 {
        found[number - first]
          == if any done in rows[..at] { done.1.has(done.0, number) } {
            @history().record(number)
          } else {
            none
          }
      }
    }

    proof if @is_valid() { block_is_held(@blocks, row.0, row.1) }
    row.1.copy_to(edit found, row.0, first)
  }

  found
}

// `found` begins with record `first`, and the block with record `key`.
fn Block.copy_to(self, edit found: List<Record?>, key: Int, first: Number) {
  claim found.size == old found.size and every at in 0..found.size {
    found[at]
      == if @has(key, first + at) { some(@record(first + at - key)) } else { (old found)[at] }
  }

  for number in max(key, first)..min(key + @records.size, first + found.size) {
    found[number - first] = @record(number - key)
  }
}

// Returns the task of each record from `first` through `last`.
pub fn Archive.tasks_between(self, first: Number, last: Number) -> List<TaskId> {
  claim every number in first..last + 1 {
    if @history().record(number) is some(record) { result.has(record.task) }
  }

  var tasks = List<TaskId>()
  rows = blocks_touching(@blocks, first, last)
  for at, row in rows {
    invariant every (key, block) in rows[..at] { block.has_tasks_among(tasks, key, first, last) }

    tasks.extend(row.1.tasks_between(row.0, first, last))
  }

  tasks
}

fn Block.tasks_between(self, key: Int, first: Number, last: Number) -> List<TaskId> {
  claim @has_tasks_among(result, key, first, last)

  var tasks = List<TaskId>()
  start = max(key, first)
  for number in start..min(key + @records.size, last + 1) {
    tasks.push(@records[number - key].task)
  }

  tasks
}

// Returns every block that has a record from `first` through `last`, and perhaps the one before.
fn blocks_touching(blocks: Blocks, first: Number, last: Number) -> List<(Int, Block)> {
  claim every (key, block) in result { blocks.row(key) == block }
  claim every number in first..last + 1 {
    if blocks.row(block_start(blocks, number)) is some(block) {
      result.has((block_start(blocks, number), block))
    }
  }

  var earlier = blocks.all().through(first).reversed()
  from = earlier.next()?.key() else first
  prove from <= first
  prove blocks.row(from) is not none or every key in 0..from + 1 { blocks.row(key) is none }
  rows = blocks.all().from(from).through(last).to_list()
  prove every key: Int {
    if from <= key <= last and blocks.row(key) is some(block) { rows.has((key, block)) }
  }

  rows
}

// ## Replaying at a start

// Whether the records on either side of this point were saved apart.
pub spec fn Archive.splits_after(self, number: Number) -> Bool {
  @blocks.row(number + 1) is not none or not @history().has(number + 1)
}

// Whether the batch has the first records after this number and ends where a block does, or is none
// because there are no more.
pub spec fn Archive.has_next(self, number: Number, next: Batch?) -> Bool {
  if next is some(batch) {
    batch.first > number
      and @splits_after(batch.last())
      and @history().has_none(number + 1, batch.first - 1)
      and every held in batch.first..batch.last() + 1 {
        @history().record(held) == batch.record(held)
      }
  } else {
    @history().has_none(number + 1, max_number)
  }
}

// More would make a start a little faster, but leave it holding more memory.
const replay_batch_size = 2_048

// Returns the first records after this number. It reads small blocks together, since processors'
// buffers leave many, and a start would be slow to take those one at a time.
pub fn Archive.batch_after(self, number: Number) -> Batch? {
  spec is_sound = @is_valid() and @splits_after(number)
  claim if is_sound { @has_next(number, result) }

  var batch = try @block_after(number)
  while batch.records.size < replay_batch_size {
    next = @block_after(batch.last()) else break
    if next.first != batch.last() + 1 { break }
    batch.records.extend(next.records)
  }

  batch
}

// Returns the first records that were saved together and begin after this number.
fn Archive.block_after(self, number: Number) -> Batch? {
  claim if @is_valid() and @splits_after(number) { @has_next(number, result) }

  var later = @blocks.all().after(number)
  next = later.next()
  spec key = next?.key() else max_number + 1
  prove if next is some(found) { key > number and @blocks.row(key) == found.value() }
  prove every other in number + 1..key { @blocks.row(other) is none }
  proof if @is_valid() and @splits_after(number) { no_blocks_between(@blocks, number, key) }
  row = try next
  block = row.value()
  proof if @is_valid() { block_is_held(@blocks, key, block) }
  Batch { first: row.key(), records: List.filled_by(block.records.size, at => block.record(at)) }
}

// ## Adding

fn Archive.check_repeats(self, batch: Batch) {
  claim if @is_valid() { succeeds == @history().agrees_with(batch) }

  if batch.first > @last_stretch().last { return }
  for (first, block) in blocks_touching(@blocks, batch.first, batch.last()) {
    block.check_repeats(first, batch)
  }
}

fn Block.check_repeats(self, first: Int, batch: Batch) {
  claim succeeds == @agrees_with(first, batch)

  for number in max(first, batch.first)..min(first + @records.size, batch.last() + 1) {
    if @record(number - first) != batch.records[number - batch.first] { fail Refusal.conflict }
  }
}

// Saves the batch's records that are in none of these stretches, and returns their count.
fn fill_in(edit blocks: Blocks, batch: Batch, touching: [Stretch]) -> Int {
  spec was = history_of(old blocks)
  spec is_sound =
    are_apart(old blocks) and are_touching(touching, batch, was) and was.agrees_with(batch)
  claim are_kept(old blocks, blocks)
  claim if is_sound {
    are_apart(blocks)
      and history_of(blocks).adds(batch, was)
      and result == batch.records.size - was.count(batch.first, batch.last() + 1)
  }

  var next: Int = batch.first, added = 0
  for at, stretch in touching {
    invariant next == if at == 0 { batch.first } else { touching[at - 1].last + 1 }
    invariant if is_sound {
      next >= batch.first
        and are_apart(blocks)
        and is_filled_to(history_of(blocks), next, batch, was)
    }

    invariant if is_sound { added == missing_before(was, batch, next) }

    proof if is_sound { gap_before(touching, at, batch, was) }
    added += add_block(edit blocks, batch, next, stretch.first)
    next = stretch.last + 1
  }

  proof if is_sound { gap_at_end(touching, batch, was) }
  added + add_block(edit blocks, batch, next, batch.last() + 1)
}

// Saves the batch's records from `first` up to `end`, if there are any, and returns their count.
fn add_block(edit blocks: Blocks, batch: Batch, first: Int, end: Int) -> Int {
  spec was = history_of(old blocks)
  claim result == max(end - first, 0) and are_kept(old blocks, blocks)
  claim if are_apart(old blocks) and was.has_none(first, end - 1) {
    are_apart(blocks) and every number: Int {
      history_of(blocks).record(number)
        == if first <= number < end { batch.record(number) } else { was.record(number) }
    }
  }

  if first >= end { return 0 }
  block = Block(batch.records[first - batch.first..end - batch.first])
  spec added = block
  blocks.insert(first, block)
  proof if are_apart(old blocks) and was.has_none(first, end - 1) {
    block_added(old blocks, blocks, first, added)
  }

  end - first
}

// ## Compacting

// Processors' buffers leave a block for nearly every record, which then takes two thirds more
// memory. So once a group of this many numbers has all its records, its blocks are compacted.
const group_size = 32
const too_many_blocks = 8

// Returns the first number of each group where a batch begins or ends, and that's worth compacting.
pub fn Archive.scattered_groups(self, batches: [Batch]) -> List<Number> {
  var groups = Set<Number>()
  for batch in batches {
    for number in [batch.first, batch.last()] { groups.add(number - number % group_size) }
  }

  groups.keys().filter(group => @scattered_run(group) is not none)
}

// Returns the first records of the group's first and last blocks, if it has many blocks and all of
// its records.
fn Archive.scattered_run(self, group: Number) -> (Number, Number)? {
  claim if result is some((first, end)) {
    @blocks.row(first) is not none and @blocks.row(end) is not none
  }

  last = group + group_size - 1
  if @stretch_at(group).last < last { return none }
  keys = @blocks.all().from(group).through(last).keys()
  if keys.size < too_many_blocks { return none }
  (Number(keys[0]), Number(keys[keys.size - 1]))
}

// Makes one block of those that begin in the group, but for the last, which may be large.
pub fn Archive.compact_blocks(edit self, group: Number) {
  claim if old @is_valid() { @is_valid() and identical(@history(), old @history()) }

  (first, end) = @scattered_run(group) else return
  held = @records_between(first, end - 1).map(found => found else panic("none is missing"))
  batch = Batch { first, records: held }
  for key in first..end { @blocks.remove(key) }

  proof if old @is_valid() { blocks_removed(old @blocks, @blocks, first, end) }
  _ = add_block(edit @blocks, batch, first, end)
  proof if old @is_valid() { same_history(old @blocks, @blocks) }
}
