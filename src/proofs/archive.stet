// What the archive's tables stand for, and why adding a batch keeps them right.
part of archive

// ## Blocks

// The key of the last block that begins at or before this record, or 0.
spec fn block_start(blocks: Blocks, number: Number) -> Number {
  claim result <= number and (result == 0 or blocks.row(result) is not none)
  claim every key in result + 1..number + 1 { blocks.row(key) is none }

  if number == 0 or blocks.row(number) is not none {
    number
  } else {
    block_start(blocks, number - 1)
  }
}

spec fn record_in(blocks: Blocks, number: Int) -> Record? {
  if number < 1 or number > max_number { return none }
  first = block_start(blocks, number)
  block = try blocks.row(first)
  if number - first < block.records.size { block.record(number - first) } else { none }
}

spec fn history_of(blocks: Blocks) -> History {
  opaque

  claim every number: Int { result.record(number) == record_in(blocks, number) }

  History { records: range_list(1, max_number + 1).map(number => record_in(blocks, number)) }
}

spec fn are_apart(blocks: Blocks) -> Bool {
  every first: Int {
    if blocks.row(first) is some(block) {
      1 <= first < first + block.records.size <= max_number + 1
        and every key in first + 1..first + block.records.size { blocks.row(key) is none }
    }
  }
}

spec fn are_kept(before: Blocks, after: Blocks) -> Bool {
  every key: Int {
    before.row(key) is none or identical(after.row(key), before.row(key))
  }
}

spec fn Block.has(self, key: Int, number: Int) -> Bool { key <= number < key + @records.size }

spec fn Block.agrees_with(self, first: Int, batch: Batch) -> Bool {
  every number in max(first, batch.first)..min(first + @records.size, batch.last() + 1) {
    @record(number - first) == batch.records[number - batch.first]
  }
}

spec fn Block.has_tasks_among(self, tasks: [TaskId], key: Int, first: Int, last: Int) -> Bool {
  every number in max(key, first)..min(key + @records.size, last + 1) {
    tasks.has(@records[number - key].task)
  }
}

proof fn block_is_held(blocks: Blocks, first: Number, block: Block) {
  require are_apart(blocks) and blocks.row(first) == block
  claim every number in first..first + block.records.size {
    history_of(blocks).record(number) == block.record(number - first)
  }
}

proof fn no_blocks_between(blocks: Blocks, after: Number, before: Int) {
  require are_apart(blocks) and before <= max_number + 1
  require blocks.row(after + 1) is not none or not history_of(blocks).has(after + 1)
  require every key in after + 1..before { blocks.row(key) is none }
  claim history_of(blocks).has_none(after + 1, before - 1)
}

proof fn block_added(before: Blocks, after: Blocks, first: Number, block: Block) {
  require are_apart(before) and 1 <= first < first + block.records.size <= max_number + 1
  require history_of(before).has_none(first, first + block.records.size - 1)
  require every key: Int {
    after.row(key) == if key == first { some(block) } else { before.row(key) }
  }

  claim are_apart(after)
  claim every number: Int {
    history_of(after).record(number)
      == if first <= number < first + block.records.size {
        some(block.record(number - first))
      } else {
        history_of(before).record(number)
      }
  }

  prove every key: Number {
    if before.row(key) is some(other) {
      key + other.records.size <= first or key >= first + block.records.size
    }
  } by {
    if before.row(key) is some(held) {
      prove if key <= first < key + held.records.size { history_of(before).has(first) }
    }
  }

  block_is_held(after, first, block)
}

proof fn blocks_removed(before: Blocks, after: Blocks, first: Number, end: Number) {
  require are_apart(before) and before.row(first) is not none and before.row(end) is not none
  require every key: Int {
    after.row(key) == if first <= key < end { none } else { before.row(key) }
  }

  claim are_apart(after)
  claim every number: Int {
    history_of(after).record(number)
      == if first <= number < end { none } else { history_of(before).record(number) }
  }
}

proof fn same_history(a: Blocks, b: Blocks) {
  require every number: Int { history_of(a).record(number) == history_of(b).record(number) }
  claim identical(history_of(a), history_of(b))
}

// ## Stretches

spec fn are_keyed(stretches: Stretches) -> Bool {
  every key: Int {
    if stretches.row(key) is some(stretch) { stretch.first == key }
  }
}

// Each row is a stretch, and each stretch has a row, unless it's just record 0.
spec fn are_stretches_of(stretches: Stretches, history: History) -> Bool {
  (every key: Int {
    if stretches.row(key) is some(stretch) { stretch.first == key and stretch.is_in(history) }
  })
    and (stretches.row(0) is not none or not history.has(1))
    and every key in 1..max_number + 1 {
      if history.has(key) and not history.has(key - 1) { stretches.row(key) is not none }
    }
}

// From a missing record on, there are none until a stretch begins.
proof fn no_records_between(stretches: Stretches, history: History, first: Int, last: Int) {
  require are_stretches_of(stretches, history)
    and 1 <= first
    and last <= max_number
    and not history.has(first)
  require every key in first + 1..last + 1 { stretches.row(key) is none }
  claim history.has_none(first, last)
  decreases last - first

  if first < last { no_records_between(stretches, history, first, last - 1) }
}

// Whether these are the stretches that overlap the batch or are right beside it, in order.
spec fn are_touching(touching: [Stretch], batch: Batch, history: History) -> Bool {
  (every stretch in touching {
    stretch.is_in(history) and stretch.first <= batch.last() + 1 and stretch.last + 1 >= batch.first
  })
    and (every j in 0..touching.size {
      every i in 0..j { touching[i].last < touching[j].first }
    })
    and every number in batch.first - 1..batch.last() + 2 {
      if history.has(number) {
        any stretch in touching { stretch.first <= number <= stretch.last }
      }
    }
}

proof fn touching_found(before: Stretch, later: [Stretch], batch: Batch, history: History) {
  require before.is_in(history)
    and before.first <= batch.first
    and history.has_none(before.last + 1, batch.first)
  require every j in 0..later.size {
    every i in 0..j { later[i].first < later[j].first }
  }

  require every s in later {
    s.is_in(history) and batch.first < s.first <= batch.last() + 1
  }

  require every n in batch.first + 1..batch.last() + 2 {
    if history.has(n) and not history.has(n - 1) {
      any s in later { s.first == n }
    }
  }

  claim are_touching(
    if before.last + 1 >= batch.first { [before] + later } else { later },
    batch,
    history,
  )

  prove every number in batch.first - 1..batch.last() + 2 {
    if history.has(number) {
      before.first <= number <= before.last or any s in later { s.first <= number <= s.last }
    }
  }
}

spec fn is_filled_to(now: History, next: Int, batch: Batch, was: History) -> Bool {
  every number: Int {
    now.record(number)
      == if number < next {
        batch.record(number) else was.record(number)
      } else {
        was.record(number)
      }
  }
}

// How many of the batch's records before this number are new.
spec fn missing_before(was: History, batch: Batch, next: Int) -> Int {
  end = min(next, batch.last() + 1)
  end - batch.first - was.count(batch.first, end)
}

proof fn gap_before(touching: [Stretch], at: Int, batch: Batch, was: History) {
  require are_touching(touching, batch, was) and 0 <= at < touching.size

  spec next = if at == 0 { batch.first } else { touching[at - 1].last + 1 }
  spec stretch = touching[at]
  claim was.has_none(next, stretch.first - 1)
  claim missing_before(was, batch, stretch.last + 1)
    == missing_before(was, batch, next) + max(stretch.first - next, 0)
}

proof fn gap_at_end(touching: [Stretch], batch: Batch, was: History) {
  require are_touching(touching, batch, was)

  spec next = if touching.size == 0 { batch.first } else { touching[touching.size - 1].last + 1 }
  claim was.has_none(next, batch.last())
  claim missing_before(was, batch, batch.last() + 1)
    == missing_before(was, batch, next) + max(batch.last() + 1 - next, 0)
}

// Whether `joined` reaches just as far as the batch and the stretches that touch it.
spec fn is_join(joined: Stretch, touching: [Stretch], batch: Batch) -> Bool {
  joined.first <= batch.first
    and joined.last >= batch.last()
    and (every s in touching { joined.first <= s.first and s.last <= joined.last })
    and (joined.first == batch.first or any s in touching { s.first == joined.first })
    and (joined.last == batch.last() or any s in touching { s.last == joined.last })
}

proof fn joined_is_stretch(
  joined: Stretch,
  touching: [Stretch],
  batch: Batch,
  was: History,
  now: History,
) {
  require are_touching(touching, batch, was)
    and now.adds(batch, was)
    and is_join(joined, touching, batch)
  require joined.start == now.time(joined.first) and joined.end == now.time(joined.last)
  claim joined.is_in(now)
}

proof fn stretches_joined(
  before: Stretches,
  after: Stretches,
  joined: Stretch,
  touching: [Stretch],
  batch: Batch,
  was: History,
  now: History,
) {
  require are_stretches_of(before, was)
    and are_touching(touching, batch, was)
    and now.adds(batch, was)
  require is_join(joined, touching, batch) and joined.is_in(now)
  require every key: Int {
    after.row(key)
      == if key == joined.first {
        some(joined)
      } else if any s in touching { s.first == key } {
        none
      } else {
        before.row(key)
      }
  }

  claim are_stretches_of(after, now)

  prove every key: Int {
    if after.row(key) is some(stretch) { stretch.first == key and stretch.is_in(now) }
  }
}
