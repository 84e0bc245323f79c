// The records that have arrived, as claims see them: a plain list with holes. None of this is run.
import ./records { Number, max_number, Batch, Record, Time }

// Record n is `records[n - 1]`, or none if it hasn't arrived.
pub spec data History { records: List<Record?> }

pub spec fn History.record(self, number: Int) -> Record? {
  opaque

  claim if number < 1 or number > max_number { result is none }

  if 1 <= number <= min(@records.size, max_number) { @records[number - 1] } else { none }
}

// Every trace begins with an imaginary record 0 at time 0.
pub spec fn History.has(self, number: Int) -> Bool { number == 0 or @record(number) is not none }

pub spec fn History.time(self, number: Int) -> Time { @record(number)?.time else 0 }

// The number of the last record.
pub spec fn History.highest(self) -> Int {
  opaque

  claim 0 <= result <= max_number and @has(result)
  claim every number: Int {
    if @has(number) { number <= result }
  }

  @last_through(max_number)
}

spec fn History.last_through(self, limit: Int) -> Int {
  claim 0 <= result <= max(limit, 0) and @has(result)
  claim every number in result + 1..limit + 1 { not @has(number) }

  if limit <= 0 { 0 } else if @has(limit) { limit } else { @last_through(limit - 1) }
}

pub spec fn History.end(self) -> Time { @time(@highest()) }

pub spec fn History.has_all(self, first: Int, last: Int) -> Bool {
  every number in first..last + 1 { @has(number) }
}

pub spec fn History.has_none(self, first: Int, last: Int) -> Bool {
  every number in first..last + 1 { not @has(number) }
}

// How many of the records from `first` up to `end` have arrived.
pub spec fn History.count(self, first: Int, end: Int) -> Int {
  decreases end - first

  if first >= end {
    0
  } else {
    @count(first, end - 1) + if @has(end - 1) { 1 } else { 0 }
  }
}

// No record is earlier than one with a lower number.
pub spec fn History.is_in_time_order(self) -> Bool {
  every later: Int {
    every earlier in 0..later {
      if @has(earlier) and @has(later) { @time(earlier) <= @time(later) }
    }
  }
}

// Leaves out the records after this one.
pub spec fn History.through(self, last: Number) -> History {
  opaque

  claim every number: Int {
    result.record(number) == if number <= last { @record(number) } else { none }
  }

  cut = History { records: @records[..min(last, @records.size)] }
  prove every number: Int {
    cut.record(number) == if number <= last { @record(number) } else { none }
  } by {
    unfold cut.record(number)
    unfold @record(number)
  }

  cut
}

// ## One history and a later one

pub spec fn History.is_same_through(self, was: History, last: Int) -> Bool {
  every number: Int {
    if number <= last { @record(number) == was.record(number) }
  }
}

pub spec fn History.is_same_from(self, was: History, first: Int) -> Bool {
  every number: Int {
    if number >= first { @record(number) == was.record(number) }
  }
}

pub spec fn History.includes(self, was: History) -> Bool {
  every number: Int {
    if was.has(number) { @record(number) == was.record(number) }
  }
}

// Whether the trace has only grown, with no late record.
pub spec fn History.extends(self, was: History) -> Bool { @is_same_through(was, was.highest()) }

// Whether it has only grown, and has no new gap.
pub spec fn History.continues(self, was: History) -> Bool {
  @extends(was) and @has_all(was.highest(), @highest())
}

// ## Batches

// Whether none of the batch's numbers already belongs to a different record.
pub spec fn History.agrees_with(self, batch: Batch) -> Bool {
  every number in batch.first..batch.last() + 1 {
    @record(number) is none or @record(number) == batch.record(number)
  }
}

pub spec fn History.has_time_for(self, batch: Batch) -> Bool {
  (every j in 0..batch.records.size {
    every i in 0..j { batch.records[i].time <= batch.records[j].time }
  })
    and every number: Int {
      if @has(number) {
        (number >= batch.first or @time(number) <= batch.start())
          and (number <= batch.last() or @time(number) >= batch.end())
      }
    }
}

// Whether this has the batch's records and all those that `was` had, and no others.
pub spec fn History.adds(self, batch: Batch, was: History) -> Bool {
  was.agrees_with(batch) and every number: Int {
    @record(number) == (batch.record(number) else was.record(number))
  }
}

pub spec fn History.holds(self, batch: Batch) -> Bool {
  every number in batch.first..batch.last() + 1 { @record(number) == batch.record(number) }
}

// Whether this has the batches' records and all those that `was` had.
pub spec fn History.merges(self, batches: [Batch], was: History) -> Bool {
  @includes(was) and every batch in batches { @holds(batch) }
}

// Whether it has those, and no others.
pub spec fn History.adds_all(self, batches: [Batch], was: History) -> Bool {
  @merges(batches, was) and every number: Int {
    @record(number) == was.record(number)
      or any batch in batches { batch.first <= number <= batch.last() }
  }
}

// ## Lemmas

pub proof fn count_splits(history: History, first: Int, middle: Int, end: Int) {
  require first <= middle <= end
  claim history.count(first, end) == history.count(first, middle) + history.count(middle, end)
}

pub proof fn count_of_run(history: History, first: Int, end: Int) {
  require first <= end
  claim if history.has_all(first, end - 1) { history.count(first, end) == end - first }
  claim if history.has_none(first, end - 1) { history.count(first, end) == 0 }
  claim 0 <= history.count(first, end) <= end - first
  claim if history.count(first, end) == end - first { history.has_all(first, end - 1) }
}

proof fn same_count(a: History, b: History, first: Int, end: Int) {
  require every number in first..end { a.has(number) == b.has(number) }
  claim a.count(first, end) == b.count(first, end)
}

pub proof fn count_after_adding(now: History, batch: Batch, was: History) {
  require now.adds(batch, was)
  claim now.count(1, max_number + 1)
    == was.count(1, max_number + 1) + batch.records.size - was.count(batch.first, batch.last() + 1)

  (first, end) = (batch.first, batch.last() + 1)
  count_splits(now, 1, first, max_number + 1)
  count_splits(now, first, end, max_number + 1)
  count_splits(was, 1, first, max_number + 1)
  count_splits(was, first, end, max_number + 1)
  same_count(now, was, end, max_number + 1)
  count_of_run(now, first, end)
}

pub proof fn adding_keeps_time_order(now: History, batch: Batch, was: History) {
  require now.adds(batch, was) and was.is_in_time_order() and was.has_time_for(batch)
  claim now.is_in_time_order()
}

pub proof fn part_has_room(whole: History, earlier: History, batch: Batch) {
  require whole.is_in_time_order() and whole.includes(earlier) and whole.holds(batch)
  claim earlier.agrees_with(batch) and earlier.has_time_for(batch)
}

pub proof fn adding_the_rest(
  now: History,
  before: History,
  was: History,
  batches: [Batch],
  at: Int,
) {
  require 0 <= at <= batches.size
  require before.adds_all(batches[..at], was) and now.adds_all(batches[at..], before)
  claim now.adds_all(batches, was)
}
