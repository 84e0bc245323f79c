// Which records have arrived and which are missing, as stretches and the gaps between them.
part of archive

// A run of records with none missing, which is as long as it can be. `start` and `end` are the
// times of its first and last records.
pub data Stretch { first: Number, last: Number, start: Time, end: Time }

pub spec fn Stretch.is_in(self, history: History) -> Bool {
  @first <= @last
    and history.has_all(@first, @last)
    and not history.has(@first - 1)
    and not history.has(@last + 1)
    and @start == history.time(@first)
    and @end == history.time(@last)
}

// A run of missing records. `start` and `end` are the times of the records on either side.
pub data Gap { first: Number, last: Number, start: Time, end: Time }

// Every trace begins with an imaginary record 0 at time 0. So there's a stretch before any real
// record, and a missing record 1 is a gap like any other.
const origin = Stretch { first: 0, last: 0, start: 0, end: 0 }

type Stretches = store.Table<Int, Stretch>

// ## Reading

// Returns the last stretch that begins at or before this record.
pub fn Archive.stretch_at(self, number: Number) -> Stretch {
  claim if @is_valid() {
    result.is_in(@history())
      and result.first <= number
      and @history().has_none(result.last + 1, number)
  }

  var earlier = @stretches.all().through(number).reversed()
  row = earlier.next()
  spec key = row?.key() else 0
  stretch = row?.value() else origin
  prove if row is not none { key <= number and @stretches.row(key) == stretch }
  prove if row is none { @stretches.row(0) is none }
  prove every later in key + 1..number + 1 { @stretches.row(later) is none }
  proof if @is_valid() {
    no_records_between(@stretches, @history(), stretch.last + 1, number)
  }

  stretch
}

pub fn Archive.last_stretch(self) -> Stretch {
  claim if @is_valid() {
    result.is_in(@history()) and result.last == @history().highest()
  }

  @stretch_at(max_number)
}

// Every record up to this one has arrived.
pub fn Archive.complete_through(self) -> Number {
  claim if @is_valid() {
    @history().has_all(1, result) and not @history().has(result + 1)
  }

  @stretch_at(0).last
}

// Returns the number of the first record that has arrived from this one on.
pub fn Archive.first_from(self, number: Number) -> Number? {
  claim if @is_valid() {
    @history().has_none(number, (result else max_number + 1) - 1)
  }

  if @stretch_at(number).last >= number { return number }
  var later = @stretches.all().after(number)
  row = later.next()
  spec key = row?.key() else max_number + 1
  prove if row is some(found) { key > number and @stretches.row(key) == found.value() }
  prove every other in number + 1..key { @stretches.row(other) is none }
  proof if @is_valid() { no_records_between(@stretches, @history(), number, key - 1) }
  (try row).value().first
}

// Returns the first gaps that end after this record.
pub fn Archive.gaps_after(self, number: Number, limit: Size) -> List<Gap> {
  var before = @stretch_at(number), gaps = List<Gap>()
  for stretch in @stretches.all().after(number).limit(limit + 1).values() {
    gap = Gap {
      first: before.last + 1,
      last: stretch.first - 1,
      start: before.end,
      end: stretch.start,
    }

    if gap.last > number and gaps.size < limit { gaps.push(gap) }
    before = stretch
  }

  gaps
}

// ## Adding

fn Archive.check_order(self, batch: Batch) {
  claim if @is_valid() and @history().agrees_with(batch) {
    succeeds == @history().has_time_for(batch)
  }

  if not batch.records.map(record => record.time).is_sorted() { fail Refusal.out_of_order }

  // A stretch that overlaps the batch shares a record with it, which `check_repeats` compares.
  before = @stretch_at(batch.first)
  if before.last < batch.first and before.end > batch.start() { fail Refusal.out_of_order }

  var later = @stretches.all().after(batch.last())
  row = later.next()
  spec key = row?.key() else max_number + 1
  prove if row is some(found) { key > batch.last() and @stretches.row(key) == found.value() }
  prove every other in batch.last() + 1..key { @stretches.row(other) is none }
  proof if @is_valid() and not @history().has(batch.last()) {
    no_records_between(@stretches, @history(), batch.last(), key - 1)
  }

  if row?.value() is some(after) and after.start < batch.end() { fail Refusal.out_of_order }
}

// Returns the stretch that the batch would be part of.
pub fn Archive.stretch_with(self, batch: Batch) -> Stretch {
  var joined = stretch_of(batch)
  for stretch in @stretches_touching(batch) { joined = join(joined, stretch) }
  joined
}

// Returns the stretches that overlap the batch or are right beside it.
fn Archive.stretches_touching(self, batch: Batch) -> List<Stretch> {
  claim if @is_valid() { are_touching(result, batch, @history()) }

  before = @stretch_at(batch.first)
  later = stretches_between(@stretches, batch.first, batch.last() + 1)
  proof if @is_valid() { touching_found(before, later, batch, @history()) }
  if before.last + 1 >= batch.first { [before] + later } else { later }
}

// Returns the stretches that begin after one record, and no later than another.
fn stretches_between(stretches: Stretches, after: Int, through: Int) -> List<Stretch> {
  claim if are_keyed(stretches) {
    (every j in 0..result.size {
      every i in 0..j { result[i].first < result[j].first }
    })
      and (every found in result {
        after < found.first <= through and stretches.row(found.first) == found
      })
      and every key in after + 1..through + 1 {
        if stretches.row(key) is some(stretch) { result.has(stretch) }
      }
  }

  rows = stretches.all().after(after).through(through).to_list()
  prove every (key, stretch) in rows { after < key <= through and stretches.row(key) == stretch }
  prove every key: Int {
    if after < key <= through and stretches.row(key) is some(stretch) { rows.has((key, stretch)) }
  }

  prove every j in 0..rows.size {
    every i in 0..j { rows[i].0 < rows[j].0 }
  }

  rows.map(row => row.1)
}

// Puts one stretch in the place of the batch and those that touch it.
fn join_stretches(
  edit stretches: Stretches,
  batch: Batch,
  touching: [Stretch],
  was: ProofOnly<History>,
  now: ProofOnly<History>,
) {
  spec is_sound = are_stretches_of(old stretches, was)
    and are_touching(touching, batch, was)
    and now.adds(batch, was)
    and now.is_in_time_order()
  claim if is_sound { are_stretches_of(stretches, now) }

  var joined = stretch_of(batch)
  for at, stretch in touching {
    invariant every key: Int {
      stretches.row(key)
        == if any done in touching[..at] { done.first == key } {
          none
        } else {
          (old stretches).row(key)
        }
    }

    prove if is_sound {
      now.has(joined.first)
        and now.has(joined.last)
        and now.has(stretch.first)
        and now.has(stretch.last)
        and stretch.start == now.time(stretch.first)
        and stretch.end == now.time(stretch.last)
    }

    joined = join(joined, stretch)
    stretches.remove(stretch.first)
  }

  proof if is_sound { joined_is_stretch(joined, touching, batch, was, now) }
  stretches.insert(joined.first, joined)
  proof if is_sound {
    stretches_joined(old stretches, stretches, joined, touching, batch, was, now)
  }
}

fn stretch_of(batch: Batch) -> Stretch {
  Stretch { first: batch.first, last: batch.last(), start: batch.start(), end: batch.end() }
}

fn join(a: Stretch, b: Stretch) -> Stretch {
  Stretch {
    first: min(a.first, b.first),
    last: max(a.last, b.last),
    start: min(a.start, b.start),
    end: max(a.end, b.end),
  }
}
