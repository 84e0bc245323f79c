import random

// In these tests, record n is at time 10 * n unless it says otherwise.
fn record_at(time: Int) -> Record { Record { time, task: 1, event: :run } }

fn numbered(first: Int, last: Int) -> Batch {
  Batch { first, records: List.filled_by(last - first + 1, i => record_at(10 * (first + i))) }
}

type Small = Int where 1 <= it <= 12

test "the archive holds each record that was sent once, and lists the rest as gaps" (
  batches: List<(Small, Small)>,
  after: Small,
) {
  var archive = Archive(), sent = Set<Int>()
  for (first, size) in batches {
    count_before = sent.size
    for number in 3 * first - 2..3 * first - 2 + size { sent.add(number) }
    expect archive.add(numbered(3 * first - 2, 3 * first - 3 + size)) == sent.size - count_before
  }

  highest = sent.keys().max() else 0
  missing = List.filled_by(highest, i => i + 1).filter(number => not sent.has(number))
  gaps = archive.gaps_after(0, 100)
  expect gaps.flat_map(gap => List.filled_by(gap.last - gap.first + 1, i => gap.first + i))
    == missing
  expect gaps.all(gap => gap.start == 10 * (gap.first - 1) and gap.end == 10 * (gap.last + 1))
  expect archive.gaps_after(after, 2) == gaps.filter(gap => gap.last > after).first_items(2)
  expect archive.complete_through() == (missing.first() else highest + 1) - 1
  expect archive.record_count == sent.size

  held = archive.blocks.all()
    .values()
    .flat_map(block => List.filled_by(block.records.size, at => block.record(at)))
  expect held == sent.keys().sorted().map(number => record_at(10 * number))
}

test "a batch that contradicts the archive is refused" {
  var archive = Archive()
  for batch in [numbered(1, 3), numbered(6, 7)] { _ = archive.add(batch) }

  expect archive.add(Batch { first: 4, records: [record_at(29)] }) fails :out_of_order
  expect archive.add(Batch { first: 4, records: [record_at(61)] }) fails :out_of_order
  expect archive.add(Batch { first: 9, records: [record_at(69)] }) fails :out_of_order
  expect archive.add(Batch {
    first: 8,
    records: [record_at(81), record_at(80)],
  }) fails :out_of_order

  expect archive.add(Batch { first: 3, records: [record_at(31), record_at(40)] }) fails :conflict
  expect archive.add(Batch { first: 5, records: [record_at(50), record_at(59)] }) fails :conflict
  expect archive.record_count == 5

  // Records may share a time.
  expect archive.add(Batch { first: 4, records: [record_at(30), record_at(60)] }) == 2
}

test "the store's rule allows new records, but not a change to old ones" {
  var before = Archive()
  _ = before.add(numbered(1, 3))
  var after = copy before
  _ = after.add(numbered(2, 5))
  expect after.keeps_records_of(before)

  after.blocks.put(1, Block(numbered(1, 2).records))
  expect not after.keeps_records_of(before)
}

test "small blocks are read back together, up to a gap or 2,048 records" {
  var archive = Archive()
  for (first, last) in [(3, 3), (1, 2), (4, 4), (6, 6), (7, 2_053), (2_054, 2_055)] {
    _ = archive.add(numbered(first, last))
  }

  expect archive.batch_after(0) == numbered(1, 4)
  expect archive.batch_after(4) == numbered(6, 2_053)
  expect archive.batch_after(2_053) == numbered(2_054, 2_055)
  expect archive.batch_after(2_055) is none
}

test "compacting blocks keeps every record, and leaves few blocks where none is missing" (
  seed: u64,
) {
  var rng = random.new(seed), archive = Archive(), batches = List<Batch>(), first = 1
  while first < 300 {
    last = first + if rng.below(40) == 0 { rng.below(50) } else { rng.below(2) }
    if rng.below(100) > 0 { batches.push(numbered(first, last)) }
    first = last + 1
  }

  rng.shuffle(edit batches)
  for request in batches.chunks(1 + rng.below(50)) {
    for batch in request { _ = archive.add(batch) }
    before = archive.records_between(1, 400)
    for group in archive.scattered_groups(request) { archive.compact_blocks(group) }
    expect archive.records_between(1, 400) == before
  }

  for group in 0..400 by 32 {
    if archive.stretch_at(group).last >= group + 31 {
      expect archive.blocks.all().from(group).before(group + 32).count() < 8
    }
  }
}

test "the store's rule allows blocks to be compacted, but not removed" {
  var before = Archive()
  for number in 1..=40 { _ = before.add(numbered(number, number)) }
  var after = copy before
  after.compact_blocks(0)
  expect after.blocks.size() == 11 and after.keeps_records_of(before)

  after.blocks.remove(35)
  expect not after.keeps_records_of(before)
}
