// A rig's buffer has records in any order, each with its own number. The trace only takes batches
// of consecutive records, so a buffer is cut into those.
part proofs/buffers

import ./records { Batch, Number, Record }

pub data Entry { number: Number, record: Record } where number >= 1

// Whether the batches have each entry's record at its number, and no other records.
spec fn have_just(batches: [Batch], entries: [Entry]) -> Bool {
  (every entry in entries {
    any batch in batches { batch.record(entry.number) == entry.record }
  })
    and every batch in batches {
      every number in batch.first..batch.last() + 1 {
        any entry in entries {
          entry.number == number and batch.record(number) == entry.record
        }
      }
    }
}

// A number that's repeated begins another batch, which the archive then compares with the first.
pub fn cut(buffer: [Entry]) -> List<Batch> {
  claim have_just(result, buffer)

  sorted = buffer.sorted_by(entry => entry.number)
  var batches = List<Batch>(), start: Size = 0
  for at, entry in sorted {
    invariant start <= at and have_just(batches, sorted[..start])
    invariant start == at or at < sorted.size
    invariant every i in start..min(at + 1, sorted.size) {
      sorted[i].number == sorted[start].number + i - start
    }

    if sorted.get(at + 1)?.number == entry.number + 1 { continue }

    run = sorted[start..at + 1]
    batch = Batch { first: run[0].number, records: run.map(each => each.record) }
    proof one_more_run(batches, batch, sorted, start, at + 1)
    batches.push(batch)
    start = at + 1
  }

  batches
}
