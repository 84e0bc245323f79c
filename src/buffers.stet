// A rig's buffer has records in any order, each with its own number. The trace only takes batches
// of consecutive records, so a buffer is cut into those.
import ./records { Batch, Number, Record }

pub data Entry { number: Number, record: Record } where number >= 1

// A number that's repeated begins another batch, which the archive then compares with the first.
pub fn cut(buffer: [Entry]) -> List<Batch> {
  sorted = buffer.sorted_by(entry => entry.number)
  var batches = List<Batch>(), start: Size = 0
  for at, entry in sorted {
    if sorted.get(at + 1)?.number == entry.number + 1 { continue }

    run = sorted[start..at + 1]
    batches.push(Batch { first: run[0].number, records: run.map(each => each.record) })
    start = at + 1
  }

  batches
}
