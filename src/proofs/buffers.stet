// Why cutting a buffer neither loses a record nor makes one up.
part of buffers

proof fn one_more_run(batches: [Batch], batch: Batch, entries: [Entry], start: Size, end: Size) {
  require end == start + batch.records.size and end <= entries.size
  require have_just(batches, entries[..start])
  require every i in start..end {
    entries[i].number == batch.first + i - start and entries[i].record == batch.records[i - start]
  }

  claim have_just(batches + [batch], entries[..end])

  prove every number in batch.first..batch.last() + 1 {
    any entry in entries[..end] {
      entry.number == number and batch.record(number) == entry.record
    }
  } by {
    prove entries[..end][start + number - batch.first].number == number
  }
}
