fn entry(number: Int) -> Entry {
  Entry { number, record: Record { time: number, task: 1, event: :run } }
}

test "a buffer is cut only where a number is skipped or repeated" {
  highest = records.max_number
  batches = cut([9, highest, 4, 1, 5, 3, 4, highest - 1].map(entry))
  expect batches.map(batch => (batch.first, batch.records.map(record => record.time)))
    == [(1, [1]), (3, [3, 4]), (4, [4, 5]), (9, [9]), (highest - 1, [highest - 1, highest])]
}
