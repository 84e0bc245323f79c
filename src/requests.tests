import ./client { add_buffer, add_records, add_records_on, record, record_on }

fn largest_batches(extra: Int) -> [List<u8>; 2] {
  [
    add_records(1, List.filled(16_384 + extra, record(5, 7, 'R'))),
    add_records_on(1, List.filled(16_384 + extra, record_on(255, 5, 7, 'R'))),
  ]
}

test "a batch has 16,384 records at most, with processors or without" {
  for frame in largest_batches(0) {
    expect frame[4..].size <= max_rig_request_size
    expect parse_rig_request(frame[4..]) is :add_records([batch]) and batch.records.size == 16_384
  }

  for frame in largest_batches(1) { expect parse_rig_request(frame[4..]) fails :malformed }
}

test "a buffer has 16,384 records at most" {
  entry = (1, record_on(255, 5, 7, 'R'))
  largest = add_buffer(List.filled(16_384, entry))
  expect largest[4..].size <= max_rig_request_size
  expect parse_rig_request(largest[4..]) is :add_records(batches)
    and batches.sum(batch => batch.records.size) == 16_384
  expect parse_rig_request(add_buffer(List.filled(16_385, entry))[4..]) fails :malformed
}
