import random
import ./model { plain, Model }
import ./records { max_time, Batch, Record }

// There are more tasks than a report lists, and their times often tie.
fn compare_with_model(seed: u64, scale: Size) {
  var rng = random.new(seed)
  all = model.random_records_on(edit rng, 80 * scale)
    .map(record => { Record { ..record, task: u32(1 + rng.below(14)) } })

  var source = Trace(), expected = Model(all.size)
  for batch in model.random_batches(edit rng, all, scale) {
    _ = source.add(batch)
    expected.add(batch)
    from = rng.below(100 * scale)
    to = from + 1 + rng.below(60 * scale)
    for processor in 0..=model.processor_count {
      expect plain(report(source, u8(processor), from, to)) == expected.report(processor, from, to)
      expect plain(report(source, u8(processor), 0, to)) == expected.report(processor, 0, to)
    }
  }
}

test "reports agree with the model after each batch" (seed: u64) {
  set_time_limit(120s)
  compare_with_model(seed, scale: 1)
}

test "reports agree with the model in lanes of many nodes" {
  set_time_limit(120s)
  compare_with_model(u64(each(0..3)), scale: 80)
}

test "a report can span all of time, and leaves out a hold that took none" {
  var source = Trace()
  expect plain(report(source, 0, 0, max_time)) == (0, max_time, 0, [])

  runs = [(0, u32(1)), (0, 2), (max_time, 3)].map(((time, task)) => {
    Record { time, task, event: :run, processor: 0 }
  })

  _ = source.add(Batch { first: 1, records: runs })
  expect plain(report(source, 0, 0, max_time)) == (0, 0, 0, [(2, max_time)])
}
