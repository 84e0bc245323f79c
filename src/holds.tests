import random
import ./model { Holder, Model }
import ./spans { Window }

fn Trace.is_held(self, processor: Processor, end: Size) -> List<Bool?> {
  lane = @processor_lane(processor)
  List.filled_by(end, time => {
    summary = lane.summary(Window(time, time + 1, @end()))
    match (summary.running, summary.waiting, summary.asleep) {
      (0, 0, 0) => none
      (1, 0, 0) => some(true)
      (0, 0, 1) => some(false)
      else => panic("a processor is unknown, held or idle")
    }
  })
}

fn is_held(holder: Holder) -> Bool? {
  if holder is :unknown { none } else { holder is :task(_) }
}

fn compare_with_model(all: [records.Record], batches: [Batch], edit rng: random.Rng) {
  end = 2 * all.size
  var source = Trace(), expected = Model(all.size)
  for batch in batches {
    _ = source.add(batch)
    expected.add(batch)
    restarted = source.rebuilt()
    for processor in 0..=model.processor_count {
      held = expected.holders(processor, end).map(is_held)
      expect source.is_held(u8(processor), end) == held
      expect restarted.is_held(u8(processor), end) == held
    }

    expect source.held_times().map(each => (Int(each.processor), each.time))
      == expected.held_times()
    if rng.below(8) == 0 { source = restarted }
  }
}

test "processors agree with the model after each batch, and after a restart" (seed: u64) {
  set_time_limit(120s)
  var rng = random.new(seed)
  all = model.random_records_on(edit rng, 40)
  batches = model.random_batches(edit rng, all)
  compare_with_model(all, batches, edit rng)
}

test "processors of many nodes agree with the model as late records repair them" {
  set_time_limit(120s)
  var rng = random.new(u64(each(0..3)))
  all = model.random_records_on(edit rng, 4_800)
  batches = model.random_batches(edit rng, all, 120)
  compare_with_model(all, batches, edit rng)
}

// With few records for each task, a hold often ends long after the batch that began it.
test "long holds agree with the model when records arrive one at a time" (seed: u64) {
  set_time_limit(120s)
  var rng = random.new(seed)
  all = model.random_records_on(edit rng, 24)
    .map(record => { records.Record { ..record, task: u32(1 + rng.below(7)) } })

  var batches = List.filled_by(all.size, i => Batch { first: i + 1, records: [all[i]] })
  rng.shuffle(edit batches)
  compare_with_model(all, batches, edit rng)
}
