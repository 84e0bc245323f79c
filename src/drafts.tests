import random
import ./records { Batch, Record }
import ./trace { Trace }
import ./model

fn Lane.all_spans(self) -> List<Span> { @spans_between(0, records.max_number) }

// Each record is early, late or lost. The late ones are all in one run, which is then redone.
fn compare_with_weaving(seed: u64, size: Size) {
  var rng = random.new(seed), before = Trace(), late = List<Batch>()
  all = model.random_records_on(edit rng, size)
  first = 1 + rng.below(size / 4)
  changed = Run { first, last: size - rng.below(size / 4) }
  highest_early = if rng.below(2) == 0 { size } else { changed.last }
  odds = 2 + rng.below(size / 4)
  for at, record in all {
    batch = Batch { first: at + 1, records: [record] }
    is_edge = batch.first == changed.first or batch.first == changed.last
    if is_edge or (changed.first < batch.first < changed.last and rng.below(odds) == 0) {
      late.push(batch)
    } else if batch.first <= highest_early and rng.below(odds) > 0 {
      _ = before.add(batch)
    }
  }

  var after = copy before
  for batch in late { _ = after.add(batch) }

  for task in 1..=model.task_count + 1 {
    arrived = late.filter(batch => batch.records[0].task == task).map(batch => batch.first)
    var draft = Draft(before.lane(u32(task)), changed, after.archive)
    while not draft.is_done() { _ = draft.redo_task(after.archive, u32(task), arrived) }
    expect draft.lane.all_spans() == after.lane(u32(task)).all_spans()
  }

  for processor in 0..=model.processor_count {
    var draft = Draft(before.processor_lane(u8(processor)), changed, after.archive)
    while not draft.is_done() { _ = draft.redo_processor(after.archive, u8(processor)) }
    expect draft.lane.all_spans() == after.processor_lane(u8(processor)).all_spans()
  }
}

test "redoing a run gives the spans that weaving in its records one by one does" (seed: u64) {
  compare_with_weaving(seed, size: 40)
}

test "redoing a run of many pieces gives the spans that weaving in its records does" {
  set_time_limit(120s)
  compare_with_weaving(u64(each(0..3)), size: 12_000)
}
