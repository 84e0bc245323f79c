import random
import ./model
import ./records { Batch, Record }
import ./state { State }

test "a viewer that catches up now and then has every marker, with its chain up to date" (
  seed: u64,
) {
  var rng = random.new(seed), saved = State.new(), seen = Seen()
  var shown = Map<Int, Marker>(), live_ids = Set<Int>()
  for batch in model.random_batches(edit rng, model.random_records(edit rng, 40)) {
    _ = saved.add_records([batch], budget: 1 << 30)
    from = rng.below(60)
    mark = Mark { task: u32(1 + rng.below(model.task_count)), from, to: from + 20, note: "" }
    _ = live_ids.add(saved.mark("ann", mark) catch _ { continue })
    if rng.below(3) == 0 and rng.choice(live_ids.keys()) is some(id) {
      saved.board.remove(id)
      live_ids.swap_remove(id)
    }

    if rng.below(2) == 0 { continue }
    for told in seen.take_news(saved.board) {
      match saved.board.news_of(told) {
        :changed(id, marker) => shown[id] = marker
        :removed(id) => { expect shown.swap_remove(id) is not none }
      }
    }

    expect Set.of(shown.keys()) == live_ids
    for _, marker in shown {
      expect marker.stall == chains.find_stall(saved.trace, marker.task, marker.at, marker.at + 1)
    }
  }
}

test "the board has room for 1,000 markers, and doesn't use an id again" {
  var saved = State.new()
  wait = [Record { time: 0, task: 1, event: :preempt }, Record { time: 9, task: 1, event: :run }]
  _ = saved.add_records([Batch { first: 1, records: wait }], budget: 1 << 30)
  mark = Mark { task: 1, from: 0, to: 9, note: "" }
  for id in 1..=1_000 { expect saved.mark("ann", mark) == id }

  expect saved.mark("ann", mark) fails :full
  saved.board.remove(1_000)
  expect saved.mark("ann", mark) == 1_001
}

test "each marker's report is that of its wait, as records arrive a few at a time" (seed: u64) {
  set_time_limit(120s)
  compare_markers_with_model(seed, batches_at_once: 1)
}

test "each marker is up to date after several batches that arrive together" (seed: u64) {
  set_time_limit(120s)
  compare_markers_with_model(seed, batches_at_once: 4)
}

// A marker is added at each instant as soon as it can be, so that late records meet many of them.
fn compare_markers_with_model(seed: u64, batches_at_once: Size) {
  var rng = random.new(seed), saved = State.new(), marked = Set<(Int, Int)>()
  all = model.random_records_on(edit rng, 30)
  var firsts = List.filled_by(all.size, i => i), expected = model.Model(all.size)
  rng.shuffle(edit firsts)
  for group in firsts.chunks(batches_at_once) {
    batches = group.map(first => Batch {
      first: first + 1,
      records: all[first..].first_items(1 + rng.below(3)),
    })

    _ = saved.add_records(batches, budget: 1 << 30)
    for batch in batches { expected.add(batch) }
    for row in saved.board.rows.all().values() {
      Marker { task, at, stall, report, .. } = row.marker
      expect stall == chains.find_stall(saved.trace, task, at, at + 1)
      if expected.explain(task, at, at + 1) is some(wait)
          and wait.processor is some(processor)
          and wait.to is some(to) {
        expect report is some(found)
          and model.plain(found) == expected.report(processor, wait.from, to)
      } else {
        expect report is none
      }
    }

    for task in 1..=model.task_count {
      for at in 0..saved.trace.end() by 3 {
        if marked.has((task, at)) { continue }
        _ = saved.mark("ann", Mark { task: u32(task), from: at, to: at + 1, note: "" }) catch _ {
          continue
        }

        marked.add((task, at))
      }
    }
  }
}

test "a request that leaves a backlog brings the markers up to date all the same" {
  var rng = random.new(u64(each(0..3))), spare = State.new()
  all = model.random_records_on(edit rng, 13_000)
  for first in [1, 12_501] {
    _ = spare.add_records([Batch { first, records: all[first - 1..][..500] }], budget: 1 << 30)
  }

  for at in [480, 490, 499, 12_500, 12_505, 12_510] {
    for task in 1..=model.task_count {
      mark = Mark { task: u32(task), from: all[at].time - 5, to: all[at].time + 5, note: "" }
      _ = spare.mark("ann", mark) catch _ {}
    }
  }

  var short = copy spare
  revision = spare.board.revision
  late = [Batch { first: 501, records: all[500..12_500] }]
  expect short.add_records(late, budget: 0) == spare.add_records(late, budget: 1 << 30)
  expect spare.trace.is_caught_up() and not short.trace.is_caught_up()
  expect short.board.revision > revision
  expect short.board.rows.all().to_list() == spare.board.rows.all().to_list()
}
