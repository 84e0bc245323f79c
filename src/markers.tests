import random
import ./model
import ./records { Batch, Record }
import ./state { State }

test "a viewer that catches up now and then has every marker, with its chain up to date" (
  seed: u64,
) {
  var rng = random.new(seed), saved = State.new(), seen = Seen()
  var shown = Map<Int, Marker>(), live_ids = Set<Int>()
  for batch in model.random_batches(edit rng, model.random_records(edit rng, 40)) {
    _ = saved.add_records(batch)
    from = rng.below(60)
    mark = Mark { task: u32(1 + rng.below(model.task_count)), from, to: from + 20, note: "" }
    _ = live_ids.add(saved.mark("ann", mark) catch _ { continue })
    if rng.below(3) == 0 and rng.choice(live_ids.keys()) is some(id) {
      saved.board.remove(id)
      live_ids.swap_remove(id)
    }

    if rng.below(2) == 0 { continue }
    for news in seen.catch_up(saved.board) {
      match news {
        :changed(id, marker) => shown[id] = marker
        :removed(id) => { expect shown.swap_remove(id) is not none }
      }
    }

    expect Set.of(shown.keys()) == live_ids
    for _, marker in shown {
      expect marker.stall == chains.find_stall(saved.trace, marker.task, marker.at, marker.at + 1)
    }
  }
}

test "the board has room for 1,000 markers, and doesn't use an id again" {
  var saved = State.new()
  wait = [Record { time: 0, task: 1, event: :preempt }, Record { time: 9, task: 1, event: :run }]
  _ = saved.add_records(Batch { first: 1, records: wait })
  mark = Mark { task: 1, from: 0, to: 9, note: "" }
  for id in 1..=1_000 { expect saved.mark("ann", mark) == id }

  expect saved.mark("ann", mark) fails :full
  saved.board.remove(1_000)
  expect saved.mark("ann", mark) == 1_001
}
