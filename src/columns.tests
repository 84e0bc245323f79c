import random
import ./model { Model }
import ./records { Batch, Event, Record }
import ./trace { Trace }

fn trace_of(sent: [(Int, Event)]) -> Trace {
  var made = Trace()
  batch = sent.map(((time, event)) => Record { time, task: 1, event })
  expect made.add(Batch { first: 1, records: batch }) == sent.size
  made
}

fn row(from: Trace, view: View, width: Width) -> List<Column> {
  draw(from.lane(view.tasks[0]), from.end(), view, width, all_columns(width))
}

test "a stall is flagged when it's narrower than a column, or split among columns" {
  recorded =
    trace_of([(100, :preempt), (105, :run), (998, :preempt), (1_004, :run), (2_000, :sleep)])
  view = View { from: 0, to: 2_000, stall_limit: 5, tasks: [1] }
  expect row(recorded, view, 1).map(column => column.has_stall) == [true]

  // The first wait only reaches the limit.
  expect row(recorded, view, 4).map(column => column.has_stall) == [false, true, true, false]

  sliver = View { ..view, from: 1_003, to: 1_005 }
  expect row(recorded, sliver, 2).map(column => column.has_stall) == [true, false]
}

test "running time adds up at any width, in the longest and shortest views" {
  recorded = trace_of([(3, :run), (records.max_time - 4, :preempt), (records.max_time, :run)])
  width = each(1, 3, 1_000, max_width)
  widest = View { from: 0, to: records.max_time, stall_limit: 3, tasks: [1] }
  columns = row(recorded, widest, width)
  expect columns.sum(column => column.running) == records.max_time - 7
  expect columns.count(column => column.has_stall) == 1 and columns[width - 1].has_stall
  expect row(recorded, View { ..widest, to: 5 }, width).sum(column => column.running) == 2
}

test "rows agree with the model, and new records leave settled and unreached columns alone" (
  seed: u64,
) {
  var rng = random.new(seed)
  all = model.random_records(edit rng, 40)
  from = rng.below(40)
  view = View { from, to: from + 1 + rng.below(40), stall_limit: rng.below(8), tasks: [1] }
  width = 1 + rng.below(50)
  var recorded = Trace(), expected = Model(all.size)
  for batch in model.random_batches(edit rng, all) {
    before = row(recorded, view, width)
    settled = view.first_unsettled(width, recorded.end())
    late_batches = recorded.late_batches
    _ = recorded.add(batch)
    expected.add(batch)

    after = row(recorded, view, width)
    expect after == expected.row(1, view, width)
    reached = view.reached_from(width, 0, recorded.end()).end
    expect after[reached..] == before[reached..]
    if recorded.late_batches == late_batches { expect after[..settled] == before[..settled] }
  }
}
