import random
import ./records { max_time }

fn Row.update(edit self, first: Size, fresh: [Column]) -> List<Change> {
  earlier = copy self
  @put(first, fresh)
  @changes_since(earlier, Range { first, end: first + fresh.size })
}

test "only the columns that differ are sent" {
  idle = Column { running: 0, waiting: 0, unknown: 0, has_stall: false }
  stalled = Column { ..idle, has_stall: true }
  var shown = Row(4)
  expect shown.update(0, [idle, idle, idle]).size == 3
  expect shown.update(1, [idle, stalled, idle])
    == [Change { index: 2, column: stalled }, Change { index: 3, column: idle }]
  expect shown.update(0, [idle, idle, stalled, idle]).is_empty()
}

fn any_column(edit rng: random.Rng, longest: Int) -> Column {
  Column {
    running: longest * rng.below(2),
    waiting: longest * rng.below(2),
    unknown: longest * rng.below(2),
    has_stall: rng.below(2) == 0,
  }
}

test "a row of several pieces holds what a plain list would" (seed: u64) {
  var rng = random.new(seed)
  width = 1 + rng.below(3 * piece_size)
  var row = Row(width), plain = List<Column?>.filled(width, none)
  for longest in [1, max_time, 256] {
    first = rng.below(width)
    var fresh = List<Column>(), changes = List<Change>()
    for index in first..first + rng.below(width - first + 1) {
      column = any_column(edit rng, longest)
      fresh.push(column)
      if plain[index] != column { changes.push(Change { index, column }) }
      plain[index] = column
    }

    expect row.update(first, fresh) == changes
    expect List.filled_by(width, index => row.get(index)) == plain
  }
}
