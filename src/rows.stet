// The columns that a viewer has of one row.
//
// Once the trace is full, the runtime lets a viewer's task hold very little. So the columns are
// frozen, which counts them with the trace and not with the task. They're packed too, so that they
// take little of the trace's room.
import ./columns { Change, Column, Range, Width }
import ./packed { Natural, Packed }

// An update packs whole pieces again, and most updates redraw only a column or two. With fewer than
// 256 columns, a piece's choices take a byte each.
const piece_size = 240

// Many columns are alike, as when a task sleeps, so a piece holds each different one once. A
// column's choice is its place among those, counted from 1, or 0 if it hasn't been sent.
type Piece { choices: Packed, palette: Palette }

spec fn Piece.column(self, at: Int) -> Column? {
  choice = @choices.number(at)
  if choice == 0 { none } else { @palette.column(choice - 1) }
}

fn Piece.new(held: [Column?]) -> Piece {
  claim every at, column in held { result.column(at) == column }

  var different = Set<Column>()
  for sent in held {
    if sent is some(column) { different.add(column) }
  }

  choices = held.map(sent => choice_of(sent, different))
  Piece { choices: Packed(choices), palette: Palette(different.keys()) }
}

fn choice_of(sent: Column?, different: Set<Column>) -> Natural {
  column = sent else return 0
  1 + (different.position(column) else panic("the set has every column"))
}

fn Piece.get(self, at: Size) -> Column? {
  claim result == @column(at)

  choice = @choices.get(at)
  if choice == 0 { none } else { @palette.get(choice - 1) }
}

// Each of `waits` is twice the waiting time, and 1 more for a stall.
type Palette { running: Packed, waits: Packed, unknown: Packed }

spec fn Palette.column(self, at: Int) -> Column {
  column_of(@running.number(at), @waits.number(at), @unknown.number(at))
}

fn Palette.new(held: [Column]) -> Palette {
  claim every at, column in held { result.column(at) == column }

  Palette {
    running: Packed(held.map(column => Natural(column.running))),
    waits: Packed(held.map(column => Natural(2 * column.waiting + Int(column.has_stall)))),
    unknown: Packed(held.map(column => Natural(column.unknown))),
  }
}

fn Palette.get(self, at: Size) -> Column {
  claim result == @column(at)

  column_of(@running.get(at), @waits.get(at), @unknown.get(at))
}

fn column_of(running: Natural, wait: Natural, unknown: Natural) -> Column {
  Column { running, waiting: wait / 2, unknown, has_stall: wait % 2 == 1 }
}

pub type Row { width: Width, pieces: List<Frozen<Piece>> }
  claim @width <= piece_size * @pieces.size

pub spec fn Row.columns(self) -> [Column?] {
  claim result.size == @width and every index in 0..@width { result[index] == @column(index) }

  range_list(0, @width).map(index => @column(index))
}

spec fn Row.column(self, index: Int) -> Column? {
  (try @pieces.get(index / piece_size)).column(index % piece_size)
}

pub fn Row.new(width: Width) -> Row {
  claim result.columns().size == width and every column in result.columns() { column is none }

  blank = Frozen.of(Piece(List<Column?>.filled(piece_size, none)))
  Row { width, pieces: List.filled(width.ceil_div(piece_size), blank) }
}

fn Row.get(self, index: Size) -> Column? {
  claim result == @column(index)

  @pieces[index / piece_size].get(index % piece_size)
}

// Replaces the columns from `first` on with these.
pub fn Row.put(edit self, first: Size, fresh: [Column]) {
  require first + fresh.size <= @width
  spec was = old @columns()
  claim @columns().size == was.size and @columns()[..first] == was[..first]
  claim @columns()[first + fresh.size..] == was[first + fresh.size..]
  claim every offset, column in fresh { @columns()[first + offset] == column }

  @repack(first, fresh)
}

fn Row.repack(edit self, first: Size, fresh: [Column]) {
  claim @width == old @width
  claim every index in 0..@width {
    @column(index) == (fresh.get(index - first) else (old self).column(index))
  }

  for at in first / piece_size..(first + fresh.size).ceil_div(piece_size) {
    invariant every index in 0..@width {
      was = (old self).column(index)
      @column(index)
        == if index / piece_size < at { fresh.get(index - first) else was } else { was }
    }

    start = at * piece_size
    size = min(piece_size, @width - start)
    held = List.filled_by(size, i => copy fresh.get(start + i - first) else @get(start + i))

    // The earlier row is held until the changes have been sent, so the two share what they can.
    piece = Piece(held)
    if piece != @pieces[at].value { @pieces[at] = Frozen.of(piece) }
  }
}

// Returns what to send a viewer that has the earlier row, for this range of it.
pub fn Row.changes_since(self, earlier: Row, range: Range) -> List<Change> {
  require range.end <= @width and range.end <= earlier.width

  // **Updates.** Each column that's sent has changed, and each that has changed is sent.
  claim every change in result {
    range.has(change.index)
      and @columns()[change.index] == change.column
      and earlier.columns()[change.index] != change.column
  }

  claim every index in range.first..range.end {
    @columns()[index] == earlier.columns()[index] or any change in result { change.index == index }
  }

  var changes = List<Change>()
  for index in range.first..range.end {
    column = @get(index) else panic("the range has been drawn")
    if earlier.get(index) != column { changes.push(Change { index, column }) }
  }

  changes
}
