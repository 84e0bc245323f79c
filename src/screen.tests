// What a viewer has on its screen, after it has applied every update as PROTOCOL.md says.
import ./client { Message }
import ./columns { Column }

// Apart from the rows, it keeps the latest message of each kind.
pub data Screen {
  view: Message? = none,
  rows: List<List<Column?>> = [],
  status: Message? = none,
  leader: Message = :no_leader,
  markers: Map<Int, List<Message>> = Map(),  // Each is an `m`, and any `h` that followed it.
}

// Applies the updates, and returns the replies among them. It fails the test if a column, a view, a
// leader or a marker is sent that the viewer already has.
pub fn Screen.apply(edit self, messages: [Message]) -> List<Message> {
  var replies = List<Message>()
  for at, message in messages {
    match message {
      :view(width, _, _, _, rows) => {
        expect @view != message
        @view = message
        row_count = if rows.has(0) { rows.size - 1 } else { rows.size }
        @rows = List.filled_by(row_count, _ => List<Column?>.filled(width, none))
      }
      :row(row, cells) => for (index, (running, waiting, unknown, has_stall)) in cells {
        column = Column { running, waiting, unknown, has_stall }
        expect @rows[row][index] != column
        @rows[row][index] = column
      }
      :status(..) => @status = message
      :leader(..) | :no_leader => {
        expect @leader != message
        @leader = message
      }
      :marker(id, ..) => {
        size = if messages.get(at + 1) is some(:holders(..)) { 2 } else { 1 }
        marker = copy messages[at..at + size]
        expect @markers.put(id, marker) != marker
      }
      :holders(id, ..) => {
        expect messages.get(at - 1) is some(:marker(marked, ..)) and marked == id
      }
      :unmarked(id) => { expect @markers.swap_remove(id) is not none }
      else => replies.push(message)
    }
  }

  replies
}

// Shows each column as all unknown (?), running (#), asleep (.), waiting (w) or waiting and flagged
// (!), or else as a mixture (~).
pub fn Screen.signs(self) -> List<Text> {
  some(:view(width, from, to, ..)) = @view else panic("the viewer has a view")
  size = (to - from) / width
  @rows.map(row => row.map(column => sign(column else panic("each was sent"), size)).join(""))
}

fn sign(column: Column, size: Int) -> Text {
  match (column.running, column.waiting, column.unknown, column.has_stall) {
    (0, 0, 0, false) => "."
    (0, 0, unknown, false) if unknown == size => "?"
    (running, 0, 0, false) if running == size => "#"
    (0, waiting, 0, false) if waiting == size => "w"
    (0, waiting, 0, true) if waiting == size => "!"
    else => "~"
  }
}
