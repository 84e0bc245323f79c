// What a viewer has on its screen, after it has applied every update as PROTOCOL.md says.
import ./client { Message }
import ./columns { Column }

// Apart from the rows, it keeps the latest message of each kind.
pub data Screen {
  view: Message? = none,
  rows: List<List<Column?>> = [],
  status: Message? = none,
  leader: Message = :no_leader,
  markers: Map<Int, Message> = Map(),
}

// Applies the updates, and returns the replies among them. It fails the test if a column, a view, a
// leader or a marker is sent that the viewer already has.
pub fn Screen.apply(edit self, messages: [Message]) -> List<Message> {
  var replies = List<Message>()
  for message in messages {
    match message {
      :view(width, _, _, _, tasks) => {
        expect @view != message
        @view = message
        @rows = tasks.map(_ => List<Column?>.filled(width, none))
      }
      :row(row, cells) => for (index, (running, waiting, unknown, has_stall)) in cells {
        column = Column { running, waiting, unknown, has_stall }
        expect @rows[row][index] != column
        @rows[row][index] = column
      }
      :status(..) => @status = message
      :leader(..) | :no_leader => {
        expect @leader != message
        @leader = message
      }
      :marker(id, ..) => { expect @markers.put(id, message) != message }
      :unmarked(id) => { expect @markers.swap_remove(id) is not none }
      else => replies.push(message)
    }
  }

  replies
}
