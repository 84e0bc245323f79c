// A client for the tests in scenes/. It's written from PROTOCOL.md, and shares no code with the
// server's parser or its messages.
import cursor { Cursor }
import server/scenarios { write_bytes }

// A column's time running, waiting and unknown, and whether it's flagged.
pub type Cell = (Int, Int, Int, Bool)

// A marker's wait. Each link is a time, the woken task and its waker.
pub data Stall { from: Int, to: Int, chain_end: Int, links: List<(Int, Int, Int)> }

// The time that was idle, unknown and unlisted, and each listed task with its time.
pub type Report = (Int, Int, Int, List<(Int, Int)>)

// A view's `rows` are its tasks, and then a 0 and its processors if it has any.
pub type Message =
  | done
  | refused(code: Int)
  | accepted(added: Int, complete_through: Int)
  | gaps(highest: Int, gaps: List<(Int, Int, Int, Int)>)
  | status(start: Int, end: Int, records: Int, missing: Int)
  | view(width: Int, from: Int, to: Int, limit: Int, rows: List<Int>)
  | row(row: Int, cells: List<(Int, Cell)>)
  | marked(id: Int)
  | marker(id: Int, at: Int, task: Int, author: Text, note: Text, stall: Stall?)
  | holders(id: Int, processor: Int, report: Report?)
  | unmarked(id: Int)
  | leader(name: Text, is_you: Bool)
  | no_leader
  | tasks(List<(Int, Int, Text)>)
  | processors(List<(Int, Int)>)
  | report(Report)
  | closed

pub fn frame(kind: u8, fields: [List<u8>]) -> List<u8> {
  body = concat([[kind], fields.join([])])
  concat([u32(body.size).be_bytes(), body])
}

pub fn int16(n: Int) -> List<u8> { copy u16(n).be_bytes()[..] }

pub fn int32(n: Int) -> List<u8> { copy u32(n).be_bytes()[..] }

pub fn int64(n: Int) -> List<u8> { copy u64(n).be_bytes()[..] }

pub fn text(words: Str) -> List<u8> { concat([[u8(words.size)], words]) }

pub fn hello(role: u8, token: Str) -> List<u8> { frame('H', [[1, role], text(token)]) }

pub fn record(time: Int, task: Int, event: u8, waker: Int = 0) -> List<u8> {
  concat([int64(time), int32(task), [event], int32(waker)])
}

pub fn add_records(first: Int, records: [List<u8>]) -> List<u8> {
  frame('R', [int64(first), records.join([])])
}

pub fn record_on(processor: Int, time: Int, task: Int, event: u8, waker: Int = 0) -> List<u8> {
  concat([record(time, task, event, waker), [u8(processor)]])
}

pub fn add_records_on(first: Int, records: [List<u8>]) -> List<u8> {
  frame('C', [int64(first), records.join([])])
}

// Each entry is a number, and a record that names a processor.
pub fn add_buffer(entries: [(Int, List<u8>)]) -> List<u8> {
  frame('B', entries.map(((number, sent)) => int64(number) + sent))
}

pub fn list_gaps(after: Int) -> List<u8> { frame('G', [int64(after)]) }

pub fn name_task(task: Int, name: Str) -> List<u8> { frame('N', [int32(task), text(name)]) }

pub fn list_tasks(after: Int) -> List<u8> { frame('T', [int32(after)]) }

pub fn list_processors() -> List<u8> { frame('P', []) }

pub fn report(processor: Int, from: Int, to: Int) -> List<u8> {
  frame('O', [[u8(processor)], int64(from), int64(to)])
}

pub fn look(width: Int, from: Int, to: Int, limit: Int, rows: [Int]) -> List<u8> {
  frame('V', view_fields(width, from, to, limit, rows))
}

pub fn lead(width: Int, from: Int, to: Int, limit: Int, rows: [Int]) -> List<u8> {
  frame('L', view_fields(width, from, to, limit, rows))
}

fn view_fields(width: Int, from: Int, to: Int, limit: Int, rows: [Int]) -> List<List<u8>> {
  [int16(width), int64(from), int64(to), int64(limit), rows.flat_map(int32)]
}

pub fn step_down() -> List<u8> { frame('D', []) }

pub fn follow(width: Int) -> List<u8> { frame('F', [int16(width)]) }

pub fn mark(task: Int, from: Int, to: Int, note: Str) -> List<u8> {
  frame('M', [int32(task), int64(from), int64(to), text(note)])
}

pub fn unmark(id: Int) -> List<u8> { frame('U', [int64(id)]) }

pub fn receive(connection: Str) -> List<Message> { send(connection, []) }

// Sends bytes on the named connection, which stays open, and returns what arrives in a second.
pub fn send(connection: Str, bytes: [u8]) -> List<Message> {
  reply = write_bytes(connection, bytes, 1s)
  var messages = read_messages(reply.bytes()) catch _ { panic("the server sent part of a frame") }
  if reply.is_closed() { messages.push(:closed) }
  messages
}

fn read_messages(received: [u8]) -> List<Message> {
  var input = cursor.new(received), messages = List<Message>()
  while not input.is_at_end() {
    size = input.be32()
    var body = cursor.new(input.bytes(size))
    messages.push(read_message(edit body))
    expect body.is_at_end()
  }

  messages
}

fn read_message(edit body: Cursor) -> Message {
  match body.u8() {
    'k' => :done
    'e' => :refused(body.u8())
    'a' => :accepted(body.be32(), read_int(edit body))
    'g' => :gaps(
      read_int(edit body),
      read_rest(edit body, item => {
        (read_int(edit item), read_int(edit item), read_int(edit item), read_int(edit item))
      }),
    )
    's' => :status(
      read_int(edit body),
      read_int(edit body),
      read_int(edit body),
      read_int(edit body),
    )
    'v' => :view(
      body.be16(),
      read_int(edit body),
      read_int(edit body),
      read_int(edit body),
      read_rest(edit body, item => Int(item.be32())),
    )
    'c' => :row(body.u8(), read_rest(edit body, item => (Int(item.be16()), read_cell(edit item))))
    'i' => :marked(read_int(edit body))
    'm' => :marker(
      read_int(edit body),
      read_int(edit body),
      body.be32(),
      read_text(edit body),
      read_text(edit body),
      if body.is_at_end() { none } else { read_stall(edit body) },
    )
    'h' => :holders(
      read_int(edit body),
      body.u8(),
      if body.is_at_end() { none } else { read_report(edit body) },
    )
    'u' => :unmarked(read_int(edit body))
    'l' if body.is_at_end() => :no_leader
    'l' => {
      is_you = body.u8() == 1
      :leader(read_text(edit body), is_you)
    }
    't' => :tasks(
      read_rest(edit body, item => (Int(item.be32()), read_int(edit item), read_text(edit item)))
    )
    'p' => :processors(read_rest(edit body, item => (Int(item.u8()), read_int(edit item))))
    'o' => :report(read_report(edit body))
    else => panic("the server sent an unknown kind of message")
  }
}

fn read_int(edit body: Cursor) -> Int { Int(body.be64()) }

fn read_cell(edit body: Cursor) -> Cell {
  (read_int(edit body), read_int(edit body), read_int(edit body), body.u8() == 1)
}

fn read_text(edit body: Cursor) -> Text {
  size = body.u8()
  body.bytes(size).utf8_lossy()
}

fn read_stall(edit body: Cursor) -> Stall {
  Stall {
    from: read_int(edit body),
    to: read_int(edit body),
    chain_end: body.u8(),
    links: read_rest(edit body, item => (read_int(edit item), Int(item.be32()), Int(item.be32()))),
  }
}

fn read_report(edit body: Cursor) -> Report {
  (
    read_int(edit body),
    read_int(edit body),
    read_int(edit body),
    read_rest(edit body, item => (Int(item.be32()), read_int(edit item))),
  )
}

fn read_rest<T: Owned>(
  edit body: Cursor,
  read_item: fn(edit Cursor) -> T fails cursor.Error,
) -> List<T> {
  var items = List<T>()
  while not body.is_at_end() { items.push(read_item(edit body)) }
  items
}
