// The framing of the protocol, and the fields that its messages are made of. A frame is a four-byte
// size and then a body, whose first byte says what kind of message it is.
import cursor { Cursor }
import server/listener
import ./memory
import ./records { Number, TaskId, Time }
import ./refusal { Refusal }

const always_fits = 1_024

// Returns the next frame's body.
pub fn read(edit connection: listener.Connection, max_size: Size) -> List<u8> {
  size = read_size(edit connection, max_size)
  connection.read_exact(size)
}

// Passes over the frame and returns none if there's no memory for it, where `read` would wait for
// some and then end the connection.
pub fn read_if_fits(edit connection: listener.Connection, max_size: Size) -> List<u8>? {
  var left = read_size(edit connection, max_size), body = List<u8>()
  is_kept = left <= always_fits or memory.can_hold(left)
  if is_kept { body.reserve(left) }
  while left > 0 {
    if connection.buffered_size() == 0 { connection.fill_buffer() }
    count = min(left, connection.buffered_size())
    if is_kept { body.extend(connection.buffered()[..count]) }
    connection.skip(count)
    left -= count
  }

  if is_kept { body } else { none }
}

fn read_size(edit connection: listener.Connection, max_size: Size) -> Size {
  size = connection.read_exact(4).be32(0) else panic("four bytes were read")
  if size > max_size { fail listener.EndReason.too_long }
  size
}

// Reads a connection's first frame, but takes none of it until it's whole. A full listener only
// makes room by evicting a connection from which nothing has been taken.
pub fn read_first(edit connection: listener.Connection, max_size: Size) -> List<u8> {
  size = connection.peek(4).be32(0) else panic("four bytes have arrived")
  if size <= max_size { _ = connection.peek(4 + size) }
  read(edit connection, max_size)
}

pub fn build(kind: u8, write_fields: fn(edit List<u8>)) -> List<u8> {
  var frame: List<u8> = [0, 0, 0, 0, kind]
  write_fields(edit frame)
  size = u32(frame.size - 4)
  frame[..4].copy_from(size.be_bytes())
  frame
}

// Reads a body with `read_fields`, which has to use all of it.
pub fn parse<T: Owned>(
  body: [u8],
  read_fields: fn(u8, edit Cursor) -> T fails Refusal | cursor.Error,
) -> T fails Refusal {
  var input = cursor.new(body)
  message = {
    kind = input.u8()
    read_fields(kind, edit input)
  } catch cursor.Error(_) {
    fail Refusal.malformed
  }

  if not input.is_at_end() { fail Refusal.malformed }
  message
}

pub fn read_time(edit input: Cursor) -> Time { Time.of(input.be64()) else fail Refusal.malformed }

pub fn read_number(edit input: Cursor) -> Number {
  Number.of(input.be64()) else fail Refusal.malformed
}

pub fn read_task(edit input: Cursor) -> TaskId {
  TaskId.of(input.be32()) else fail Refusal.malformed
}

pub fn read_text(edit input: Cursor) -> Text {
  size = input.u8()
  input.bytes(size).utf8() else fail Refusal.malformed
}
