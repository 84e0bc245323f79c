// Parses what clients send. PROTOCOL.md has the layout of each request.
must only panic explicitly

import cursor { Cursor }
import ./buffers { Entry }
import ./columns { View, Width }
import ./frames { read_number, read_task, read_text, read_time }
import ./markers { Mark, MarkerId, Note }
import ./records { Batch, Event, Name, Number, Processor, Record, TaskId, Time }
import ./refusal { Refusal }

const protocol_version = 1
const buffer_entry_size = 26

pub const max_hello_size = 512
pub const max_rig_request_size = 1 + buffer_entry_size * records.max_batch_size
pub const max_viewer_request_size = 512

pub type Role = rig | viewer
pub data Hello { role: Role, token: Text }

pub fn parse_hello(body: [u8]) -> Hello {
  frames.parse(body, (kind, input) => {
    if kind != 'H' or input.u8() != protocol_version { fail Refusal.malformed }
    role = match input.u8() {
      'R' => Role.rig
      'V' => Role.viewer
      else => fail Refusal.malformed
    }

    Hello { role, token: read_text(edit input) }
  })
}

pub type RigRequest =
  | add_records(batches: List<Batch>)
  | list_gaps(after: Number)
  | name_task(task: TaskId, name: Name)

pub fn parse_rig_request(body: [u8]) -> RigRequest {
  frames.parse(body, (kind, input) => match kind {
    'R' | 'C' => RigRequest.add_records([read_batch(edit input, has_processors: kind == 'C')])
    'B' => RigRequest.add_records(buffers.cut(read_buffer(edit input)))
    'G' => RigRequest.list_gaps(read_number(edit input))
    'N' => RigRequest.name_task(read_task(edit input), read_task_name(edit input))
    else => fail Refusal.malformed
  })
}

fn read_batch(edit input: Cursor, has_processors: Bool) -> Batch {
  first = read_number(edit input)
  var batch = List<Record>()
  while not input.is_at_end() { batch.push(read_record(edit input, has_processors)) }

  if not (1 <= batch.size <= records.max_batch_size) { fail Refusal.malformed }
  if first == 0 or first + batch.size - 1 > records.max_number { fail Refusal.malformed }

  Batch { first, records: batch }
}

fn read_buffer(edit input: Cursor) -> List<Entry> {
  var buffer = List<Entry>()
  while not input.is_at_end() {
    number = read_number(edit input)
    if number == 0 { fail Refusal.malformed }
    buffer.push(Entry { number, record: read_record(edit input, has_processor: true) })
  }

  if not (1 <= buffer.size <= records.max_batch_size) { fail Refusal.malformed }
  buffer
}

fn read_record(edit input: Cursor, has_processor: Bool) -> Record {
  time = read_time(edit input)
  task = read_task(edit input)
  event = read_event(edit input)
  processor: Processor? = if has_processor { input.u8() } else { none }
  Record { time, task, event, processor }
}

fn read_event(edit input: Cursor) -> Event {
  match (input.u8(), input.be32()) {
    ('W', waker) => :wake(TaskId.of(waker))
    ('R', 0) => :run
    ('S', 0) => :sleep
    ('P', 0) => :preempt
    else => fail Refusal.malformed
  }
}

fn read_task_name(edit input: Cursor) -> Name {
  Name.of(read_text(edit input)) else fail Refusal.malformed
}

pub type ViewerRequest =
  | list_tasks(after: u32)
  | list_processors
  | report(processor: Processor, from: Time, to: Time)
  | look(width: Width, view: View)
  | lead(width: Width, view: View)
  | step_down
  | follow(Width)
  | mark(Mark)
  | unmark(MarkerId)

pub fn parse_viewer_request(body: [u8]) -> ViewerRequest {
  frames.parse(body, (kind, input) => match kind {
    'T' => ViewerRequest.list_tasks(input.be32())
    'P' => ViewerRequest.list_processors
    'O' => read_report_request(edit input)
    'V' => ViewerRequest.look(read_width(edit input), read_view(edit input))
    'L' => ViewerRequest.lead(read_width(edit input), read_view(edit input))
    'D' => ViewerRequest.step_down
    'F' => ViewerRequest.follow(read_width(edit input))
    'M' => ViewerRequest.mark(read_mark(edit input))
    'U' => ViewerRequest.unmark(read_number(edit input))
    else => fail Refusal.malformed
  })
}

fn read_report_request(edit input: Cursor) -> ViewerRequest {
  processor = input.u8()
  from = read_time(edit input)
  to = read_time(edit input)
  if from >= to { fail Refusal.malformed }
  :report(processor, from, to)
}

fn read_width(edit input: Cursor) -> Width { Width.of(input.be16()) else fail Refusal.malformed }

fn read_view(edit input: Cursor) -> View {
  from = read_time(edit input)
  to = read_time(edit input)
  stall_limit = read_time(edit input)
  var tasks = List<TaskId>(), processors = List<Processor>()
  while not input.is_at_end() {
    match TaskId.of(input.be32()) {
      some(task) => tasks.push(task)
      none => processors = read_processors(edit input)
    }
  }

  if from >= to or tasks.size + processors.size > columns.max_rows { fail Refusal.malformed }
  View { from, to, stall_limit, tasks, processors }
}

// Reads the rest of a view, after the 0 that ends its tasks.
fn read_processors(edit input: Cursor) -> List<Processor> {
  var processors = List<Processor>()
  loop {
    processors.push(Processor.of(input.be32()) else fail Refusal.malformed)
    if input.is_at_end() { return processors }
  }
}

fn read_mark(edit input: Cursor) -> Mark {
  task = read_task(edit input)
  from = read_time(edit input)
  to = read_time(edit input)
  note = Note.of(read_text(edit input)) else fail Refusal.malformed
  if from >= to { fail Refusal.malformed }
  Mark { task, from, to, note }
}
