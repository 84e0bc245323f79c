// Parses what clients send. PROTOCOL.md has the layout of each request.
import cursor { Cursor }
import ./frames { read_task, read_text }
import ./records { TaskId, TaskName }
import ./refusal { Refusal }

const protocol_version = 1

pub const max_hello_size = 512
pub const max_rig_request_size = 1_024

pub type Role = rig
pub data Hello { role: Role, token: Text }

pub fn parse_hello(body: [u8]) -> Hello {
  frames.parse(body, (kind, input) => {
    if kind != 'H' or input.u8() != protocol_version { fail Refusal.malformed }
    role = match input.u8() {
      'R' => Role.rig
      else => fail Refusal.malformed
    }

    Hello { role, token: read_text(edit input) }
  })
}

pub type RigRequest = name_task(task: TaskId, name: TaskName)

pub fn parse_rig_request(body: [u8]) -> RigRequest {
  frames.parse(body, (kind, input) => match kind {
    'N' => RigRequest.name_task(read_task(edit input), read_task_name(edit input))
    else => fail Refusal.malformed
  })
}

fn read_task_name(edit input: Cursor) -> TaskName {
  TaskName.of(read_text(edit input)) else fail Refusal.malformed
}
