// Parses what clients send. PROTOCOL.md has the layout of each request.
import cursor { Cursor }
import ./frames { read_task, read_text }
import ./records { TaskId, TaskName }
import ./refusal { Refusal }

pub const max_rig_request_size = 1_024

pub type RigRequest = name_task(task: TaskId, name: TaskName)

pub fn parse_rig_request(body: [u8]) -> RigRequest {
  frames.parse(body, (kind, input) => match kind {
    'N' => RigRequest.name_task(read_task(edit input), read_task_name(edit input))
    else => fail Refusal.malformed
  })
}

fn read_task_name(edit input: Cursor) -> TaskName {
  TaskName.of(read_text(edit input)) else fail Refusal.malformed
}
