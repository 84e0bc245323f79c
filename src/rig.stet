// Serves a test rig. Each request gets one reply, once what it sent is on disk.
import server/listener
import server/saved_state
import ./frames
import ./memory
import ./messages
import ./records { Batch }
import ./refusal { Refusal }
import ./requests { RigRequest }
import ./shortage
import ./state

const gaps_per_page = 1_000

pub fn serve(edit connection: listener.Connection) {
  loop {
    connection.mark_idle()
    body = frames.read_if_fits(edit connection, requests.max_rig_request_size)
    reply = shortage.or_refuse(() => respond(parse(body else fail Refusal.full))) catch refusal {
      // The client may be speaking another protocol, so nothing after a malformed frame is run.
      if refusal is :malformed { return connection.send(messages.refused(refusal)) }
      messages.refused(refusal)
    }

    shortage.catch_up_before_replying()
    connection.send(reply)
  }
}

// Sorting a buffer takes megabytes, which are only given back when the task that took them ends.
fn parse(body: [u8]) -> RigRequest { shortage.or_refuse(() => requests.parse_rig_request(body)) }

fn respond(request: RigRequest) -> List<u8> {
  // Records and names are confirmed only once the store has said that they're on disk.
  claim if succeeds and request is not :list_gaps(_) { saved_state.Database.change returned _ }

  match request {
    :add_records(batches) => add_records(batches)
    :list_gaps(after) => {
      saved = state.current()
      highest = saved.trace.archive.last_stretch().last
      messages.gaps(highest, saved.trace.archive.gaps_after(after, gaps_per_page))
    }
    :name_task(task, name) => {
      state.change(draft => draft.name_task(task, name))
      messages.done()
    }
  }
}

// It's all one change, so that it's saved and shown whole or not at all.
fn add_records(batches: [Batch]) -> List<u8> {
  loop {
    shortage.catch_up_before_adding()
    budget = memory.bytes_until_full()
    reply = state.change(draft => {
      if not draft.trace.is_caught_up() { return none }  // Another rig has just left a backlog.
      added = draft.add_records(batches, budget)
      some(messages.accepted(added, draft.trace.archive.complete_through()))
    })

    if reply is some(accepted) {
      // They're saved either way.
      shortage.or_refuse(() => state.compact_blocks(batches)) catch _ {}
      return accepted
    }
  }
}
