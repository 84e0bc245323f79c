// Random sessions, in which the server has to agree with the slow models.
import random
import server/scenarios
import ../client {
  add_buffer, add_records, add_records_on, follow, lead, list_processors, look, mark, receive,
  record, report, send, step_down, unmark, Message,
}
import ../columns { View }
import ../main { connect_rig, connect_viewer, rig_sends, with_server }
import ../meeting { Meeting }
import ../model { Model }
import ../records { Batch, Record, TaskId }
import ../screen { Screen }

with scenarios

const viewer_names: List<Text> = ["ann", "bo", "cy"]

type Action =
  | send_records
  | send_buffer
  | list_processors
  | report
  | look
  | lead
  | step_down
  | follow
  | mark
  | unmark
  | reconnect
  | restart

// How often each action is drawn.
table weight(action: Action) -> Size {
  :send_records                       => 5
  :send_buffer or :look or :mark      => 3
  :lead or :follow or :report         => 2
  :step_down or :unmark or :reconnect => 1
  :restart or :list_processors        => 1
}

fn encode(sent: Record) -> List<u8> {
  fields = match sent.event {
    :wake(waker) => record(sent.time, sent.task, 'W', waker else 0)
    :run => record(sent.time, sent.task, 'R')
    :sleep => record(sent.time, sent.task, 'S')
    :preempt => record(sent.time, sent.task, 'P')
  }

  if sent.processor is some(on) { fields + [on] } else { fields }
}

// Cuts a batch wherever its records start or stop naming processors.
fn cut_by_kind(batch: Batch) -> List<Batch> {
  var parts = List<Batch>(), first = batch.first
  for run in batch.records.chunks_by(sent => sent.processor is none) {
    parts.push(Batch { first, records: run })
    first += run.size
  }

  parts
}

fn encode_batch(batch: Batch) -> List<u8> {
  encoded = batch.records.map(encode)
  if batch.records[0].processor is none {
    add_records(batch.first, encoded)
  } else {
    add_records_on(batch.first, encoded)
  }
}

fn join(name: Str, edit expected: Meeting, edit screens: Map<Text, Screen>) {
  expected.connect(name)
  screens[name] = Screen {}
  expect screens[name].apply(connect_viewer(name)).is_empty()
}

// Sends the buffer, unless it's empty, to both the server and the model.
fn compare_buffer(buffer: [(Int, Record)], edit expected: Meeting) {
  if buffer.is_empty() { return }
  replies = send("rig", add_buffer(buffer.map(((number, sent)) => (number, encode(sent)))))
  right = expected.add_buffer(buffer)
  expect replies[..] is [reply] and right.has(reply)
}

// Makes up a viewer's request and runs it on the model. Returns it with the model's reply.
fn draw_request(
  action: Action,
  name: Str,
  edit expected: Meeting,
  edit rng: random.Rng,
) -> (List<u8>, Message) {
  (from, width, limit) = (rng.below(50), 1 + rng.below(20), rng.below(8))
  to = from + 1 + rng.below(50)
  view = View {
    from,
    to,
    stall_limit: limit,
    tasks: List.filled_by(rng.below(4), _ => TaskId(1 + rng.below(model.task_count + 1))),
    processors: List.filled_by(rng.below(3), _ => u8(rng.below(model.processor_count + 1))),
  }

  shown = meeting.rows_of(view)
  match action {
    :list_processors => (list_processors(), expected.list_processors())
    :report => {
      processor = rng.below(model.processor_count + 1)
      (report(processor, from, to), expected.report(processor, from, to))
    }
    :look => {
      expected.look(name, view, width)
      (look(width, from, to, limit, shown), :done)
    }
    :lead => {
      expected.lead(name, view, width)
      (lead(width, from, to, limit, shown), :done)
    }
    :step_down => {
      expected.step_down(name)
      (step_down(), :done)
    }
    :follow => {
      expected.follow(name, width)
      (follow(width), :done)
    }
    :mark => {
      task = 1 + rng.below(model.task_count)
      (mark(task, from, to, ""), expected.mark(name, task, from, to))
    }
    :unmark => {
      id = rng.below(4)
      (unmark(id), expected.unmark(id))
    }
    :send_records | :send_buffer | :reconnect | :restart => panic("that isn't a viewer's request")
  }
}

test "a viewer that applies each update has the model's picture, however the records arrive" {
  var rng = random.new(u64(each(0..25)))
  all = model.random_records(edit rng, 40)
  view = View {
    from: rng.below(10),
    to: 50 + rng.below(30),
    stall_limit: rng.below(8),
    tasks: [1, 2, 3, 4],
  }

  width = 1 + rng.below(40)
  with_server(() => {
    var expected = Model(all.size), shown = Screen {}
    _ = connect_viewer("ann")
    _ = shown.apply(send("ann", look(width, view.from, view.to, view.stall_limit, [1, 2, 3, 4])))
    for batch in model.random_batches(edit rng, all) {
      rig_sends(batch.first, batch.records.map(encode))
      expected.add(batch)
      _ = shown.apply(receive("ann"))
      for row, task in view.tasks {
        expect shown.rows[row].filter_map(column => column) == expected.row(task, view, width)
      }
    }
  })
}

test "three viewers agree with the model as they lead, follow and mark, and across restarts" (
  seed: u64,
) {
  set_time_limit(120s)
  var rng = random.new(seed)
  all = model.random_records_on(edit rng, 40)
  batches = model.random_batches(edit rng, all).flat_map(cut_by_kind)
  actions = Action.all.flat_map(action => List.filled(weight(action), action))
  with_server(() => {
    var expected = Meeting(40), screens = Map<Text, Screen>(), sent = 0
    for name in viewer_names { join(name, edit expected, edit screens) }
    while sent < batches.size {
      name = viewer_names[rng.below(viewer_names.size)]
      match actions[rng.below(actions.size)] {
        :send_records => {
          batch = batches[sent]
          sent += 1
          expect send("rig", encode_batch(batch)) == [expected.add_records(batch)]
        }
        :send_buffer => compare_buffer(model.random_buffer(edit rng, all), edit expected)
        :reconnect => {
          scenarios.close(name)
          join(name, edit expected, edit screens)
        }
        :restart => {
          if rng.below(2) == 0 { scenarios.kill() } else { scenarios.power_loss() }
          for connection in viewer_names + ["rig"] { scenarios.close(connection) }
          scenarios.start([])
          expected.restart()
          connect_rig("rig")
          for viewer in viewer_names { join(viewer, edit expected, edit screens) }
        }
        action => {
          (request, reply) = draw_request(action, name, edit expected, edit rng)
          expect screens[name].apply(send(name, request)) == [reply]
        }
      }

      for viewer in viewer_names {
        expect screens[viewer].apply(receive(viewer)).is_empty()
        expect screens[viewer] == expected.screen_of(viewer)
      }
    }
  })
}

// Each record is made up by itself, so many tie with others, conflict or are out of order.
test "buffers are refused just when the model refuses them, and then change nothing" (seed: u64) {
  set_time_limit(120s)
  var rng = random.new(seed)
  with_server(() => {
    var expected = Meeting(24), screens = Map<Text, Screen>()
    join("ann", edit expected, edit screens)
    view = View { from: 0, to: 30, stall_limit: 2, tasks: [1, 2], processors: [0] }
    expected.look("ann", view, 30)
    _ = screens["ann"].apply(send("ann", look(30, 0, 30, 2, meeting.rows_of(view))))
    usual = model.random_records(edit rng, 24)
    for _ in 0..20 {
      buffer = List.filled_by(1 + rng.below(5), _ => {
        index = rng.below(usual.size)
        time = index + if rng.below(4) == 0 { rng.below(5) } else { 2 }
        (index + 1, Record { ..usual[index], time, processor: u8(0) })
      })

      compare_buffer(buffer, edit expected)
      expect screens["ann"].apply(receive("ann")).is_empty()
      expect screens["ann"] == expected.screen_of("ann")
    }
  })
}
