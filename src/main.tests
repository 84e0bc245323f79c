// These tests run the real main on a simulated network, disk and clock.
import random
import tasks
import server/scenarios
import ./client {
  add_buffer, add_records, add_records_on, record_on, report, follow, frame, hello, int32, lead,
  list_gaps, list_processors, list_tasks, look, mark, name_task, receive, record, send, step_down,
  unmark, Message, Stall,
}
import ./columns { View }
import ./meeting { Meeting }
import ./model { Model }
import ./records { Batch, Record, TaskId }
import ./screen { Screen }

with scenarios

fn with_tokens(rigs: Str, viewers: Str, scenario: fn()) {
  settings = ["--listen", "127.0.0.1:8090", "RIG_TOKENS={rigs}", "VIEWER_TOKENS={viewers}"]
  scenarios.run(main, settings: settings, () => scenario())
}

// Runs the scenario with a rig on the connection "rig". The viewers ann, bo and cy have tokens.
fn with_server(scenario: fn()) {
  viewers = ["ann", "bo", "cy"].map(name => "{name}:{token_of(name)}").join(",")
  with_tokens("rig:{token_of("rig")}", viewers, () => {
    connect_rig("rig")
    scenario()
  })
}

fn token_of(name: Str) -> Text { "the-test-token-of-{name}" }

fn connect_rig(connection: Str) {
  expect send(connection, hello('R', token_of("rig"))) == [:done]
}

// Returns what the viewer is sent on arrival.
fn connect_viewer(name: Str) -> List<Message> {
  messages = send(name, hello('V', token_of(name)))
  expect messages.first() == :done
  messages[1..]
}

fn rig_sends(first: Int, records: [List<u8>]) {
  expect send("rig", add_records(first, records))[..] is [:accepted(_, _)]
}

test "nothing is run for a client without the right token" {
  with_server(() => {
    request = name_task(7, "ui")
    expect send("a", concat([hello('R', "a guess"), request])) == [:refused(4), :closed]
    expect send("ann", concat([hello('R', token_of("ann")), request])) == [:refused(4), :closed]
    expect send("d", hello('V', token_of("rig"))) == [:refused(4), :closed]
    expect send("e", hello('X', token_of("rig"))) == [:refused(1), :closed]
    expect send("b", request) == [:refused(1), :closed]
    expect send("c", frame('H', [[2, 'R'], client.text(token_of("rig"))])) == [:refused(1), :closed]
  })
}

test "quiet clients stay connected, but don't hold up a shutdown" {
  with_server(() => {
    _ = connect_viewer("ann")
    scenarios.wait(1h, jumps: 10)
    expect receive("ann").is_empty()
    expect send("rig", name_task(7, "ui")) == [:done]

    since = scenarios.checkpoint()
    scenarios.send_sigterm()
    expect since.exit_codes() == [0]
    expect scenarios.checkpoint().at - since.at < 1_000
  })
}

test "a frame is handled once it's whole" {
  with_server(() => {
    request = name_task(7, "RenderThread")
    expect send("rig", request[..6]).is_empty()
    expect send("rig", concat([request[6..], request])) == [:done, :done]
  })
}

test "a malformed frame closes the connection, and the frames after it aren't run" {
  malformed = each(
    int32(0),
    int32(1 << 30),
    frame('?', []),
    frame('N', [int32(7)]),
    list_gaps((1 << 61) + 1),
    frame('N', [int32(7), [1, 'a', 'b']]),
    frame('N', [int32(7), [1, 0xff]]),
    add_records(1, []),
    add_records(0, [record(5, 7, 'R')]),
    add_records(1 << 61, [record(5, 7, 'R'), record(6, 7, 'S')]),
    add_records(1, [record((1 << 61) + 1, 7, 'R')]),
    add_records(1, [record(5, 7, 'X')]),
    add_records(1, [record(5, 7, 'R', waker: 8)]),
    add_records_on(1, []),
    add_records_on(0, [record_on(0, 5, 7, 'R')]),
    add_records_on(1, [record(5, 7, 'R')]),
    add_records(1, [record_on(0, 5, 7, 'R')]),
    add_buffer([]),
    add_buffer([(0, record_on(0, 5, 7, 'R'))]),
    add_buffer([((1 << 61) + 1, record_on(0, 5, 7, 'R'))]),
    add_buffer([(1, record_on(0, 5, 7, 'R')), (2, record(5, 7, 'S'))]),
    add_buffer([(1, record_on(0, 5, 7, 'X'))]),
    name_task(0, "idle"),
    name_task(7, ""),
    name_task(7, "\x1b[2J"),
  )
  with_server(() => {
    expect send("rig", concat([malformed, name_task(7, "ui")])) == [:refused(1), :closed]
  })
}

test "the rig is told what's missing, and may send a record again but not change it" {
  with_server(() => {
    (first, second, third) = (record(10, 7, 'W'), record(20, 7, 'R'), record(30, 7, 'S'))
    expect send("rig", add_records(1, [first])) == [:accepted(1, 1)]
    expect send("rig", add_records(3, [third])) == [:accepted(1, 1)]
    expect send("rig", list_gaps(0)) == [:gaps(3, [(2, 2, 10, 30)])]

    expect send("rig", add_records(2, [record(31, 7, 'R')])) == [:refused(5)]
    expect send("rig", add_records(2, [second, record(30, 7, 'P')])) == [:refused(6)]
    expect send("rig", add_records(1, [first, second, third])) == [:accepted(1, 3)]
    expect send("rig", list_gaps(0)) == [:gaps(3, [])]
  })
}

test "gaps are listed 1,000 at a time" {
  with_server(() => {
    // Records 2, 4, 6 and so on arrive, and record n is at time 10 * n.
    batches = List.filled_by(1_002, i => add_records(2 * i + 2, [record(20 * i + 20, 7, 'R')]))
    for group in batches.chunks(50) {
      expect send("rig", group.join([])) == group.map(_ => Message.accepted(1, 0))
    }

    gaps = List.filled_by(1_002, i => (2 * i + 1, 2 * i + 1, 20 * i, 20 * i + 20))
    for after in [0, 1, 2, 1_998, 1_999, 2_000, 2_003] {
      page = gaps.filter(gap => gap.1 > after).first_items(1_000)
      expect send("rig", list_gaps(after)) == [:gaps(2_004, page)]
    }
  })
}

test "when two rigs send the same records at once, they count once" {
  with_server(() => {
    connect_rig("spare")
    batch = add_records(1, [record(10, 7, 'R'), record(20, 7, 'S')])
    replies = simulate(only: [], () => tasks.map(["rig", "spare"], rig => send(rig, batch)))
    expect replies.has([:accepted(2, 2)]) and replies.has([:accepted(0, 2)])
  })
}

test "a viewer gets a whole picture, and then only the columns that new and late records change" {
  with_server(() => {
    expect connect_viewer("ann") == [:status(0, 0, 0, 0)]
    unknown = (0, 0, 10, false)
    expect send("ann", look(4, 0, 40, 5, [7])) == [
      :done,
      :view(4, 0, 40, 5, [7]),
      :row(0, [(0, unknown), (1, unknown), (2, unknown), (3, unknown)]),
      :status(0, 0, 0, 0),
    ]

    rig_sends(1, [record(2, 7, 'R'), record(8, 7, 'P'), record(12, 8, 'R')])
    expect receive("ann")
      == [:row(0, [(0, (6, 2, 2, false)), (1, (0, 2, 8, false))]), :status(2, 12, 3, 0)]

    // The wait goes over the limit, which also flags the column that it began in.
    rig_sends(4, [record(20, 7, 'R')])
    expect receive("ann")
      == [:row(0, [(0, (6, 2, 2, true)), (1, (0, 10, 0, true))]), :status(2, 20, 4, 0)]

    rig_sends(6, [record(30, 7, 'R'), record(99, 7, 'S')])
    expect receive("ann") == [:row(0, [(3, (10, 0, 0, false))]), :status(2, 99, 6, 1)]

    rig_sends(5, [record(24, 7, 'S')])
    expect receive("ann") == [:row(0, [(2, (4, 0, 0, false))]), :status(2, 99, 7, 0)]

    rig_sends(5, [record(24, 7, 'S')])
    expect send("ann", look(4, 0, 40, 5, [7])) == [:done]
  })
}

// Each task begins in its own way, and task 6 has no records.
fn opening_records() -> List<List<u8>> {
  [
    record(100, 1, 'W'),
    record(200, 1, 'R'),
    record(300, 2, 'P'),
    record(400, 3, 'R'),
    record(500, 4, 'W', waker: 1),
    record(600, 5, 'S'),
    record(700, 1, 'S'),
  ]
}

const opening_rows: List<Text> = [
  "?!#####?", "???!!!!?", "????###?", "?????!!?", "??????.?", "????????",
]

fn view_opening(name: Str) -> Screen {
  var shown = Screen {}
  _ = connect_viewer(name)
  expect shown.apply(send(name, look(8, 0, 800, 50, [1, 2, 3, 4, 5, 6]))) == [:done]
  shown
}

test "a task is unknown until its first record, and that isn't a gap" {
  is_restarted = each(false, true)
  with_server(() => {
    rig_sends(1, opening_records())
    expect send("rig", list_gaps(0)) == [:gaps(7, [])]
    if is_restarted {
      scenarios.kill()
      scenarios.start([])
    }

    shown = view_opening("ann")
    expect shown.signs() == opening_rows
    expect shown.status == :status(100, 700, 7, 0)
    expect send("ann", list_tasks(0))
      == [:tasks([(1, 500, ""), (2, 0, ""), (3, 300, ""), (4, 0, ""), (5, 0, "")])]
  })
}

test "a late first record changes only the time from there on" {
  with_server(() => {
    rig_sends(2, opening_records()[1..])
    rows = view_opening("ann").signs()
    expect rows[0] == "??#####?" and rows[1..] == opening_rows[1..]

    rig_sends(1, opening_records()[..1])
    expect receive("ann") == [:row(0, [(1, (0, 100, 0, true))]), :status(100, 700, 7, 0)]
  })
}

test "a first record that's a sleep says nothing about the time before it" {
  with_server(() => {
    rig_sends(1, opening_records())
    _ = view_opening("ann")
    rig_sends(8, [record(800, 6, 'S')])
    asleep = (0, 0, 0, false)
    stalled = (0, 100, 0, true)
    running = (100, 0, 0, false)
    expect receive("ann") == [
      :row(0, [(7, asleep)]),
      :row(1, [(7, stalled)]),
      :row(2, [(7, running)]),
      :row(3, [(7, stalled)]),
      :row(4, [(7, asleep)]),
      :status(100, 800, 8, 0),
    ]
  })
}

test "the time before a first record has no wait to mark, and no chain takes it for a gap" {
  with_server(() => {
    rig_sends(1, opening_records())
    _ = connect_viewer("ann")
    preempted = Stall { from: 300, to: 0, chain_end: 1, links: [] }
    expect send("ann", mark(2, 300, 400, ""))
      == [:marked(1), :marker(1, 300, 2, "ann", "", preempted)]

    woken = Stall { from: 500, to: 0, chain_end: 0, links: [(500, 4, 1), (100, 1, 0)] }
    expect send("ann", mark(4, 500, 600, "")) == [:marked(2), :marker(2, 500, 4, "ann", "", woken)]
    expect send("ann", mark(3, 0, 400, "")) == [:refused(7)]
  })
}

test "a rig settles the start by beginning with a record for each task" {
  with_server(() => {
    rig_sends(1, [record(1_000, 1, 'R'), record(1_000, 2, 'S'), record(1_000, 3, 'P')])
    rig_sends(4, [record(1_400, 1, 'S')])
    var shown = Screen {}
    _ = connect_viewer("ann")
    _ = shown.apply(send("ann", look(5, 900, 1_400, 400, [1, 2, 3])))
    expect shown.signs() == ["?####", "?....", "?wwww"]
  })
}

fn encode(sent: Record) -> List<u8> {
  fields = match sent.event {
    :wake(waker) => record(sent.time, sent.task, 'W', waker else 0)
    :run => record(sent.time, sent.task, 'R')
    :sleep => record(sent.time, sent.task, 'S')
    :preempt => record(sent.time, sent.task, 'P')
  }

  if sent.processor is some(on) { fields + [on] } else { fields }
}

// Cuts a batch wherever its records start or stop naming processors.
fn cut_by_kind(batch: Batch) -> List<Batch> {
  var parts = List<Batch>(), first = batch.first
  for run in batch.records.chunks_by(sent => sent.processor is none) {
    parts.push(Batch { first, records: run })
    first += run.size
  }

  parts
}

fn encode_batch(batch: Batch) -> List<u8> {
  encoded = batch.records.map(encode)
  if batch.records[0].processor is none {
    add_records(batch.first, encoded)
  } else {
    add_records_on(batch.first, encoded)
  }
}

test "a viewer that applies each update has the model's picture, however the records arrive" {
  var rng = random.new(u64(each(0..25)))
  all = model.random_records(edit rng, 40)
  view = View {
    from: rng.below(10),
    to: 50 + rng.below(30),
    stall_limit: rng.below(8),
    tasks: [1, 2, 3, 4],
  }

  width = 1 + rng.below(40)
  with_server(() => {
    var expected = Model(all.size), shown = Screen {}
    _ = connect_viewer("ann")
    _ = shown.apply(send("ann", look(width, view.from, view.to, view.stall_limit, [1, 2, 3, 4])))
    for batch in model.random_batches(edit rng, all) {
      rig_sends(batch.first, batch.records.map(encode))
      expected.add(batch)
      _ = shown.apply(receive("ann"))
      for row, task in view.tasks {
        expect shown.rows[row].filter_map(column => column) == expected.row(task, view, width)
      }
    }
  })
}

type Action =
  | send_records
  | send_buffer
  | list_processors
  | report
  | look
  | lead
  | step_down
  | follow
  | mark
  | unmark
  | reconnect
  | restart

// How often each action is drawn.
table weight(action: Action) -> Size {
  :send_records                       => 5
  :send_buffer or :look or :mark      => 3
  :lead or :follow or :report         => 2
  :step_down or :unmark or :reconnect => 1
  :restart or :list_processors        => 1
}

const viewer_names: List<Text> = ["ann", "bo", "cy"]

test "three viewers agree with the model as they lead, follow and mark, and across restarts" (
  seed: u64,
) {
  set_time_limit(120s)
  var rng = random.new(seed)
  all = model.random_records_on(edit rng, 40)
  batches = model.random_batches(edit rng, all).flat_map(cut_by_kind)
  actions = Action.all.flat_map(action => List.filled(weight(action), action))
  with_server(() => {
    var expected = Meeting(40), screens = Map<Text, Screen>(), sent = 0
    for name in viewer_names { join(name, edit expected, edit screens) }
    while sent < batches.size {
      name = viewer_names[rng.below(viewer_names.size)]
      match actions[rng.below(actions.size)] {
        :send_records => {
          batch = batches[sent]
          sent += 1
          expect send("rig", encode_batch(batch)) == [expected.add_records(batch)]
        }
        :send_buffer => compare_buffer(model.random_buffer(edit rng, all), edit expected)
        :reconnect => {
          scenarios.close(name)
          join(name, edit expected, edit screens)
        }
        :restart => {
          if rng.below(2) == 0 { scenarios.kill() } else { scenarios.power_loss() }
          for connection in viewer_names + ["rig"] { scenarios.close(connection) }
          scenarios.start([])
          expected.restart()
          connect_rig("rig")
          for viewer in viewer_names { join(viewer, edit expected, edit screens) }
        }
        action => {
          (request, reply) = draw_request(action, name, edit expected, edit rng)
          expect screens[name].apply(send(name, request)) == [reply]
        }
      }

      for viewer in viewer_names {
        expect screens[viewer].apply(receive(viewer)).is_empty()
        expect screens[viewer] == expected.screen_of(viewer)
      }
    }
  })
}

// Sends the buffer, unless it's empty, to both the server and the model.
fn compare_buffer(buffer: [(Int, Record)], edit expected: Meeting) {
  if buffer.is_empty() { return }
  replies = send("rig", add_buffer(buffer.map(((number, sent)) => (number, encode(sent)))))
  right = expected.add_buffer(buffer)
  expect replies[..] is [reply] and right.has(reply)
}

fn join(name: Str, edit expected: Meeting, edit screens: Map<Text, Screen>) {
  expected.connect(name)
  screens[name] = Screen {}
  expect screens[name].apply(connect_viewer(name)).is_empty()
}

// Makes up a viewer's request and runs it on the model. Returns it with the model's reply.
fn draw_request(
  action: Action,
  name: Str,
  edit expected: Meeting,
  edit rng: random.Rng,
) -> (List<u8>, Message) {
  (from, width, limit) = (rng.below(50), 1 + rng.below(20), rng.below(8))
  to = from + 1 + rng.below(50)
  view = View {
    from,
    to,
    stall_limit: limit,
    tasks: List.filled_by(rng.below(4), _ => TaskId(1 + rng.below(model.task_count + 1))),
    processors: List.filled_by(rng.below(3), _ => u8(rng.below(model.processor_count + 1))),
  }

  shown = meeting.rows_of(view)
  match action {
    :list_processors => (list_processors(), expected.list_processors())
    :report => {
      processor = rng.below(model.processor_count + 1)
      (report(processor, from, to), expected.report(processor, from, to))
    }
    :look => {
      expected.look(name, view, width)
      (look(width, from, to, limit, shown), :done)
    }
    :lead => {
      expected.lead(name, view, width)
      (lead(width, from, to, limit, shown), :done)
    }
    :step_down => {
      expected.step_down(name)
      (step_down(), :done)
    }
    :follow => {
      expected.follow(name, width)
      (follow(width), :done)
    }
    :mark => {
      task = 1 + rng.below(model.task_count)
      (mark(task, from, to, ""), expected.mark(name, task, from, to))
    }
    :unmark => {
      id = rng.below(4)
      (unmark(id), expected.unmark(id))
    }
    :send_records | :send_buffer | :reconnect | :restart => panic("that isn't a viewer's request")
  }
}

test "a viewer's malformed request closes its connection" {
  malformed = each(
    look(0, 0, 40, 5, [7]),
    look(4_097, 0, 40, 5, [7]),
    look(4, 40, 40, 5, [7]),
    look(4, 0, 40, 5, [0]),
    mark(7, 40, 40, ""),
    mark(7, 0, 40, "\x1b[2J"),
    look(4, 0, 40, 5, List.filled(65, 7)),
    report(0, 40, 40),
    report(0, 0, (1 << 61) + 1),
    look(4, 0, 40, 5, [7, 0]),
    look(4, 0, 40, 5, [7, 0, 256]),
    look(4, 0, 40, 5, List.filled(60, 7) + [0, 0, 1, 2, 3, 4]),
    add_records(1, [record(5, 7, 'R')]),
    add_buffer([(1, record_on(0, 5, 7, 'R'))]),
  )
  with_server(() => {
    _ = connect_viewer("ann")
    expect send("ann", malformed) == [:refused(1), :closed]
  })
}

test "a viewer that stops reading holds nobody up, and then skips ahead" {
  with_server(() => {
    for name in ["ann", "bo"] { _ = connect_viewer(name) }
    _ = send("bo", look(1, 0, 40_960, 5, [7]))
    _ = send("ann", look(4_096, 0, 40_960, 5, [7]))
    for i in 1..=10 {
      rig_sends(i, [record(4_096 * i, 7, 'R')])
      expect receive("bo").last() == :status(4_096, 4_096 * i, i, 0)
    }

    backlog = receive("ann")
    expect backlog.last() == :status(4_096, 40_960, 10, 0)
    expect backlog.count(message => message is :status(..)) < 10
  })
}

test "everybody sees a marker, and its chain as records complete it" {
  with_server(() => {
    rig_sends(2, [record(20, 8, 'R'), record(30, 7, 'W', waker: 8), record(40, 8, 'S')])
    for name in ["ann", "bo"] { _ = connect_viewer(name) }
    expect send("ann", mark(8, 0, 99, "jank")) == [:refused(7)]

    var stall = Stall { from: 30, to: 0, chain_end: 2, links: [(30, 7, 8)] }
    expect send("ann", mark(7, 0, 99, "jank"))
      == [:marked(1), :marker(1, 30, 7, "ann", "jank", stall)]
    expect receive("bo") == [:marker(1, 30, 7, "ann", "jank", stall)]

    rig_sends(5, [record(50, 7, 'R')])
    stall.to = 50
    expect receive("bo") == [:marker(1, 30, 7, "ann", "jank", stall), :status(20, 50, 4, 1)]

    rig_sends(1, [record(10, 8, 'W')])
    stall = Stall { ..stall, chain_end: 0, links: [(30, 7, 8), (10, 8, 0)] }
    repaired = [Message.marker(1, 30, 7, "ann", "jank", stall), :status(10, 50, 5, 0)]
    expect receive("bo") == repaired
    expect connect_viewer("cy") == repaired

    expect send("bo", unmark(1)) == [:done, :unmarked(1)]
    expect receive("cy") == [:unmarked(1)]
    expect send("cy", unmark(1)) == [:refused(7)]
  })
}

test "a marker stays, without a stall, if late records show that the task was running" {
  with_server(() => {
    rig_sends(2, [record(20, 7, 'W'), record(30, 7, 'S')])
    _ = connect_viewer("ann")
    expect send("ann", mark(7, 25, 26, "")).first() == :marked(1)
    rig_sends(1, [record(10, 7, 'R')])
    expect receive("ann").first() == :marker(1, 25, 7, "ann", "", none)
  })
}

test "viewers that mark at once, as a late record arrives, all end up with the same markers" {
  with_server(() => {
    rig_sends(2, [record(20, 7, 'P'), record(30, 7, 'R')])
    names = ["ann", "bo"]
    for name in names { _ = connect_viewer(name) }
    (replies, _) = simulate(
      only: [],
      () => tasks.all(
        () => tasks.map(names, name => send(name, mark(7, 20, 99, "")) + receive(name)),
        () => rig_sends(1, [record(10, 7, 'W')]),
      ),
    )

    expected = last_markers(connect_viewer("cy"))
    stall = Stall { from: 20, to: 30, chain_end: 0, links: [(10, 7, 0)] }
    expect expected.size == 2
    expect replies.all(messages => last_markers(messages) == expected)
    for i, name in names {
      id = if replies[i].has(:marked(1)) { 1 } else { 2 }
      expect expected.get(id) == :marker(id, 20, 7, name, "", stall)
    }
  })
}

fn last_markers(messages: [Message]) -> Map<Int, Message> {
  var found = Map<Int, Message>()
  for message in messages {
    if message is :marker(id, ..) { found[id] = message }
  }

  found
}

// Leaves out the columns and the status.
fn steering(messages: [Message]) -> List<Message> {
  messages.filter(message => message is :view(..) | :leader(..) | :no_leader)
}

test "a follower sees what the leader sees, at its own width, until it looks elsewhere" {
  with_server(() => {
    rig_sends(1, [record(0, 7, 'P'), record(10, 7, 'R'), record(40, 7, 'S')])
    for name in ["ann", "bo", "cy"] { _ = connect_viewer(name) }
    expect send("bo", follow(2)) == [:done]
    expect steering(send("ann", lead(8, 0, 40, 5, [7])))
      == [:leader("ann", true), :view(8, 0, 40, 5, [7])]
    expect receive("cy") == [:leader("ann", false)]
    expect receive("bo") == [
      :leader("ann", false),
      :view(2, 0, 40, 5, [7]),
      :row(0, [(0, (10, 10, 0, true)), (1, (20, 0, 0, false))]),
      :status(0, 40, 3, 0),
    ]

    // Only the leader's view is followed, and only the leader can step down.
    _ = send("cy", concat([look(8, 1, 2, 3, [9]), step_down()]))
    _ = send("ann", look(8, 10, 20, 6, [7, 8]))
    expect steering(receive("bo")) == [:view(2, 10, 20, 6, [7, 8])]

    _ = send("bo", look(2, 0, 9, 5, [7]))
    _ = send("ann", look(8, 20, 30, 6, [7]))
    expect receive("bo").is_empty()
  })
}

test "anyone can take the lead, and followers keep the last view when the leader goes" {
  leave = each(step_down(), follow(8), [])
  with_server(() => {
    for name in ["ann", "bo"] { _ = connect_viewer(name) }
    _ = send("ann", lead(8, 0, 40, 5, [7]))
    _ = send("bo", lead(8, 40, 80, 5, [7]))
    expect steering(send("ann", look(8, 1, 2, 5, [7])))
      == [:leader("bo", false), :view(8, 1, 2, 5, [7])]
    expect steering(connect_viewer("cy")) == [:leader("bo", false)]

    if leave.is_empty() { scenarios.close("bo") } else { _ = send("bo", leave) }
    expect receive("cy") == [:no_leader]
    expect steering(send("cy", follow(2))) == [:view(2, 40, 80, 5, [7])]
  })
}

test "when two viewers take the lead at once, everybody agrees on the leader and the view" {
  with_server(() => {
    rivals = ["ann", "bo"]
    for name in ["ann", "bo", "cy"] { _ = connect_viewer(name) }
    _ = send("cy", follow(2))
    replies = simulate(only: [], () => tasks.map_index(2, i => {
      send(rivals[i], lead(8, i, 40, 5, [7])) + receive(rivals[i])
    }))

    leaders = replies.map(messages => messages.last_where(message => message is :leader(..)))
    winner = if leaders[0] == :leader("ann", true) { 0 } else { 1 }
    expect leaders[winner] == :leader(rivals[winner], true)
    expect leaders[1 - winner] == :leader(rivals[winner], false)
    expect steering(receive("cy")).last_items(2)
      == [:leader(rivals[winner], false), :view(2, winner, 40, 5, [7])]
  })
}

test "tasks with records are listed with their names and running times, 1,000 at a time" {
  with_server(() => {
    _ = send("rig", concat([
      name_task(1, "zygote"),
      name_task(1, "ui"),
      name_task(5_000, "unseen"),
    ]))
    rig_sends(1, List.filled_by(1_001, i => record(i, i + 1, 'R')))
    _ = connect_viewer("ann")

    [:tasks(page)] = send("ann", list_tasks(0))[..] else panic("there's one reply")
    expect page.size == 1_000 and page[..2] == [(1, 1_000, "ui"), (2, 999, "")]
    expect send("ann", list_tasks(1_000)) == [:tasks([(1_001, 0, "")])]
    expect send("ann", list_tasks(1_001)) == [:tasks([])]
  })
}

// Returns all that a new viewer can learn.
fn everything(name: Str) -> List<Message> {
  connect_viewer(name) + send(name, concat([look(4, 0, 40, 5, [7, 8, 9]), list_tasks(0)]))
}

test "records, gaps, names and markers survive a power failure, and repairs go on after it" {
  with_server(() => {
    rig_sends(4, [record(20, 7, 'W', waker: 8), record(30, 7, 'R'), record(35, 8, 'S')])
    rig_sends(1, [record(1, 8, 'W'), record(5, 8, 'R')])
    _ = send("rig", name_task(7, "ui"))
    _ = connect_viewer("ann")
    expect send("ann", mark(7, 0, 40, "jank")).first() == :marked(1)
    before = everything("bo")

    scenarios.power_loss()
    scenarios.start([])
    expect everything("cy") == before

    connect_rig("spare")
    expect send("spare", add_records(3, [record(9, 9, 'S')])) == [:accepted(1, 6)]
    stall = Stall { from: 20, to: 30, chain_end: 0, links: [(20, 7, 8), (1, 8, 0)] }
    expect receive("cy").has(:marker(1, 20, 7, "ann", "jank", stall))
  })
}

test "records that can't be saved aren't shown, and the trace still opens on a full disk" {
  with_server(() => {
    rig_sends(1, [record(10, 7, 'R')])
    before = everything("ann")
    scenarios.set_disk_fault(:full)
    batch = add_records(2, [record(20, 7, 'S')])
    expect send("rig", batch) == [:refused(2)]
    expect receive("ann").is_empty()

    scenarios.kill()
    scenarios.start([])
    expect everything("bo") == before

    scenarios.set_disk_fault(:ok)
    scenarios.wait(10s)  // The store stays read-only until its upkeep finds that there's room.
    connect_rig("spare")
    expect send("spare", batch) == [:accepted(1, 2)]
  })
}

// This runs many times, each with a different crash or disk fault inside `simulate`.
test "whatever fails, a confirmed batch and marker are kept, and a batch sent again counts once" {
  with_server(() => {
    rig_sends(3, [record(20, 7, 'P'), record(30, 7, 'R')])
    _ = connect_viewer("ann")
    batch = add_records(1, [record(5, 7, 'W'), record(10, 7, 'R')])
    (to_rig, to_ann) = simulate(() => (send("rig", batch), send("ann", mark(7, 20, 30, ""))))

    connect_rig("spare")
    retry = send("spare", batch)
    expect retry == [:accepted(0, 4)]
      or (retry == [:accepted(2, 4)] and not to_rig.has(:accepted(2, 4)))

    seen = everything("bo")
    stall = Stall { from: 20, to: 30, chain_end: 0, links: [(5, 7, 0)] }
    expect seen.has(:marker(1, 20, 7, "ann", "", stall))
      or (last_markers(seen).is_empty() and not to_ann.has(:marked(1)))
    expect seen.has(:tasks([(7, 10, "")]))
  })
}

// The first change after a start takes over the rebuilt lanes, unless it's refused or fails.
test "whatever fails after a start, the trace is what it would be after another" {
  set_time_limit(120s)
  (waits, runs) = (record(20, 7, 'P'), record(30, 7, 'R'))
  opening = each(
    [],
    add_records(3, [waits]),  // It's accepted, but there's nothing to save.
    add_records(3, [runs]),   // It's refused.
    name_task(7, "ui"),
  )
  with_server(() => {
    rig_sends(3, [waits, runs, record(35, 8, 'R')])
    scenarios.kill()
    scenarios.start([])
    connect_rig("second")
    _ = send("second", opening)

    batch = add_records(1, [record(5, 7, 'W'), record(10, 7, 'R')])
    scenarios.set_disk_fault(:full)
    expect send("second", batch) == [:refused(2)]
    scenarios.set_disk_fault(:ok)
    scenarios.wait(10s)
    _ = simulate(() => send("second", batch))

    connect_rig("third")
    expect send("third", batch)[..] is [:accepted(_, 5)]
    seen = everything("ann")
    expect seen.last() is some(:tasks(listed)) and listed.map(task => task.1) == [15, 0]

    scenarios.kill()
    scenarios.start([])
    expect everything("bo") == seen
  })
}

// ## Processors

fn rig_sends_on(first: Int, records: [List<u8>]) {
  expect send("rig", add_records_on(first, records))[..] is [:accepted(_, _)]
}

// Task 3 waits for processor 0, and then runs on processor 1.
fn two_processors() -> List<List<u8>> {
  [
    record_on(0, 100, 1, 'R'),
    record_on(1, 100, 2, 'R'),
    record_on(0, 200, 3, 'W'),
    record_on(0, 300, 1, 'P'),
    record_on(0, 300, 4, 'R'),
    record_on(1, 500, 2, 'S'),
    record_on(0, 500, 4, 'S'),
    record_on(1, 600, 3, 'R'),
    record_on(0, 700, 1, 'R'),
    record_on(1, 800, 3, 'S'),
  ]
}

fn restart() {
  scenarios.kill()
  scenarios.close("rig")
  scenarios.start([])
  connect_rig("rig")
}

test "a record that's sent again with a different processor, or lack of one, conflicts" {
  is_restarted = each(false, true)
  with_server(() => {
    expect send("rig", add_records_on(1, two_processors())) == [:accepted(10, 10)]
    rig_sends(11, [record(900, 1, 'S')])
    if is_restarted { restart() }

    expect send("rig", add_records_on(1, two_processors())) == [:accepted(0, 11)]
    expect send("rig", add_records_on(1, [record_on(1, 100, 1, 'R')])) == [:refused(6)]
    expect send("rig", add_records(1, [record(100, 1, 'R')])) == [:refused(6)]
    expect send("rig", add_records_on(11, [record_on(0, 900, 1, 'S')])) == [:refused(6)]
  })
}

test "each processor that a run record names is listed with its held time, also after a restart" {
  with_server(() => {
    rig_sends_on(1, two_processors() + [record_on(7, 800, 2, 'W')])
    _ = connect_viewer("ann")
    expect send("ann", list_processors()) == [:processors([(0, 500), (1, 600)])]

    restart()
    _ = connect_viewer("bo")
    expect send("bo", list_processors()) == [:processors([(0, 500), (1, 600)])]

    rig_sends_on(12, [record_on(255, 850, 2, 'R')])
    expect send("bo", list_processors()).last() == :processors([(0, 550), (1, 600), (255, 0)])
  })
}

// Task 3, and processors 0, 1 and 2.
const processor_view: List<Int> = [3, 0, 0, 1, 2]
const processor_rows: List<Text> = ["??!!!!##?", "?####..#?", "?####.##?", "?????????"]

fn view_processors(name: Str) -> Screen {
  var shown = Screen {}
  _ = shown.apply(connect_viewer(name))
  expect shown.apply(send(name, lead(9, 0, 900, 250, processor_view))) == [:done]
  shown
}

test "processors' rows follow the tasks', and a follower gets them too" {
  with_server(() => {
    rig_sends_on(1, two_processors())
    expect view_processors("ann").signs() == processor_rows

    _ = connect_viewer("bo")
    expect send("bo", follow(1)) == [
      :done,
      :view(1, 0, 900, 250, processor_view),
      :row(0, [(0, (200, 400, 300, true))]),
      :row(1, [(0, (500, 0, 200, false))]),
      :row(2, [(0, (600, 0, 200, false))]),
      :row(3, [(0, (0, 0, 900, false))]),
      :status(100, 800, 10, 0),
    ]
  })
}

test "a view may have 64 processors and no tasks" {
  with_server(() => {
    var shown = Screen {}
    _ = connect_viewer("ann")
    rows = [0] + List.filled_by(64, i => 192 + i)
    expect shown.apply(send("ann", look(2, 0, 900, 250, rows))) == [:done]
    expect shown.view == :view(2, 0, 900, 250, rows)
    expect shown.signs() == List<Text>.filled(64, "??")
  })
}

test "a report says who held a processor, and how long it was idle and unknown" {
  with_server(() => {
    rig_sends_on(1, two_processors())
    _ = connect_viewer("ann")
    expect send("ann", report(0, 0, 900)) == [:report((200, 200, 0, [(1, 300), (4, 200)]))]
    expect send("ann", report(1, 150, 650)) == [:report((100, 0, 0, [(2, 350), (3, 50)]))]
    expect send("ann", report(2, 0, 900)) == [:report((0, 900, 0, []))]
  })
}

test "a hold ends when another task runs there, or at its task's next record, whatever that names" {
  with_server(() => {
    rig_sends_on(1, [
      record_on(0, 100, 1, 'R'),
      record_on(0, 200, 2, 'R'),
      record_on(0, 300, 1, 'S'),
      record_on(1, 400, 2, 'W'),
      record_on(1, 500, 2, 'R'),
    ])
    rig_sends(6, [record(600, 3, 'R'), record(700, 2, 'S'), record(800, 3, 'S')])
    _ = connect_viewer("ann")
    expect send("ann", report(0, 0, 900)) == [:report((300, 200, 0, [(2, 300), (1, 100)]))]
    expect send("ann", report(1, 0, 900)) == [:report((100, 600, 0, [(2, 200)]))]
    expect send("ann", list_tasks(0)) == [:tasks([(1, 200, ""), (2, 500, ""), (3, 200, "")])]
  })
}

test "a report lists eight tasks at most, with the lower id first on a tie" {
  with_server(() => {
    rig_sends_on(1, List.filled_by(10, i => record_on(255, 100 * i, 10 - i, 'R')))
    rig_sends_on(11, [record_on(255, 1_100, 1, 'S')])
    _ = connect_viewer("ann")
    listed = [(1, 200)] + List.filled_by(7, i => (i + 2, 100))
    expect send("ann", report(255, 0, 1_100)) == [:report((0, 0, 200, listed))]
  })
}

// Task 3's marker, for a wait that ends at this time.
fn marker_until(to: Int) -> Message {
  :marker(1, 200, 3, "ann", "", Stall { from: 200, to, chain_end: 0, links: [(200, 3, 0)] })
}

fn whole_marker() -> List<Message> {
  [marker_until(600), :holders(1, 0, (100, 0, 0, [(4, 200), (1, 100)]))]
}

test "a marker reports on the processor where its wait began, to every viewer, after a restart too" {
  with_server(() => {
    rig_sends_on(1, two_processors())
    _ = connect_viewer("ann")
    expect send("ann", mark(3, 200, 300, "")) == [Message.marked(1)] + whole_marker()

    preempted: List<Message> = [
      :marker(2, 300, 1, "ann", "", Stall { from: 300, to: 700, chain_end: 1, links: [] }),
      :holders(2, 0, (200, 0, 0, [(4, 200)])),
    ]
    expect send("ann", mark(1, 300, 400, "")) == [Message.marked(2)] + preempted

    on_arrival = whole_marker() + preempted + [:status(100, 800, 10, 0)]
    expect connect_viewer("bo") == on_arrival
    restart()
    expect connect_viewer("cy") == on_arrival
  })
}

test "a late run record repairs a processor's columns, and a report whose wait it leaves alone" {
  with_server(() => {
    rig_sends_on(2, two_processors()[1..])
    expect view_processors("ann").signs()[1] == "???##..#?"

    // The chain is whole, since an interrupt woke the task.
    expect send("ann", mark(3, 200, 300, ""))
      == [:marked(1), marker_until(600), :holders(1, 0, (100, 100, 0, [(4, 200)]))]
    _ = connect_viewer("bo")

    rig_sends_on(1, two_processors()[..1])
    held = (100, 0, 0, false)
    status = Message.status(100, 800, 10, 0)
    expect receive("ann") == whole_marker() + [:row(1, [(1, held), (2, held)]), status]
    expect receive("bo") == whole_marker() + [status]
  })
}

test "a marker has no report while its task waits, and a short one if a gap cuts the wait" {
  with_server(() => {
    rig_sends_on(1, two_processors()[..4])
    var shown = view_processors("ann")
    expect shown.apply(send("ann", mark(3, 200, 300, ""))) == [:marked(1)]
    expect shown.markers[1] == [marker_until(0), :holders(1, 0, none)]

    rig_sends_on(6, two_processors()[5..])
    _ = shown.apply(receive("ann"))
    expect shown.signs() == ["??w???##?", "?##????#?", "?##???##?", "?????????"]
    expect shown.markers[1] == [marker_until(300), :holders(1, 0, (0, 0, 0, [(1, 100)]))]

    rig_sends_on(5, two_processors()[4..5])
    _ = shown.apply(receive("ann"))
    expect shown.signs() == processor_rows and shown.markers[1] == whole_marker()
  })
}

test "records that name no processor leave them all unknown, and a marker without a report" {
  with_server(() => {
    rig_sends(1, two_processors().map(sent => copy sent[..17]))
    expect view_processors("ann").signs() == ["??!!!!##?", "?????????", "?????????", "?????????"]
    expect send("ann", list_processors()) == [:processors([])]
    expect send("ann", mark(3, 200, 300, "")) == [:marked(1), marker_until(600)]
  })
}

test "a report that's asked for as a late record arrives is of the trace before it or after it" {
  with_server(() => {
    rig_sends_on(2, two_processors()[1..])
    for name in ["ann", "bo"] { _ = connect_viewer(name) }
    (reported, marked, _) = simulate(
      only: [],
      () => tasks.all(
        () => send("bo", report(0, 200, 600)),
        () => send("ann", mark(3, 200, 300, "")),
        () => rig_sends_on(1, two_processors()[..1]),
      ),
    )

    expect reported.has(:report((100, 100, 0, [(4, 200)])))
      or reported.has(:report((100, 0, 0, [(4, 200), (1, 100)])))
    for messages in [reported + receive("bo"), marked + receive("ann")] {
      var shown = Screen {}
      _ = shown.apply(messages)
      expect shown.markers[1] == whole_marker()
    }
  })
}

// ## Buffers

// Picks records of `two_processors` by their numbers.
fn entries(numbers: [Int]) -> List<(Int, List<u8>)> {
  numbers.map(number => (number, copy two_processors()[number - 1]))
}

fn send_buffer(numbers: [Int]) -> List<Message> { send("rig", add_buffer(entries(numbers))) }

test "each processor's buffer is one batch, and reaches a viewer in one round" {
  with_server(() => {
    expect send_buffer([1, 3, 4, 5, 7, 9]) == [:accepted(6, 1)]
    expect send("rig", list_gaps(0))
      == [:gaps(9, [(2, 2, 100, 200), (6, 6, 300, 500), (8, 8, 500, 700)])]

    var shown = view_processors("ann")
    expect shown.signs() == ["??w??????", "?????????", "?????????", "?????????"]
    expect shown.apply(send("ann", mark(3, 200, 300, ""))) == [:marked(1)]
    expect shown.markers[1] == [marker_until(300), :holders(1, 0, (0, 100, 0, []))]

    expect send_buffer([2, 6, 8, 10]) == [:accepted(4, 10)]
    updates = receive("ann")
    expect updates.filter(update => update is :status(..)) == [:status(100, 800, 10, 0)]
    _ = shown.apply(updates)
    expect shown.signs() == processor_rows and shown.markers[1] == whole_marker()

    restart()
    restarted = view_processors("bo")
    expect restarted.rows == shown.rows and restarted.markers == shown.markers
  })
}

test "a buffer's records may be in any order, and are the same as those sent by C" {
  with_server(() => {
    expect send_buffer([2, 6, 8, 10, 1, 3, 4, 5, 7, 9]) == [:accepted(10, 10)]
    expect view_processors("ann").signs() == processor_rows
    expect send("rig", add_records_on(1, two_processors())) == [:accepted(0, 10)]
    expect send("rig", add_records(1, [record(100, 1, 'R')])) == [:refused(6)]
  })
}

test "a buffer counts only its new records, and one that's refused leaves nothing behind" {
  (buffer, code) = each(
    (entries([6]) + [(9, record_on(1, 700, 1, 'R'))] + entries([10]), 6),
    (entries([6]) + [(8, record_on(1, 750, 3, 'R'))], 5),
    ([(8, record_on(1, 400, 3, 'R'))] + entries([6]), 5),
    (entries([6, 8, 10]) + [(8, record_on(0, 600, 3, 'R'))], 6),
  )
  with_server(() => {
    rig_sends_on(1, two_processors()[..4])
    expect send_buffer([9, 4, 5, 2]) == [:accepted(2, 5)]
    gaps = Message.gaps(9, [(6, 8, 300, 700)])
    expect send("rig", list_gaps(0)) == [gaps]
    shown = view_processors("ann")

    expect send("rig", add_buffer(buffer)) == [:refused(code)]
    expect send("rig", list_gaps(0)) == [gaps]
    expect receive("ann").is_empty()
    expect view_processors("bo").rows == shown.rows
  })
}

test "a record that's in a buffer twice counts once" {
  with_server(() => {
    expect send_buffer([2, 1, 2, 3, 2, 5, 5]) == [:accepted(4, 3)]
    expect connect_viewer("ann") == [:status(100, 300, 4, 1)]
  })
}

test "a late buffer can give a marker's wait another processor, and leave its times alone" {
  with_server(() => {
    second = [
      (3, record_on(1, 100, 2, 'R')),
      (4, record_on(1, 100, 3, 'W')),
      (5, record_on(1, 200, 3, 'R')),
    ]
    expect send("rig", add_buffer(second)) == [:accepted(3, 0)]
    _ = connect_viewer("ann")
    stall = Stall { from: 100, to: 200, chain_end: 0, links: [(100, 3, 0)] }
    marker = Message.marker(1, 100, 3, "ann", "", stall)
    expect send("ann", mark(3, 100, 200, ""))
      == [:marked(1), marker, :holders(1, 1, (0, 0, 0, [(2, 100)]))]

    first = [(1, record_on(0, 50, 1, 'R')), (2, record_on(0, 100, 3, 'W'))]
    expect send("rig", add_buffer(first)) == [:accepted(2, 5)]
    expect receive("ann") == [marker, :holders(1, 0, (0, 0, 0, [(1, 100)])), :status(50, 200, 5, 0)]
  })
}

// Each record is made up by itself, so many tie with others, conflict or are out of order.
test "buffers are refused just when the model refuses them, and then change nothing" (seed: u64) {
  set_time_limit(120s)
  var rng = random.new(seed)
  with_server(() => {
    var expected = Meeting(24), screens = Map<Text, Screen>()
    join("ann", edit expected, edit screens)
    view = View { from: 0, to: 30, stall_limit: 2, tasks: [1, 2], processors: [0] }
    expected.look("ann", view, 30)
    _ = screens["ann"].apply(send("ann", look(30, 0, 30, 2, meeting.rows_of(view))))
    usual = model.random_records(edit rng, 24)
    for _ in 0..20 {
      buffer = List.filled_by(1 + rng.below(5), _ => {
        index = rng.below(usual.size)
        time = index + if rng.below(4) == 0 { rng.below(5) } else { 2 }
        (index + 1, Record { ..usual[index], time, processor: u8(0) })
      })

      compare_buffer(buffer, edit expected)
      expect screens["ann"].apply(receive("ann")).is_empty()
      expect screens["ann"] == expected.screen_of("ann")
    }
  })
}

test "of two buffers that conflict and are sent at once, a viewer sees one whole and none of the other" {
  with_server(() => {
    connect_rig("spare")
    _ = connect_viewer("ann")
    rival = add_buffer(entries([2, 6, 8]) + [(9, record_on(1, 700, 1, 'R'))])
    (to_rig, to_spare, to_ann) = simulate(
      only: [],
      () => tasks.all(
        () => send_buffer([1, 3, 4, 5, 7, 9]),
        () => send("spare", rival),
        () => send("ann", list_processors()),
      ),
    )

    (count, processor, held) = if to_rig == [:refused(6)] { (4, 1, 100) } else { (6, 0, 0) }
    expect (to_rig, to_spare) == ([:accepted(6, 1)], [:refused(6)])
      or (to_rig, to_spare) == ([:refused(6)], [:accepted(4, 0)])
    seen = to_ann + receive("ann")
    expect seen.filter(message => message is :status(..)) == [:status(100, 700, count, 9 - count)]
    expect seen.has(:processors([])) or seen.has(:processors([(processor, held)]))
  })
}

test "whatever fails, a buffer is kept whole or not at all, and is kept if it was confirmed" {
  with_server(() => {
    expect send_buffer([1, 3, 4, 5, 7, 9]) == [:accepted(6, 1)]
    reply = simulate(() => send_buffer([2, 6, 8, 10]))

    connect_rig("spare")
    retry = send("spare", add_buffer(entries([2, 6, 8, 10])))
    expect retry == [:accepted(0, 10)]
      or (retry == [:accepted(4, 10)] and not reply.has(:accepted(4, 10)))
    expect view_processors("ann").signs() == processor_rows
  })
}

// ## Limits that README.md gives

test "one record with a far too high time shuts out those after it, even after a restart" {
  with_server(() => {
    expect send("rig", add_records(1, [record(100, 1, 'R')])) == [:accepted(1, 1)]
    expect send("rig", add_records(2, [record(1 << 61, 1, 'S')])) == [:accepted(1, 2)]

    next = add_records(3, [record(300, 1, 'R')])
    expect send("rig", next) == [:refused(5)]
    restart()
    expect send("rig", next) == [:refused(5)]
    expect send("rig", list_gaps(0)) == [:gaps(2, [])]
  })
}

test "one record with a far too high number shuts out those with later times" {
  with_server(() => {
    rig_sends(1, [record(100, 1, 'R')])
    rig_sends(1 << 40, [record(200, 1, 'S')])
    expect send("rig", add_records(2, [record(300, 2, 'R')])) == [:refused(5)]
    expect send("rig", add_records(2, [record(150, 2, 'R')])) == [:accepted(1, 2)]
    expect send("rig", list_gaps(0)) == [:gaps(1 << 40, [(3, (1 << 40) - 1, 150, 200)])]
  })
}

test "a missing record hides a stall until it arrives, even if it's another task's" {
  with_server(() => {
    rig_sends(1, [record(100, 1, 'W')])
    rig_sends(3, [record(900, 1, 'R')])
    _ = connect_viewer("ann")
    expect send("ann", look(1, 100, 900, 500, [1])) == [
      :done,
      :view(1, 100, 900, 500, [1]),
      :row(0, [(0, (0, 0, 800, false))]),
      :status(100, 900, 2, 1),
    ]
    expect send("ann", mark(1, 0, 1_000, "")) == [:refused(7)]

    rig_sends(2, [record(500, 2, 'R')])
    expect receive("ann") == [:row(0, [(0, (0, 800, 0, true))]), :status(100, 900, 3, 0)]
    stall = Stall { from: 100, to: 900, chain_end: 0, links: [(100, 1, 0)] }
    expect send("ann", mark(1, 0, 1_000, "")) == [:marked(1), :marker(1, 100, 1, "ann", "", stall)]
  })
}

test "a marker reports an idle processor if its task waited for that one and ran on a busy one" {
  with_server(() => {
    rig_sends_on(1, [
      record_on(0, 10, 2, 'R'),
      record_on(1, 10, 3, 'R'),
      record_on(0, 50, 2, 'S'),
      record_on(0, 100, 1, 'W'),
      record_on(1, 900, 1, 'R'),
    ])
    _ = connect_viewer("ann")
    stall = Stall { from: 100, to: 900, chain_end: 0, links: [(100, 1, 0)] }
    expect send("ann", mark(1, 0, 1_000, ""))
      == [:marked(1), :marker(1, 100, 1, "ann", "", stall), :holders(1, 0, (800, 0, 0, []))]
    expect send("ann", report(1, 100, 900)) == [:report((0, 0, 0, [(3, 800)]))]
  })
}

test "a note with a line break disconnects the leader, and its follower keeps the view" {
  with_server(() => {
    rig_sends(1, [record(100, 1, 'W'), record(900, 1, 'R')])
    _ = connect_viewer("ann")
    _ = send("ann", lead(4, 0, 1_000, 500, [1]))
    _ = connect_viewer("bo")
    expect steering(send("bo", follow(2))) == [:view(2, 0, 1_000, 500, [1])]

    expect send("ann", mark(1, 0, 1_000, "a\nb")) == [:refused(1), :closed]
    expect receive("bo") == [:no_leader]

    rig_sends(3, [record(1_000, 1, 'S')])
    expect receive("bo") == [:row(0, [(1, (100, 400, 0, true))]), :status(100, 1_000, 3, 0)]
  })
}

test "a record of task 0 disconnects the rig, and none of its batch is kept" {
  (first, second) = (record_on(0, 100, 1, 'R'), record_on(0, 200, 0, 'R'))
  batch = each(
    add_records(1, [record(100, 1, 'R'), record(200, 0, 'R')]),
    add_records_on(1, [first, second]),
    add_buffer([(1, first), (2, second)]),
  )
  with_server(() => {
    expect send("rig", batch) == [:refused(1), :closed]
    connect_rig("spare")
    expect send("spare", list_gaps(0)) == [:gaps(0, [])]
  })
}

test "a token that's in both lists lets in both a rig and a viewer" {
  token = token_of("ann")
  with_tokens("rig:{token}", "ann:{token}", () => {
    expect send("rig", hello('R', token)) == [:done]
    wait = add_records(1, [record(100, 1, 'W'), record(900, 1, 'R')])
    expect send("rig", wait) == [:accepted(2, 2)]

    _ = connect_viewer("ann")
    stall = Stall { from: 100, to: 900, chain_end: 0, links: [(100, 1, 0)] }
    expect send("ann", mark(1, 0, 1_000, "")) == [:marked(1), :marker(1, 100, 1, "ann", "", stall)]
  })
}
