// A viewer's columns and lists.
import server/scenarios
import ../client {
  follow, list_processors, list_tasks, look, mark, name_task, receive, record, record_on, send,
  Stall,
}
import ../main { connect_viewer, restart, rig_sends, rig_sends_on, with_server }
import ../screen { Screen }
import ./sample { processor_rows, processor_view, two_processors, view_processors }

with scenarios

test "a viewer gets a whole picture, and then only the columns that new and late records change" {
  with_server(() => {
    expect connect_viewer("ann") == [:status(0, 0, 0, 0)]
    unknown = (0, 0, 10, false)
    expect send("ann", look(4, 0, 40, 5, [7])) == [
      :done,
      :view(4, 0, 40, 5, [7]),
      :row(0, [(0, unknown), (1, unknown), (2, unknown), (3, unknown)]),
      :status(0, 0, 0, 0),
    ]

    rig_sends(1, [record(2, 7, 'R'), record(8, 7, 'P'), record(12, 8, 'R')])
    expect receive("ann")
      == [:row(0, [(0, (6, 2, 2, false)), (1, (0, 2, 8, false))]), :status(2, 12, 3, 0)]

    // The wait goes over the limit, which also flags the column that it began in.
    rig_sends(4, [record(20, 7, 'R')])
    expect receive("ann")
      == [:row(0, [(0, (6, 2, 2, true)), (1, (0, 10, 0, true))]), :status(2, 20, 4, 0)]

    rig_sends(6, [record(30, 7, 'R'), record(99, 7, 'S')])
    expect receive("ann") == [:row(0, [(3, (10, 0, 0, false))]), :status(2, 99, 6, 1)]

    rig_sends(5, [record(24, 7, 'S')])
    expect receive("ann") == [:row(0, [(2, (4, 0, 0, false))]), :status(2, 99, 7, 0)]

    rig_sends(5, [record(24, 7, 'S')])
    expect send("ann", look(4, 0, 40, 5, [7])) == [:done]
  })
}

test "a missing record hides a stall until it arrives, even if it's another task's" {
  with_server(() => {
    rig_sends(1, [record(100, 1, 'W')])
    rig_sends(3, [record(900, 1, 'R')])
    _ = connect_viewer("ann")
    expect send("ann", look(1, 100, 900, 500, [1])) == [
      :done,
      :view(1, 100, 900, 500, [1]),
      :row(0, [(0, (0, 0, 800, false))]),
      :status(100, 900, 2, 1),
    ]
    expect send("ann", mark(1, 0, 1_000, "")) == [:refused(7)]

    rig_sends(2, [record(500, 2, 'R')])
    expect receive("ann") == [:row(0, [(0, (0, 800, 0, true))]), :status(100, 900, 3, 0)]
    stall = Stall { from: 100, to: 900, chain_end: 0, links: [(100, 1, 0)] }
    expect send("ann", mark(1, 0, 1_000, "")) == [:marked(1), :marker(1, 100, 1, "ann", "", stall)]
  })
}

test "a viewer that stops reading holds nobody up, and then skips ahead" {
  with_server(() => {
    for name in ["ann", "bo"] { _ = connect_viewer(name) }
    _ = send("bo", look(1, 0, 40_960, 5, [7]))
    _ = send("ann", look(4_096, 0, 40_960, 5, [7]))
    for i in 1..=10 {
      rig_sends(i, [record(4_096 * i, 7, 'R')])
      expect receive("bo").last() == :status(4_096, 4_096 * i, i, 0)
    }

    backlog = receive("ann")
    expect backlog.last() == :status(4_096, 40_960, 10, 0)
    expect backlog.count(message => message is :status(..)) < 10
  })
}

test "processors' rows follow the tasks', and a follower gets them too" {
  with_server(() => {
    rig_sends_on(1, two_processors())
    expect view_processors("ann").signs() == processor_rows

    _ = connect_viewer("bo")
    expect send("bo", follow(1)) == [
      :done,
      :view(1, 0, 900, 250, processor_view),
      :row(0, [(0, (200, 400, 300, true))]),
      :row(1, [(0, (500, 0, 200, false))]),
      :row(2, [(0, (600, 0, 200, false))]),
      :row(3, [(0, (0, 0, 900, false))]),
      :status(100, 800, 10, 0),
    ]
  })
}

test "a view may have 64 processors and no tasks" {
  with_server(() => {
    var shown = Screen {}
    _ = connect_viewer("ann")
    rows = [0] + List.filled_by(64, i => 192 + i)
    expect shown.apply(send("ann", look(2, 0, 900, 250, rows))) == [:done]
    expect shown.view == :view(2, 0, 900, 250, rows)
    expect shown.signs() == List<Text>.filled(64, "??")
  })
}

test "tasks with records are listed with their names and running times, 1,000 at a time" {
  with_server(() => {
    _ = send("rig", concat([
      name_task(1, "zygote"),
      name_task(1, "ui"),
      name_task(5_000, "unseen"),
    ]))
    rig_sends(1, List.filled_by(1_001, i => record(i, i + 1, 'R')))
    _ = connect_viewer("ann")

    [:tasks(page)] = send("ann", list_tasks(0))[..] else panic("there's one reply")
    expect page.size == 1_000 and page[..2] == [(1, 1_000, "ui"), (2, 999, "")]
    expect send("ann", list_tasks(1_000)) == [:tasks([(1_001, 0, "")])]
    expect send("ann", list_tasks(1_001)) == [:tasks([])]
  })
}

test "each processor that a run record names is listed with its held time, also after a restart" {
  with_server(() => {
    rig_sends_on(1, two_processors() + [record_on(7, 800, 2, 'W')])
    _ = connect_viewer("ann")
    expect send("ann", list_processors()) == [:processors([(0, 500), (1, 600)])]

    restart()
    _ = connect_viewer("bo")
    expect send("bo", list_processors()) == [:processors([(0, 500), (1, 600)])]

    rig_sends_on(12, [record_on(255, 850, 2, 'R')])
    expect send("bo", list_processors()).last() == :processors([(0, 550), (1, 600), (255, 0)])
  })
}
