// Leading and following.
import tasks
import server/scenarios
import ../client { follow, lead, look, receive, record, send, step_down }
import ../main { connect_viewer, rig_sends, steering, with_server }

with scenarios

test "a follower sees what the leader sees, at its own width, until it looks elsewhere" {
  with_server(() => {
    rig_sends(1, [record(0, 7, 'P'), record(10, 7, 'R'), record(40, 7, 'S')])
    for name in ["ann", "bo", "cy"] { _ = connect_viewer(name) }
    expect send("bo", follow(2)) == [:done]
    expect steering(send("ann", lead(8, 0, 40, 5, [7])))
      == [:leader("ann", true), :view(8, 0, 40, 5, [7])]
    expect receive("cy") == [:leader("ann", false)]
    expect receive("bo") == [
      :leader("ann", false),
      :view(2, 0, 40, 5, [7]),
      :row(0, [(0, (10, 10, 0, true)), (1, (20, 0, 0, false))]),
      :status(0, 40, 3, 0),
    ]

    // Only the leader's view is followed, and only the leader can step down.
    _ = send("cy", concat([look(8, 1, 2, 3, [9]), step_down()]))
    _ = send("ann", look(8, 10, 20, 6, [7, 8]))
    expect steering(receive("bo")) == [:view(2, 10, 20, 6, [7, 8])]

    _ = send("bo", look(2, 0, 9, 5, [7]))
    _ = send("ann", look(8, 20, 30, 6, [7]))
    expect receive("bo").is_empty()
  })
}

test "anyone can take the lead, and followers keep the last view when the leader goes" {
  leave = each(step_down(), follow(8), [])
  with_server(() => {
    for name in ["ann", "bo"] { _ = connect_viewer(name) }
    _ = send("ann", lead(8, 0, 40, 5, [7]))
    _ = send("bo", lead(8, 40, 80, 5, [7]))
    expect steering(send("ann", look(8, 1, 2, 5, [7])))
      == [:leader("bo", false), :view(8, 1, 2, 5, [7])]
    expect steering(connect_viewer("cy")) == [:leader("bo", false)]

    if leave.is_empty() { scenarios.close("bo") } else { _ = send("bo", leave) }
    expect receive("cy") == [:no_leader]
    expect steering(send("cy", follow(2))) == [:view(2, 40, 80, 5, [7])]
  })
}

test "when two viewers take the lead at once, everybody agrees on the leader and the view" {
  with_server(() => {
    rivals = ["ann", "bo"]
    for name in ["ann", "bo", "cy"] { _ = connect_viewer(name) }
    _ = send("cy", follow(2))
    replies = simulate(only: [], () => tasks.map_index(2, i => {
      send(rivals[i], lead(8, i, 40, 5, [7])) + receive(rivals[i])
    }))

    leaders = replies.map(messages => messages.last_where(message => message is :leader(..)))
    winner = if leaders[0] == :leader("ann", true) { 0 } else { 1 }
    expect leaders[winner] == :leader(rivals[winner], true)
    expect leaders[1 - winner] == :leader(rivals[winner], false)
    expect steering(receive("cy")).last_items(2)
      == [:leader(rivals[winner], false), :view(2, winner, 40, 5, [7])]
  })
}
