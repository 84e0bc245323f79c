// Serves a viewer. Each request gets one reply, and updates are pushed between the replies.
import cores
import server/listener
import server/saved_state
import ./columns { View, Width }
import ./frames
import ./markers { Board, Seen }
import ./messages
import ./picture { Picture }
import ./records { Name }
import ./refusal { Refusal }
import ./reports
import ./requests { ViewerRequest }
import ./room { Leader, Seat }
import ./shortage
import ./state { State }

const tasks_per_page = 1_000

type Focus = nothing | own(view: View, width: Width) | following(Width)

type Session {
  name: Name,
  seat: Seat,
  focus: Focus = :nothing,
  picture: Picture = Picture(),
  markers: Seen = Seen(),
  leader: Leader? = none,  // The leader that the viewer was last told of.
}

pub fn serve(edit connection: listener.Connection, name: Name) {
  var session = Session { name, seat: room.take_seat() }
  loop {
    version = room.version()
    session.send_updates(edit connection)

    connection.mark_idle()
    if listener.is_draining() { fail listener.EndReason.draining }
    event = connection.wait_for_input_or(room.news, forever, () => room.version() != version)
    if event is not :input { continue }

    body = frames.read(edit connection, requests.max_viewer_request_size)
    request = requests.parse_viewer_request(body) catch refusal {
      return connection.send(messages.refused(refusal))
    }

    connection.send(session.respond(request) catch refusal { messages.refused(refusal) })
  }
}

fn Session.respond(edit self, request: ViewerRequest) -> List<u8> {
  // The room is told of each view that a viewer takes up, so a leader's is the one that's followed.
  claim if @focus is :own(view, _) and @focus != old @focus {
    room.move_view(@seat.id, view) called
      or room.lead(Leader { seat: @seat.id, name: @name }, view) called
  }

  // A viewer that starts to follow gives up the lead.
  claim if request is :follow(width) {
    @focus == :following(width) and room.step_down(@seat.id) called
  }

  // A marker is confirmed only once the store has said that it's on disk.
  claim if succeeds and request is :mark(_) | :unmark(_) { saved_state.Database.change returned _ }

  match request {
    :list_tasks(after) =>
      return read(saved => messages.task_list(saved.list_tasks(after, tasks_per_page)))
    :list_processors => return read(saved => messages.processor_list(saved.trace.held_times()))
    :report(processor, from, to) =>
      return read(saved => messages.report(reports.report(saved.trace, processor, from, to)))
    :look(width, view) => {
      @focus = :own(view, width)
      room.move_view(@seat.id, view)
    }
    :lead(width, view) => {
      @focus = :own(view, width)
      room.lead(Leader { seat: @seat.id, name: @name }, view)
    }
    :step_down => room.step_down(@seat.id)
    :follow(width) => {
      @focus = :following(width)
      room.step_down(@seat.id)
    }
    :mark(mark) => {
      id = shortage.or_refuse(() => state.change(draft => draft.mark(@name, mark)))
      return messages.marked(id)
    }
    :unmark(id) => state.change(draft => draft.board.remove(id))
  }

  messages.done()
}

// Working out a reply can take a while, and mustn't hold up the rig or the other viewers.
fn read(reply_from: pure fn(State) -> List<u8>) -> List<u8> {
  shortage.or_refuse(() => {
    saved = state.current()
    cores.compute(() => reply_from(saved)) else fail Refusal.unavailable
  })
}

fn Session.send_updates(edit self, edit connection: listener.Connection) {
  // **Following.** A follower is shown the room's view, at its own width.
  claim if succeeds and @focus is :following(width) {
    last room.current returned group and if group.view is some(view) { @picture.is_of(view, width) }
  }

  group = room.current()
  if group.leader != @leader {
    @leader = group.leader
    connection.send(messages.leader(@leader, @seat.id))
  }

  match @focus {
    :nothing => {}
    :own(view, width) => @picture.set_view(edit connection, view, width)
    :following(width) => if group.view is some(view) {
      @picture.set_view(edit connection, view, width)
    }
  }

  shortage.give_way(@picture)
  (redrawn, board) = draw_update(@picture)
  for id in @markers.take_news(board) { connection.send(messages.marker_news(board.news_of(id))) }
  @picture.send_changes(edit connection, redrawn)
}

// Returns the picture and the markers as they are now. It's all drawn before any is sent, since a
// send may wait a long time, and lanes that have been replaced take memory while they're held.
fn draw_update(shown: Picture) -> (Picture, Board) {
  claim if succeeds { result.0.has_view_of(shown) }

  shortage.try_and_retry(
    () => draw(shown, :all_at_once),
    () => draw(shown, shortage.make_way_for(shown)),
  )
}

fn draw(shown: Picture, reading: shortage.Reading) -> (Picture, Board) {
  (snapshot, board) = {
    saved = state.current()
    (shortage.take_snapshot(shown, saved.trace, reading), copy saved.board)
  }

  var redrawn = shown
  redrawn.redraw(snapshot)
  (redrawn, board)
}
