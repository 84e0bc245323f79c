// A plain model of the whole server, written from PROTOCOL.md and NOTES.md. It says what each
// request's reply is, and what each viewer should then have on its screen.
import ./client { Message, Stall }
import ./columns { Column, View }
import ./model { Model }
import ./records { Batch, Record }
import ./screen { Screen }

data Viewer { view: View? = none, width: Size = 0, following_at: Size? = none }
data Pin { author: Text, task: Int, at: Size }

pub type Meeting {
  trace: Model,
  pins: Map<Int, Pin> = Map(),
  pin_count: Int = 0,
  viewers: Map<Text, Viewer> = Map(),
  leader: Text? = none,
  leaders_view: View? = none,
}

pub fn Meeting.new(record_count: Size) -> Meeting { Meeting { trace: Model(record_count) } }

pub fn Meeting.add_records(edit self, batch: Batch) -> Message {
  count_before = @trace.count()
  @trace.add(batch)
  :accepted(@trace.count() - count_before, @trace.complete_through())
}

// Returns each reply that would be right.
pub fn Meeting.add_buffer(edit self, buffer: [(Int, Record)]) -> List<Message> {
  count_before = @trace.count()
  refusals = @trace.add_buffer(buffer)
  if not refusals.is_empty() { return refusals.map(code => Message.refused(code)) }
  [:accepted(@trace.count() - count_before, @trace.complete_through())]
}

// A viewer that was already connected has dropped its old connection.
pub fn Meeting.connect(edit self, name: Str) {
  @step_down(name)
  @viewers[name] = Viewer {}
}

pub fn Meeting.restart(edit self) {
  @viewers.clear()
  @leader = none
  @leaders_view = none
}

pub fn Meeting.look(edit self, name: Str, view: View, width: Size) {
  @viewers[name] = Viewer { view, width }
  if @leader == name { @leaders_view = view }
  @move_followers()
}

pub fn Meeting.lead(edit self, name: Str, view: View, width: Size) {
  @leader = name
  @look(name, view, width)
}

pub fn Meeting.step_down(edit self, name: Str) {
  if @leader == name { @leader = none }
}

pub fn Meeting.follow(edit self, name: Str, width: Size) {
  @step_down(name)
  @viewers[name].following_at = width
  @move_followers()
}

fn Meeting.move_followers(edit self) {
  view = @leaders_view else return
  for name in @viewers.keys() {
    width = @viewers[name].following_at else continue
    @viewers[name] = Viewer { view, width, following_at: width }
  }
}

pub fn Meeting.mark(edit self, author: Str, task: Int, from: Size, to: Size) -> Message {
  wait = @trace.explain(task, from, to) else return :refused(7)
  @pin_count += 1
  @pins[@pin_count] = Pin { author, task, at: max(wait.from, from) }
  :marked(@pin_count)
}

pub fn Meeting.unmark(edit self, id: Int) -> Message {
  if @pins.swap_remove(id) is none { :refused(7) } else { :done }
}

pub fn Meeting.list_processors(self) -> Message { :processors(@trace.held_times()) }

pub fn Meeting.report(self, processor: Int, from: Size, to: Size) -> Message {
  :report(@trace.report(processor, from, to))
}

pub fn Meeting.screen_of(self, name: Str) -> Screen {
  (start, end, arrived, missing) = @trace.status()
  var expected = Screen { status: Message.status(start, end, arrived, missing) }
  if @leader is some(leader) { expected.leader = :leader(leader, leader == name) }
  for id, pin in @pins {
    marker = Message.marker(id, pin.at, pin.task, pin.author, "", @stall_at(pin))
    expected.markers[id] = if @holders_at(id, pin) is some(holders) {
      [marker, holders]
    } else {
      [marker]
    }
  }

  viewer = @viewers[name]
  if viewer.view is some(view) {
    expected.view = Message.view(viewer.width, view.from, view.to, view.stall_limit, rows_of(view))
    rows = view.tasks.map(task => @trace.row(task, view, viewer.width))
      + view.processors.map(processor => @trace.processor_row(processor, view, viewer.width))
    expected.rows = rows.map(row => row.map(column => some(column)))
  }

  expected
}

// A view's tasks and processors, as they're sent.
pub fn rows_of(view: View) -> List<Int> {
  tasks = view.tasks.map(task => Int(task))
  if view.processors.is_empty() {
    tasks
  } else {
    tasks + [0] + view.processors.map(each => Int(each))
  }
}

const chain_ends: List<Text> = ["interrupt", "no_wake", "missing_records"]

fn Meeting.stall_at(self, pin: Pin) -> Stall? {
  wait = try @trace.explain(pin.task, pin.at, pin.at + 1)
  chain_end = chain_ends.find(wait.end) else panic("the model's chains end in those ways")
  Stall { from: wait.from, to: wait.to else 0, chain_end, links: wait.links }
}

fn Meeting.holders_at(self, id: Int, pin: Pin) -> Message? {
  wait = try @trace.explain(pin.task, pin.at, pin.at + 1)
  processor = try wait.processor
  :holders(id, processor, wait.to.map(to => @trace.report(processor, wait.from, to)))
}
