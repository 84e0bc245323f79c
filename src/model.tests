// A slow, plain model of the trace, written from README.md. It calls none of the server's logic.
import random
import ./client { Report }
import ./columns { Column, View }
import ./records { Batch, Event, Record }
import ./reports

pub type Instant = unknown | running | asleep | waiting(length: Int)

// Record n is `records[n - 1]`, or none if it hasn't arrived.
pub data Model { records: List<Record?> }

pub fn Model.new(size: Size) -> Model { Model { records: List<Record?>.filled(size, none) } }

pub fn Model.add(edit self, batch: Batch) {
  for i, record in batch.records { @records[batch.first + i - 1] = record }
}

// Adds records that have their own numbers. If they have to be refused, it adds none, and returns
// the code of each refusal that fits.
pub fn Model.add_buffer(edit self, buffer: [(Int, Record)]) -> List<Int> {
  var all = copy buffer, refusals = List<Int>()
  for index, held in @records {
    if held is some(record) { all.push((index + 1, record)) }
  }

  for (number, record) in all {
    for (other_number, other) in all {
      if other_number < number and record.time < other.time { refusals.push_unique(5) }
      if other_number == number and record != other { refusals.push_unique(6) }
    }
  }

  if refusals.is_empty() {
    for (number, record) in buffer { @records[number - 1] = record }
  }

  refusals
}

pub fn Model.count(self) -> Int { @records.count(held => held is not none) }

fn Model.highest(self) -> Size {
  (@records.find_last_where(held => held is not none) else -1) + 1
}

pub fn Model.complete_through(self) -> Int {
  @records.find_where(held => held is none) else @records.size
}

// The times of the first and last records, and how many have arrived and are missing.
pub fn Model.status(self) -> (Int, Int, Int, Int) {
  times = @records.filter_map(held => held?.time)
  (times.first() else 0, times.last() else 0, times.size, @highest() - times.size)
}

type Known = unknown | running | asleep | waiting(since_record: Size)

// Returns the task's state in each nanosecond up to the last record, and its state after that.
fn Model.history(self, task: Int) -> (List<Known>, Known) {
  var known = Known.unknown, history = List<Known>()
  for index, held in @records[..@highest()] {
    record = held else {
      known = :unknown
      continue
    }

    history.grow_to(record.time, known)
    if record.task != task { continue }
    known = match (record.event, known) {
      (:wake(_), :running | :waiting(_)) => known
      (:wake(_) | :preempt, _) => :waiting(index)
      (:run, _) => :running
      (:sleep, _) => :asleep
    }
  }

  (history, known)
}

// Returns what the task is doing in each nanosecond before `end`.
pub fn Model.instants(self, task: Int, end: Size) -> List<Instant> {
  var history = @history(task).0
  lengths = wait_lengths(history)
  history.grow_to(end, :unknown)
  history.first_items(end).map(instant => match instant {
    :unknown => Instant.unknown
    :running => :running
    :asleep => :asleep
    :waiting(since_record) => :waiting(lengths[since_record])
  })
}

// Returns the length of each wait, by the record that began it.
fn wait_lengths(history: [Known]) -> Map<Int, Int> {
  var lengths = Map<Int, Int>()
  for known in history {
    if known is :waiting(since_record) { lengths.increment(since_record) }
  }

  lengths
}

pub fn Model.row(self, task: Int, view: View, width: Size) -> List<Column> {
  instants = @instants(task, view.to)
  List.filled_by(width, i => {
    size = view.to - view.from
    inside = instants[view.from + size * i / width..view.from + size * (i + 1) / width]
    Column {
      running: inside.count(instant => instant is :running),
      waiting: inside.count(instant => instant is :waiting(_)),
      unknown: inside.count(instant => instant is :unknown),
      has_stall: inside.any(instant => instant is :waiting(length) and length > view.stall_limit),
    }
  })
}

// `to` is none while the task is still waiting. Each link is a time, the woken task, and its waker
// or 0.
pub data Explanation {
  from: Int,
  to: Int?,
  links: List<(Int, Int, Int)>,
  end: Text,
  processor: u8?,
}

// Finds the task's longest wait in this time, and the chain that led to it.
pub fn Model.explain(self, task: Int, from: Size, to: Size) -> Explanation? {
  (history, latest) = @history(task)
  waits = history.first_items(to)[min(from, history.size)..].filter(known => known is :waiting(_))
  longest = try waits.map(wait => history.count(known => known == wait)).max()
  wait = try waits.first_where(wait => history.count(known => known == wait) == longest)
  :waiting(since_record) = wait else panic("only waits were kept")
  start = try history.find(wait)

  end: Int? = if wait == latest { none } else { start + longest }
  processor = @records[since_record]?.processor
  var found = Explanation { from: start, to: end, links: [], end: "no_wake", processor }
  var woken = task
  for index in reverse 0..since_record + 1 {
    record = @records[index] else return Explanation { ..found, end: "missing_records" }
    if record.task != woken { continue }
    if record.event is :sleep { break }
    if record.event is :wake(waker) and not @is_known_awake(woken, index) {
      found.links.push((record.time, woken, waker else 0))
      woken = waker else return Explanation { ..found, end: "interrupt" }
    }
  }

  found
}

// Whether the task is known to be awake just before `records[index]`.
fn Model.is_known_awake(self, task: Int, index: Size) -> Bool {
  for held in reverse @records[..index] {
    record = held else return false
    if record.task == task { return record.event is not :sleep }
  }

  false
}

pub type Holder = unknown | idle | task(Int)

// Returns who has the processor in each nanosecond before `end`.
pub fn Model.holders(self, processor: Int, end: Size) -> List<Holder> {
  var holder = Holder.unknown, holders = List<Holder>()
  for held in @records[..@highest()] {
    record = held else {
      holder = :unknown
      continue
    }

    holders.grow_to(record.time, holder)
    if record.event is :run | :sleep | :preempt and holder == :task(record.task) { holder = :idle }
    if record.event is :run and record.processor == u8(processor) { holder = :task(record.task) }
  }

  holders.grow_to(end, :unknown)
  holders.first_items(end)
}

pub fn Model.processor_row(self, processor: Int, view: View, width: Size) -> List<Column> {
  holders = @holders(processor, view.to)
  List.filled_by(width, i => {
    size = view.to - view.from
    inside = holders[view.from + size * i / width..view.from + size * (i + 1) / width]
    Column {
      running: inside.count(holder => holder is :task(_)),
      waiting: 0,
      unknown: inside.count(holder => holder is :unknown),
      has_stall: false,
    }
  })
}

// Each processor that a run record names, and the time that it was held.
pub fn Model.held_times(self) -> List<(Int, Int)> {
  runs = @records.filter_map(held => held).filter(record => record.event is :run)
  Set.of(runs.filter_map(run => run.processor)).keys().sorted().map(processor => {
    (Int(processor), @holders(processor, @status().1).count(holder => holder is :task(_)))
  })
}

pub fn Model.report(self, processor: Int, from: Size, to: Size) -> Report {
  inside = @holders(processor, to)[from..]
  var left = Map<Int, Int>(), listed = List<(Int, Int)>()
  for holder in inside {
    if holder is :task(task) { left.increment(task) }
  }

  while listed.size < 8 and left.values().max() is some(longest) {
    task = left.filter((_, time) => time == longest).keys().min() else panic("one has that time")
    listed.push((task, longest))
    left.swap_remove(task)
  }

  idle = inside.count(holder => holder is :idle)
  (idle, inside.count(holder => holder is :unknown), left.values().sum(), listed)
}

// The server's report, in the model's form.
pub fn plain(found: reports.Report) -> Report {
  listed = found.listed.map(share => (Int(share.task), share.time))
  (found.idle, found.unknown, found.unlisted, listed)
}

pub const task_count = 3
pub const processor_count = 2

// Makes up a trace with ties in time, and with events in any order, even those no kernel would
// give.
pub fn random_records(edit rng: random.Rng, size: Size) -> List<Record> {
  var made = List<Record>(), time = 0
  for _ in 0..size {
    time += rng.below(4)
    wake = Event.wake(records.TaskId.of(rng.below(task_count + 2)))
    events = [wake, wake, Event.run, Event.run, Event.sleep, Event.preempt]
    made.push(Record { time, task: u32(1 + rng.below(task_count)), event: events[rng.below(6)] })
  }

  made
}

// The same, but most runs of records name processors. In a few traces, none does.
pub fn random_records_on(edit rng: random.Rng, size: Size) -> List<Record> {
  var made = random_records(edit rng, size)
  if rng.below(8) == 0 { return made }

  var is_named = true
  for edit record in made {
    if rng.below(if is_named { 15 } else { 3 }) == 0 { is_named = not is_named }
    if is_named { record.processor = u8(rng.below(processor_count)) }
  }

  made
}

// Cuts a trace into batches that overlap and come in any order. The last one fills every gap.
// The others have up to 16 records, times `scale`.
pub fn random_batches(edit rng: random.Rng, all: [Record], scale: Size = 1) -> List<Batch> {
  var batches = List<Batch>(), next = 0
  for _ in 0..14 {
    first = if rng.below(2) == 0 and next < all.size { next } else { rng.below(all.size) }
    next = min(first + 1 + rng.below(scale << rng.below(5)), all.size)
    batches.push(Batch { first: first + 1, records: all[first..next] })
  }

  batches + [Batch { first: 1, records: all }]
}

// Picks up to 12 of the records that name processors, in any order and perhaps twice. Now and then
// it repeats one with a wrong time or processor, so that the buffer has to be refused.
pub fn random_buffer(edit rng: random.Rng, all: [Record]) -> List<(Int, Record)> {
  var buffer = List
    .filled_by(1 + rng.below(12), _ => rng.below(all.size))
    .filter(index => all[index].processor is not none)
    .map(index => (index + 1, all[index]))
  if rng.below(4) == 0 and rng.choice(buffer) is some((number, record)) {
    wrong = if rng.below(2) == 0 {
      Record { ..record, time: record.time + 1 + rng.below(9) }
    } else {
      Record { ..record, processor: u8(processor_count) }
    }

    buffer.insert(rng.below(buffer.size + 1), (number, wrong))
  }

  buffer
}
