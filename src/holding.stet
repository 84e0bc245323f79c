// Who holds a processor, given the records that have arrived. Only claims use this, and it shares
// no code with holds.stet.
//
// A processor's spans are those of a stand-in task, which runs whenever any task takes the
// processor, and sleeps when its holder lets go. Like any task, the stand-in is unknown until its
// first record, and again after each gap. So all that's proved of timelines is true of processors.
import ./history { History }
import ./records { max_number, Processor, Record, TaskId }
import ./timeline { Timeline }

pub const stand_in = 1
const bystander = 2

pub spec data Holding { history: History, processor: Processor }

pub spec fn Holding.is_taken_at(self, number: Int) -> Bool {
  @history.record(number) is some(record)
    and record.event is :run
    and record.processor == @processor
}

// The task that's known to hold the processor just after this record.
pub spec fn Holding.holder_after(self, number: Int) -> TaskId? {
  decreases number

  record = try @history.record(number)
  if @is_taken_at(number) { return record.task }
  holder = try @holder_after(number - 1)
  if record.task == holder and record.event is not :wake(_) { none } else { holder }
}

// Whether this record ends a hold and begins no other.
pub spec fn Holding.is_released_at(self, number: Int) -> Bool {
  @history.has(number) and @holder_after(number - 1) is not none and @holder_after(number) is none
}

spec fn Holding.translate(self, number: Int) -> Record? {
  time = (try @history.record(number)).time
  if @is_taken_at(number) {
    Record { time, task: stand_in, event: :run }
  } else {
    Record { time, task: if @is_released_at(number) { stand_in } else { bystander }, event: :sleep }
  }
}

// The same numbers and times, with each record that takes or releases the processor as the
// stand-in's.
pub spec fn Holding.translated(self) -> History {
  History { records: range_list(1, max_number + 1).map(number => @translate(number)) }
}

pub spec fn Holding.timeline(self) -> Timeline {
  Timeline { history: @translated(), task: stand_in }
}
