// Who holds a processor, given the records that have arrived. Only claims use this, and it shares
// no code with holders.stet or holds.stet.
//
// A processor's spans are those of a stand-in task, which runs whenever any task takes the
// processor, and sleeps when its holder lets go. Like any task, the stand-in is unknown until its
// first record, and again after each gap. So all that's proved of timelines is true of processors.
part proofs/holding

import ./history { History }
import ./records { max_number, Event, Processor, Record, TaskId }
import ./spans { Span }
import ./timeline { Timeline }

pub const stand_in = 1
const bystander = 2

pub spec data Holding { history: History, processor: Processor }

pub spec fn Holding.is_taken_at(self, number: Int) -> Bool {
  @history.record(number) is some(record)
    and record.event is :run
    and record.processor == @processor
}

// The task that's known to hold the processor just after this record.
pub spec fn Holding.holder_after(self, number: Int) -> TaskId? {
  decreases number

  record = try @history.record(number)
  if @is_taken_at(number) { return record.task }
  holder = try @holder_after(number - 1)
  if record.task == holder and record.event is not :wake(_) { none } else { holder }
}

// Whether this record ends a hold and begins no other.
pub spec fn Holding.is_released_at(self, number: Int) -> Bool {
  @history.has(number) and @holder_after(number - 1) is not none and @holder_after(number) is none
}

spec fn Holding.translate(self, number: Int) -> Record? {
  time = (try @history.record(number)).time
  if @is_taken_at(number) {
    Record { time, task: stand_in, event: :run }
  } else {
    Record { time, task: if @is_released_at(number) { stand_in } else { bystander }, event: :sleep }
  }
}

// The same numbers and times, with each record that takes or releases the processor as the
// stand-in's.
pub spec fn Holding.translated(self) -> History {
  opaque

  claim every number: Int { result.record(number) == @translate(number) }
  claim every number: Int {
    result.has(number) == @history.has(number) and result.time(number) == @history.time(number)
  }

  claim result.highest() == @history.highest()
  claim result.is_in_time_order() == @history.is_in_time_order()

  History { records: range_list(1, max_number + 1).map(number => @translate(number)) }
}

pub spec fn Holding.timeline(self) -> Timeline {
  Timeline { history: @translated(), task: stand_in }
}

pub spec fn Holding.timeline_of(self, task: u32) -> Timeline {
  Timeline { history: @history, task }
}

// **Blame.** Each hold begins with a run record that names the processor, and lies within the span
// of running that this begins in the task's own row. So no task is blamed for any other time.
pub proof fn holder_was_running(holding: Holding, hold: Span) {
  require holding.history.is_in_time_order()
  require holding.timeline().has_span(hold) and hold.event is :run
  claim holding.history.record(hold.number) is some(record)
    and record.processor == holding.processor
    and any own in holding.timeline_of(record.task).spans() {
      own.number == hold.number
        and own.event is :run
        and own.from == hold.from
        and hold.to <= own.to
    }

  spans_begin(holding)
  if holding.history.record(hold.number) is some(record) {
    hold_ends_first(holding, record.task, hold.number)
    prove holding.timeline_of(record.task).begins_span(hold.number)
  }
}
