// The trace: the saved records, and a lane for each task and processor that's worked out from them.
part trace/adding, trace/catching_up, trace/planning, trace/reading, trace/starting
part proofs/catching_up, proofs/trace

import server/store
import ./archive { Archive, Stretch }
import ./backlog { Backlog, Sweep }
import ./drafts { Draft }
import ./history { History }
import ./holding { Holding }
import ./holds
import ./lanes { Lane }
import ./records { max_number, Batch, Number, Processor, TaskId, Time }
import ./refusal { Refusal }
import ./repairs { nearly_matches, no_loose_end, no_run, LooseEnd, Run }
import ./spans { open_end, time_in, Span, Window }
import ./timeline { Timeline }
import ./weaving { are_arrivals, arrivals_are_right, blank_span, Placement }

pub const max_tasks = 65_536

// A record of the stretch that has the loose end, and what editing other stretches has cost since
// it moved there.
data Slack { record: Number = 0, cost: Int = 0 }

type Lanes = store.Table<u32, Lane, store.Unsaved>

pub type Trace {
  pub readonly archive: Archive = Archive(),
  pub readonly late_batches: Int = 0,  // While this stays the same, the trace has only grown.
  lanes: store.Table<u32, Lane, store.Unsaved> = store.Table(),
  processor_lanes: store.Table<u32, Lane, store.Unsaved> = store.Table(),
  // These have one row at most. Only a table can be left unsaved, as the lanes are.
  slack_row: store.Table<u8, Slack, store.Unsaved> = store.Table(),
  backlog_row: store.Table<u8, Backlog, store.Unsaved> = store.Table(),
}

pub Trace is store.Tables

pub fn Trace.new() -> Trace { Trace {} }

pub spec fn Trace.history(self) -> History { @archive.history() }

pub spec fn Trace.timeline(self, task: u32) -> Timeline { Timeline { history: @history(), task } }

pub spec fn Trace.holding(self, processor: Processor) -> Holding {
  Holding { history: @history(), processor }
}

// Every lane has just the spans that the records call for, once it's tied or redone.
pub spec fn Trace.is_valid(self) -> Bool { @has_valid_tasks() and @has_valid_processors() }

pub spec fn Trace.has_valid_tasks(self) -> Bool {
  @history().has(@loose_record()) and @has_tasks_for(@backlog_row.row(0))
}

spec fn Trace.has_valid_processors(self) -> Bool { @has_processors_for(@backlog_row.row(0)) }

// Whether each task's lane is as far along as the backlog says, or up to date if there's none.
spec fn Trace.has_tasks_for(self, unfinished: Backlog?) -> Bool {
  @archive.is_valid() and match unfinished {
    none => are_lanes_of(@lanes, @history(), @loose_stretch())
    some(pending) => pending.is_for(@history()) and are_pending_tasks(@lanes, pending, @history())
  }
}

spec fn Trace.has_processors_for(self, unfinished: Backlog?) -> Bool {
  @archive.is_valid() and match unfinished {
    none => are_processors_of(@processor_lanes, @history())
    some(pending) =>
      pending.is_for(@history()) and are_pending_processors(@processor_lanes, pending, @history())
  }
}

spec fn Trace.loose_record(self) -> Number { @slack_row.row(0)?.record else 0 }

spec fn Trace.loose_stretch(self) -> Run { repairs.stretch_around(@history(), @loose_record()) }

// No record has been lost, and any late batch has been counted. Viewers rely on that count to know
// which columns can have changed.
pub spec fn Trace.follows(self, earlier: Trace) -> Bool {
  @history().includes(earlier.history())
    and @late_batches >= earlier.late_batches
    and (@late_batches > earlier.late_batches or @history().extends(earlier.history()))
}

pub spec fn Trace.differs_only_in_blocks(self, earlier: Trace) -> Bool {
  identical(self, Trace { ..earlier, archive: @archive })
    and @archive.differs_only_in_blocks(earlier.archive)
}

pub proof fn starts_valid() {
  claim Trace().is_valid()

  archive.starts_empty()
  no_lanes_yet(Trace().lanes, Trace().history(), Trace().loose_stretch())
  no_processors_yet(Trace().processor_lanes, Trace().history())
}

// The time of the last record. Everything after it is unknown.
pub fn Trace.end(self) -> Time {
  claim if @is_valid() { result == @history().end() }

  @archive.last_stretch().end
}

pub data Status { start: Time, end: Time, record_count: Int, missing_count: Int, late_batches: Int }

pub spec fn Status.is_of(self, history: History) -> Bool {
  @end == history.end()
    and @record_count == history.count(1, max_number + 1)
    and @record_count + @missing_count == history.highest()
}

pub fn Trace.status(self) -> Status {
  claim result.late_batches == @late_batches
  claim if @is_valid() { result.is_of(@history()) }

  Status {
    start: @archive.start,
    end: @end(),
    record_count: @archive.record_count,
    missing_count: @archive.last_stretch().last - @archive.record_count,
    late_batches: @late_batches,
  }
}

fn Trace.slack(self) -> Slack { @slack_row.get(0) else Slack {} }

fn Trace.loose_run(self) -> Run {
  claim if @archive.is_valid() and @history().has(@loose_record()) { result == @loose_stretch() }

  stretch = @archive.stretch_at(@slack().record)
  Run { first: stretch.first, last: stretch.last }
}

fn Trace.loose_end(self) -> LooseEnd {
  claim if @archive.is_valid() and @history().has(@loose_record()) {
    result.stretch == @loose_stretch() and result.is_in(@history())
  }

  stretch = @archive.stretch_at(@slack().record)
  LooseEnd {
    stretch: Run { first: stretch.first, last: stretch.last },
    to: if stretch.last == @archive.last_stretch().last { open_end } else { stretch.end },
  }
}

// This only changes how the records are stored.
pub fn Trace.compact_blocks(edit self, groups: [Number]) {
  claim @differs_only_in_blocks(old self)
  claim if old @archive.is_valid() {
    @archive.is_valid() and identical(@history(), old @history())
  }

  claim if old @is_valid() { @is_valid() }

  for group in groups { @archive.compact_blocks(group) }
}
