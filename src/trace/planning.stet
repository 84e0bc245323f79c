// Chooses how a request's records get into the lanes. Every way gives the same spans, so a poor
// estimate here costs only time or memory. Both are counted in edits, each of which is to one lane.
part of trace

// ## Weaving or a backlog

type Plan =
  | weave       // Weave in the next batch.
  | redo_now    // Put off the rest, and redo what fits at once. That's quicker with many gaps.
  | redo_later  // Put off the rest for later changes, since weaving would take too much memory.

// Requests this small are woven in however short memory is, which is quicker than a backlog.
const always_affordable = 1_280

// The bytes that one request may take, and how many edits it has been charged for.
type Planner { budget: Int, edits: Int = 0 }

// `rest` is the batches that the target has yet to be given.
fn Planner.next_plan(edit self, target: Trace, rest: [Batch]) -> Plan {
  // Each later batch will visit a task at least, and every processor.
  to_come = (rest.size - 1) * (1 + target.processor_lanes.size())
  if @edits + to_come > target.time_to_redo(rest) { return :redo_now }

  @edits += target.edits_for(rest[0])
  affordable = max(target.edits_in(@budget), always_affordable)
  if @edits + to_come > affordable { :redo_later } else { :weave }
}

// Until it's saved, each batch that's put off takes a block, a stretch and a place in the backlog.
const bytes_per_batch = 2_048

// How many edits still fit, once the target has a whole request's records.
fn Planner.edits_to_redo(self, target: Trace, batches: [Batch]) -> Int {
  target.edits_in(@budget - bytes_per_batch * batches.size)
}

// ## Estimates of memory

// An edit replaces the lane's row, a node of spans and the nodes above it. A long lane shares its
// other nodes, so past a hundred spans or so it costs no more.
const bytes_per_row = 512
const bytes_per_span = 40
const max_spans_replaced = 100

// The runtime may copy all that a change has made.
const copies_held = 2

// About how many lanes one change can edit in this many bytes.
fn Trace.edits_in(self, budget: Int) -> Int {
  spans = min(@archive.record_count / max(@lanes.size(), 1), max_spans_replaced)
  budget / (copies_held * (bytes_per_row + bytes_per_span * spans))
}

// Each record takes some memory, and may be a new task's. So even a batch that has edited every
// lane is charged for its records.
const records_per_edit = 8

// About how many lanes `add` would edit for this batch.
fn Trace.edits_for(self, batch: Batch) -> Int {
  stretch = @archive.stretch_with(batch)
  before_gap = repairs.run_before_gap(batch, stretch, @archive.last_stretch())
  repaired = @repair_for(before_gap, @loose_run())?.to_edit else no_run
  min(batch.records.size, @lanes.size() + batch.records.size / records_per_edit)
    + @cost_of(repaired)
    + @cost_of(repairs.run_beside_join(batch, stretch))
    + @processor_lanes.size()
}

// ## Estimates of time

// Redoing a processor reads every record that the batches reach over. Redoing all the tasks' spans
// there takes about as long as several such passes.
const passes_for_tasks = 8
const reads_per_edit = 1_000

// About how many edits take as long as working through a backlog of these batches.
fn Trace.time_to_redo(self, batches: [Batch]) -> Int {
  reach = min(batches[batches.size - 1].last() - batches[0].first, @archive.record_count)
  @lanes.size() + reach * (passes_for_tasks + @processor_lanes.size()) / reads_per_edit
}

// ## Repairs

// The run whose tasks have to be edited, and the slack that's left afterward.
data Repair { to_edit: Run, slack: Slack }

// Returns none if the gap is at the loose end. Otherwise either the spans before the gap have to be
// edited, or the loose end has to move there, and then those of its old stretch do. It moves once
// leaving it has cost as much as moving it would, so the moves never cost more than the edits that
// led to them.
fn Trace.repair_for(self, before_gap: Run, was_loose: Run) -> Repair? {
  if @loose_run().covers(before_gap) { return none }

  cost = @slack().cost + @cost_of(before_gap)
  if cost < @cost_of(was_loose) {
    Repair { to_edit: before_gap, slack: Slack { ..@slack(), cost } }
  } else {
    Repair { to_edit: was_loose, slack: Slack { record: before_gap.first } }
  }
}

// About how many steps it takes to visit the tasks that have a record in this run.
fn Trace.cost_of(self, run: Run) -> Int { min(run.size(), @lanes.size()) }
