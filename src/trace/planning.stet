// Chooses the cheapest way to get a request's records into the lanes. Every way gives the same
// spans, so a poor estimate here costs only time or memory.
part of trace

// ## Repairs

// The run whose tasks have to be edited, and the slack that's left afterward.
data Repair { to_edit: Run, slack: Slack }

// Returns none if the gap is at the loose end. Otherwise either the spans before the gap have to be
// edited, or the loose end has to move there, and then those of its old stretch do. It moves once
// leaving it has cost as much as moving it would, so the moves never cost more than the edits that
// led to them.
fn Trace.repair_for(self, before_gap: Run, was_loose: Run) -> Repair? {
  if @loose_run().covers(before_gap) { return none }

  cost = @slack().cost + @cost_of(before_gap)
  if cost < @cost_of(was_loose) {
    Repair { to_edit: before_gap, slack: Slack { ..@slack(), cost } }
  } else {
    Repair { to_edit: was_loose, slack: Slack { record: before_gap.first } }
  }
}

// About how many steps it takes to visit the tasks that have a record in this run.
fn Trace.cost_of(self, run: Run) -> Int { min(run.size(), @lanes.size()) }

// About how many lanes `add` would edit for this batch.
fn Trace.edits_for(self, batch: Batch) -> Int {
  stretch = @archive.stretch_with(batch)
  before_gap = repairs.run_before_gap(batch, stretch, @archive.last_stretch())
  to_edit = @repair_for(before_gap, @loose_run())?.to_edit else no_run

  // Each record takes some room, and may be a new task's.
  min(batch.records.size, @lanes.size() + batch.records.size / 8)
    + @cost_of(to_edit)
    + @cost_of(repairs.run_beside_join(batch, stretch))
    + @processor_lanes.size()
}
