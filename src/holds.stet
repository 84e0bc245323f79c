// Turns a batch's records into a processor's spans. It has a lane like a task's, in which a hold
// counts as running and idle time as asleep. A hold's task is that of the record that began it.
import ./archive { Archive }
import ./holding { stand_in, Holding }
import ./lanes { Lane }
import ./records { Batch, Processor, TaskId }
import ./spans { Span }
import ./trace { Trace }
import ./weaving { Placement }

// Returns the processor of each run record that names one.
pub fn processors_taken(batch: Batch) -> List<Processor> {
  batch.records.filter_map(record => if record.event is :run { record.processor } else { none })
}

// Returns the processor's lane with the batch in it, or none if that changes nothing. The batch has
// to be in the archive and the tasks' lanes already.
pub fn weave(
  source: Trace,
  lane: Lane,
  processor: Processor,
  batch: Batch,
  placement: Placement,
) -> Lane? {
  var holder = holder_before(source.archive, lane, placement), arrived = List<Span>()
  to = placement.known_until()
  for i, record in batch.records {
    if record.event is :run and record.processor == processor {
      holder = record.task
      arrived.push(Span { number: batch.first + i, event: :run, from: record.time, to })
    } else if holder == record.task and record.event is not :wake(_) {
      holder = none
      arrived.push(Span { number: batch.first + i, event: :sleep, from: record.time, to })
    }
  }

  var last = placement.last
  if holder is some(task) and later_release(source, lane, task, placement) is some(release) {
    arrived.push(release)
    last = release.number
  }

  translated = Placement {
    ..placement,
    last,
    was: proof_only(Holding { history: placement.was, processor }.translated()),
    now: proof_only(Holding { history: placement.now, processor }.translated()),
  }

  weaving.weave(lane, stand_in, translated, arrived)
}

fn holder_before(source: Archive, lane: Lane, placement: Placement) -> TaskId? {
  span = lane.span_before(placement.first) else panic("every lane begins with record 0")
  if span.event is not :run or not span.began_since(placement.stretch.first) { return none }
  source.record(span.number).task
}

// A batch that fills a gap may leave a task holding the processor. Then a record from beyond the
// gap can turn out to have ended that hold, and this returns the idle span that it begins.
fn later_release(source: Trace, lane: Lane, holder: TaskId, placement: Placement) -> Span? {
  if placement.last == placement.stretch.last { return none }
  next = try source.lane(holder).span_after(placement.last)
  if next.number > placement.stretch.last { return none }
  if lane.span_after(placement.last) is some(known) and known.number <= next.number { return none }
  Span { number: next.number, event: :sleep, from: next.from, to: placement.known_until() }
}
