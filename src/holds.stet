// Turns a batch's records into a processor's spans. It has a lane like a task's, in which a hold
// counts as running and idle time as asleep. A hold's task is that of the record that began it.
part proofs/holds

import ./holders { holder_before }
import ./holding { stand_in, Holding }
import ./lanes { Lane }
import ./records { Batch, Processor, TaskId }
import ./spans { Span }
import ./trace { Trace }
import ./weaving { is_run_of, Placement }

// Returns the processor of each run record that names one.
pub fn processors_taken(batch: Batch) -> List<Processor> {
  claim every processor: Processor {
    result.has(processor)
      == any record in batch.records { record.event is :run and record.processor == processor }
  }

  batch.records.filter_map(record => if record.event is :run { record.processor } else { none })
}

// Whether the batch is in the archive, and also in the tasks' lanes if any record follows it.
pub spec fn is_ready(source: Trace, batch: Batch, placement: Placement) -> Bool {
  placement.is_right()
    and placement.now.adds(batch, placement.was)
    and source.archive.is_valid()
    and source.history().includes(placement.now)
    and (placement.last == placement.stretch.last
      or (source.has_valid_tasks() and identical(source.history(), placement.now)))
}

// Returns the processor's lane with the batch in it, or none if that changes nothing.
pub fn weave(
  source: Trace,
  lane: Lane,
  processor: Processor,
  batch: Batch,
  placement: Placement,
) -> Lane? {
  proved require placement.first == batch.first and placement.last == batch.last()
  spec was = Holding { history: placement.was, processor }
  spec now = Holding { history: placement.now, processor }
  spec is_sound = is_ready(source, batch, placement) and was.timeline().matches(lane.spans())

  // **Repairs.** A lane that was right for the earlier records is right for them all.
  claim if is_sound {
    now.timeline().matches(if result is some(edited) { edited.spans() } else { lane.spans() })
  }

  latest = lane.span_before(batch.first) else panic("every lane begins with record 0")
  held_by = holder_before(source.archive, batch.first, latest, placement.stretch, proof_only(was))
  var holder = holders.Holder { processor, task: held_by }, arrived = List<Span>()
  proof if is_sound { holding.same_through(was, now, placement.first - 1) }
  to = placement.known_until()
  for i, record in batch.records {
    invariant is_run_of(arrived, batch.first, batch.first + i - 1)
    invariant if is_sound { holder.task == now.holder_after(batch.first + i - 1) }
    invariant if is_sound { are_arrivals(arrived, now, placement, batch.first + i - 1) }

    prove if is_sound { placement.now.record(batch.first + i) == record }
    if holder.pass(record) is some(event) {
      arrived.push(Span { number: batch.first + i, event, from: record.time, to })
    }
  }

  var last = placement.last
  if holder.task is some(task) and later_release(source, lane, task, placement) is some(release) {
    proof if is_sound { release_is_next(release.number, task, processor, placement) }
    arrived.push(release)
    last = release.number
  }

  translated = Placement {
    ..placement,
    last,
    was: proof_only(was.translated()),
    now: proof_only(now.translated()),
  }

  proof if is_sound {
    translation_is_right(arrived, processor, placement, translated)
  }

  weaving.weave(lane, stand_in, translated, arrived)
}

// A batch that fills a gap may leave a task holding the processor. Then a record from beyond the
// gap can turn out to have ended that hold, and this returns the idle span that it begins.
fn later_release(source: Trace, lane: Lane, holder: TaskId, placement: Placement) -> Span? {
  spec is_sound = placement.last == placement.stretch.last
    or (source.has_valid_tasks() and identical(source.history(), placement.now))
  claim if result is some(span) {
    placement.last < span.number <= placement.stretch.last
      and span.event is :sleep
      and span.to == placement.known_until()
      and if is_sound { span.from == placement.now.time(span.number) }
  }

  claim every processor: Processor {
    if is_sound and Holding { history: placement.was, processor }.timeline().matches(lane.spans()) {
      every number: Int {
        is_later_release(number, holder, processor, placement)
          == (result is some(span) and span.number == number)
      }
    }
  }

  if placement.last == placement.stretch.last { return none }
  next = try source.lane(holder).span_after(placement.last)
  if next.number > placement.stretch.last { return none }
  if lane.span_after(placement.last) is some(known) and known.number <= next.number { return none }
  Span { number: next.number, event: :sleep, from: next.from, to: placement.known_until() }
}
