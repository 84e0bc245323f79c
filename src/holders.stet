// Follows who holds a processor from one record to the next, for both weaving and redoing its lane.
// The claims judge this by holding.stet, which states the rule without it.
import ./archive { Archive, Stretch }
import ./holding { Holding }
import ./records { Event, Number, Processor, Record, TaskId }
import ./spans { Span }

// `task` is none while the processor is idle or unknown.
pub data Holder { processor: Processor, task: TaskId? }

// Moves on past the record. Returns the event of the processor's span that it begins, if any.
pub fn Holder.pass(edit self, record: Record) -> Event? {
  if record.event is :run and record.processor == @processor {
    @task = record.task
    Event.run
  } else if @task == record.task and record.event is not :wake(_) {
    @task = none
    Event.sleep
  } else {
    none
  }
}

// Returns who holds a processor just before this record. `latest` is its last span before that, and
// `stretch` is the last to begin at or before the record.
pub fn holder_before(
  source: Archive,
  number: Number,
  latest: Span,
  stretch: Stretch,
  held: ProofOnly<Holding>,
) -> TaskId? {
  spec is_sound = source.is_valid()
    and source.history().includes(held.history)
    and latest.number < number
    and held.timeline().has_start_of(latest)
    and held.timeline().begins_none(latest.number + 1, number - 1)
    and stretch.first <= number
    and not held.history.has(stretch.first - 1)
    and held.history.has_all(stretch.first, min(stretch.last, number - 1))
    and held.history.has_none(stretch.last + 1, number - 1)
  claim if is_sound { result == held.holder_after(number - 1) }

  proof if is_sound { holding.holder_in_span(held, latest.number, number - 1) }
  is_unbroken = latest.began_since(stretch.first) and stretch.last >= number - 1
  if latest.event is not :run or not is_unbroken { return none }
  source.record(latest.number).task
}
