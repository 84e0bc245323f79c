// How a processor's holder follows from the records, and changes as more arrive.
part of holding

// Only taking or releasing the processor begins a span, since the stand-in is never woken.
pub proof fn spans_begin(holding: Holding) {
  spec line = holding.timeline()
  claim every number: Int {
    line.begins_span(number)
        == (number == 0 or holding.is_taken_at(number) or holding.is_released_at(number))
      and line.has_record(number) == (number != 0 and line.begins_span(number))
      and line.event(number) == if holding.is_taken_at(number) { Event.run } else { Event.sleep }
  }
}

// The holder is the same throughout a span, unless a gap cuts that short.
pub proof fn holder_in_span(holding: Holding, start: Int, number: Int) {
  require 0 <= start <= number and holding.timeline().begins_span(start)
  require holding.timeline().begins_none(start + 1, number)
  claim holding.holder_after(number)
    == if holding.is_taken_at(start) and holding.history.has_all(start, number) {
      holding.history.record(start)?.task
    } else {
      none
    }

  decreases number - start

  if start < number { holder_in_span(holding, start, number - 1) }
}

pub spec fn Holding.is_never_taken(self) -> Bool {
  every number: Int { not @is_taken_at(number) }
}

pub proof fn never_held(holding: Holding, number: Int) {
  require holding.is_never_taken()
  claim holding.holder_after(number) is none
  decreases number

  if number > 0 { never_held(holding, number - 1) }
}

proof fn holder_is_awake(holding: Holding, task: TaskId, number: Int) {
  require holding.holder_after(number) == task
  claim holding.timeline_of(task).is_awake_before(number + 1)
  decreases number

  if not holding.is_taken_at(number) { holder_is_awake(holding, task, number - 1) }
}

// A holder lets go just where its own next span begins.
pub proof fn holder_lets_go(holding: Holding, task: TaskId, number: Int) {
  require holding.holder_after(number - 1) == task
  require holding.history.has(number) and not holding.is_taken_at(number)
  claim holding.holder_after(number)
    == if holding.timeline_of(task).begins_span(number) { none } else { some(task) }

  holder_is_awake(holding, task, number - 1)
}

// Whether neither a gap, the task's own record nor another's run comes between these records.
pub spec fn Holding.is_undisturbed(self, task: TaskId, first: Int, last: Int) -> Bool {
  every number in first + 1..last + 1 {
    @history.has(number) and not @is_taken_at(number) and not @timeline_of(task).begins_span(number)
  }
}

pub proof fn holder_carries(holding: Holding, task: TaskId, first: Int, last: Int) {
  require holding.holder_after(first) == task and holding.is_undisturbed(task, first, last)
  claim every number in first..last + 1 { holding.holder_after(number) == task }
  decreases last - first

  if first < last { holder_carries(holding, task, first, last - 1) }
}

proof fn hold_ends_first(holding: Holding, task: TaskId, number: Int) {
  require holding.holder_after(number) == task and holding.history.is_in_time_order()
  claim holding.timeline().end_after(number) <= holding.timeline_of(task).end_after(number)
  decreases holding.history.highest() - number

  if holding.history.has(number + 1) {
    timeline.end_is_later(holding.timeline_of(task), number + 1)
    if not holding.is_taken_at(number + 1) { holder_lets_go(holding, task, number + 1) }
    if not holding.timeline().begins_span(number + 1) { hold_ends_first(holding, task, number + 1) }
  }
}

// ## Earlier and later records

// Later records have no bearing on earlier ones.
pub proof fn same_through(was: Holding, now: Holding, last: Int) {
  require was.processor == now.processor and now.history.is_same_through(was.history, last)
  claim now.translated().is_same_through(was.translated(), last)
  claim now.holder_after(last) == was.holder_after(last)

  prove every number: Int {
    if number <= last { now.holder_after(number) == was.holder_after(number) }
  }
}

proof fn holder_stays(was: Holding, now: Holding, number: Int) {
  require was.processor == now.processor and now.history.includes(was.history)
  claim if was.holder_after(number) is not none {
    now.holder_after(number) == was.holder_after(number)
  }

  decreases number

  if number > 0 { holder_stays(was, now, number - 1) }
}

// Past the last new record, all that's new is that the holder there goes on holding.
pub proof fn only_one_hold_is_new(was: Holding, now: Holding, last: Int, number: Int) {
  require was.processor == now.processor and now.history.includes(was.history)
  require now.history.is_same_from(was.history, last + 1) and 0 <= last <= number
  claim if now.holder_after(number) != was.holder_after(number) {
    now.holder_after(last) is some(task)
      and now.holder_after(number) == task
      and now.is_undisturbed(task, last, number)
      and every earlier in last..number + 1 { was.holder_after(earlier) is none }
  }

  decreases number - last

  holder_stays(was, now, number)
  if last < number and now.holder_after(number) != was.holder_after(number) {
    only_one_hold_is_new(was, now, last, number - 1)
    if now.holder_after(last) is some(task) { holder_lets_go(now, task, number) }
  }
}

// Earlier records have no bearing from where the processor is known to be taken or released.
pub proof fn same_from_span(was: Holding, now: Holding, start: Int) {
  require was.processor == now.processor and now.history.includes(was.history)
  require now.history.is_same_from(was.history, start) and was.timeline().has_record(start)
  claim now.translated().is_same_from(was.translated(), start)

  holder_stays(was, now, start - 1)
  prove every number: Int {
    if number >= start { now.holder_after(number) == was.holder_after(number) }
  } by {
    same_holder_from(was, now, start, number)
  }
}

proof fn same_holder_from(was: Holding, now: Holding, start: Int, number: Int) {
  require was.processor == now.processor and now.history.is_same_from(was.history, start)
  require start <= number and now.holder_after(start) == was.holder_after(start)
  claim now.holder_after(number) == was.holder_after(number)
  decreases number - start

  if number > start { same_holder_from(was, now, start, number - 1) }
}
