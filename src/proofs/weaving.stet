// Why weaving gives each task the spans that timeline.stet describes.
part of weaving

spec fn is_arrival(span: Span, task: u32, batch: Batch, placement: Placement) -> Bool {
  batch.record(span.number) is some(record)
    and record.task == task
    and record.time == span.from
    and record.event == span.event
    and span.to == placement.known_until()
}

pub spec fn are_arrivals(
  arrived: Map<u32, List<Span>>,
  batch: Batch,
  placement: Placement,
) -> Bool {
  (every task, spans in arrived {
    every span in spans { is_arrival(span, task, batch, placement) }
  })
    and every i, record in batch.records {
      arrived.get(record.task) is some(spans)
        and any span in spans { span.number == batch.first + i }
    }
}

pub proof fn arrivals_are_right(
  arrived: Map<u32, List<Span>>,
  task: u32,
  batch: Batch,
  placement: Placement,
) {
  require are_arrivals(arrived, batch, placement) and placement.now.adds(batch, placement.was)
  require placement.first == batch.first and placement.last == batch.last()
  claim placement.brings(task, arrived.get(task) else [])
}

pub proof fn is_right_for_any_task(placement: Placement, task: u32) {
  require placement.is_right()
  claim placement.is_right_for(task)

  (was, now) = (placement.before(task), placement.after(task))
  prove every number: Int {
    if number > placement.last and now.begins_span(number) { was.begins_span(number) }
  } by {
    timeline.stays_awake(was, now, number)
  }
}

// ## The affected spans

// Whether `affected` is all of these spans from its first one through this number.
spec fn is_cut_from(spans: [Span], affected: [Span], through: Int) -> Bool {
  affected.size > 0
    and is_run_of(affected, affected[0].number, through)
    and (every span in affected { spans.has(span) })
    and every span in spans {
      if affected[0].number <= span.number <= through { affected.has(span) }
    }
}

// Whether just the first span is before the batch, and at most the last is after it.
spec fn Placement.borders(self, affected: [Span]) -> Bool {
  affected.size > 0
    and in_order(affected)
    and affected[0].number < @first
    and (every i in 1..affected.size { @first <= affected[i].number <= @stretch.last })
    and every i in 0..affected.size - 1 { affected[i].number <= @last }
}

spec fn Placement.affects(self, spans: [Span], affected: [Span]) -> Bool {
  @borders(affected)
    and is_cut_from(spans, affected, @reach(affected))
    and (@reach(affected) > @last
      or every span in spans { not (@last < span.number <= @stretch.last) })
}

// What weaving relies on about the spans on either side of the batch, once the batch has arrived.
spec fn Placement.has_right_borders(self, task: u32, affected: [Span]) -> Bool {
  line = @after(task)
  before = affected.first() else return false
  after = affected[affected.size - 1]
  line.has_start_of(before)
    and line.begins_none(before.number + 1, @first - 1)
    and (before.began_since(@stretch.first)
      or min(before.to, @old_trace_end) == line.end_after(before.number))
    and if after.number > @last {
      is_record(line, after)
        and after.to == line.end_after(after.number)
        and line.begins_none(@last + 1, after.number - 1)
    } else {
      line.begins_none(@last + 1, @stretch.last)
    }
}

spec fn is_record(line: Timeline, span: Span) -> Bool {
  line.has_record(span.number)
    and span.event == line.event(span.number)
    and span.from == line.history.time(span.number)
}

proof fn borders_are_right(spans: [Span], affected: [Span], task: u32, placement: Placement) {
  require placement.is_right_for(task)
    and placement.before(task).matches(spans)
    and placement.affects(spans, affected)
  claim placement.has_right_borders(task, affected)

  (was, now) = (placement.before(task), placement.after(task))
  (before, after) = (affected[0], affected[affected.size - 1])
  prove was.has_span(before) and was.has_span(after)
  prove every number in before.number..placement.first {
    now.begins_span(number) == was.begins_span(number)
  } by {
    timeline.same_start(was, now, number)
  }

  prove every number in before.number + 1..placement.first { not was.begins_span(number) }

  prove every number in placement.last + 1..placement.stretch.last + 1 {
    if now.begins_span(number) { after.number > placement.last and number >= after.number }
  }

  if before.number < placement.stretch.first {
    timeline.end_before_gap(was, now, before.number, placement.stretch.first - 1)
  }

  if after.number > placement.last {
    timeline.same_later_end(was, now, after.number, after.number)
  }
}

// ## The woven spans

// Whether these are the spans that begin from `first` through this number. The last may have the
// wrong end.
spec fn is_woven(line: Timeline, woven: [Span], first: Int, through: Int) -> Bool {
  woven.size > 0
    and is_run_of(woven, first, through)
    and (every span in woven { line.has_start_of(span) })
    and (every i in 0..woven.size - 1 { woven[i].to == line.end_after(woven[i].number) })
    and every number in first..through + 1 {
      if line.begins_span(number) {
        any span in woven { span.number == number }
      }
    }
}

spec fn is_part_of(line: Timeline, woven: [Span], first: Int, through: Int) -> Bool {
  is_woven(line, woven, first, through) and every span in woven { line.has_span(span) }
}

// The last span so far runs to the end of the batch's stretch, unless it's from an earlier one.
spec fn Placement.leaves_open(self, task: u32, span: Span) -> Bool {
  span.to
    == if span.began_since(@stretch.first) {
      @known_until()
    } else {
      @after(task).end_after(span.number)
    }
}

spec fn is_appended(earlier: [Span], woven: [Span], span: Span, stretch: Stretch) -> Bool {
  previous = earlier.last() else return false
  kept = earlier[..earlier.size - 1]
  woven
    == if not previous.began_since(stretch.first) {
      earlier + [span]
    } else if span.event is :wake(_) and previous.event is not :sleep {
      kept + [Span { ..previous, to: span.to }]
    } else {
      kept + [Span { ..previous, to: span.from }, span]
    }
}

proof fn append_is_right(
  line: Timeline,
  earlier: [Span],
  woven: [Span],
  span: Span,
  stretch: Stretch,
  first: Int,
  through: Int,
) {
  require is_woven(line, earlier, first, through) and is_appended(earlier, woven, span, stretch)
  require stretch.is_in(line.history) and stretch.first <= span.number <= stretch.last
  require is_record(line, span)
    and through < span.number
    and line.begins_none(through + 1, span.number - 1)

  spec previous = earlier[earlier.size - 1]

  require previous.began_since(stretch.first) or previous.to == line.end_after(previous.number)

  claim is_woven(line, woven, first, span.number)
  spec last = woven[woven.size - 1]
  claim last.began_since(stretch.first)
    and last.to == span.to
    and line.end_after(last.number) == line.end_after(span.number)

  timeline.awake_carries(line, previous.number, span.number)

  if not previous.began_since(stretch.first) {} else if span.event is :wake(_)
      and previous.event is not :sleep {
    timeline.end_carries(line, previous.number, span.number)
  } else {
    timeline.end_carries(line, previous.number, span.number - 1)
  }
}

proof fn open_to_the_end(woven: [Span], first: Int, through: Int, task: u32, placement: Placement) {
  spec line = placement.after(task)

  require placement.is_right_for(task)
    and is_woven(line, woven, first, through)
    and through <= placement.last
  require placement.leaves_open(task, woven[woven.size - 1])
    and line.begins_none(through + 1, placement.stretch.last)

  claim is_part_of(line, woven, first, placement.last)

  last = woven[woven.size - 1]
  if last.began_since(placement.stretch.first) {
    timeline.end_carries(line, last.number, placement.stretch.last)
  }
}

// ## The whole lane

// Whether `edited` has the woven spans from `first` through this number, and the old ones
// elsewhere.
spec fn is_exchange(
  spans: [Span],
  edited: [Span],
  woven: [Span],
  first: Int,
  through: Int,
) -> Bool {
  every span: Span {
    edited.has(span)
      == if first <= span.number <= through { woven.has(span) } else { spans.has(span) }
  }
}

proof fn exchange_is_right(
  spans: [Span],
  edited: [Span],
  affected: [Span],
  woven: [Span],
  task: u32,
  placement: Placement,
) {
  require placement.is_right_for(task)
    and placement.before(task).matches(spans)
    and placement.affects(spans, affected)

  spec first = affected[0].number
  spec through = placement.reach(affected)

  require is_part_of(placement.after(task), woven, first, through)
  require in_order(edited) and is_exchange(spans, edited, woven, first, through)

  claim placement.after(task).matches(edited)

  (was, now) = (placement.before(task), placement.after(task))

  prove every span in spans {
    if span.number < first or span.number > through { now.has_span(span) }
  } by {
    others_stay(spans, affected, task, placement, span.number)
  }

  prove every number: Number {
    if now.begins_span(number) {
      any span in edited { span.number == number }
    }
  } by {
    if first <= number <= through {
      if woven.first_where(span => span.number == number) is some(found) { prove edited.has(found) }
    } else {
      if spans.first_where(span => span.number == number) is some(found) { prove edited.has(found) }
    }
  }
}

proof fn others_stay(
  spans: [Span],
  affected: [Span],
  task: u32,
  placement: Placement,
  number: Number,
) {
  require placement.is_right_for(task)
    and placement.before(task).matches(spans)
    and placement.affects(spans, affected)
  require number < affected[0].number or number > placement.reach(affected)

  spec was = placement.before(task)
  spec now = placement.after(task)
  claim now.begins_span(number) == was.begins_span(number)
  claim if was.begins_span(number) { now.end_after(number) == was.end_after(number) }

  (before, after) = (affected[0], affected[affected.size - 1])
  if number < before.number {
    timeline.same_start(was, now, number)
    timeline.same_end(was, now, number, before.number)
  } else if after.number > placement.last or number > placement.stretch.last + 1 {
    fresh = if after.number > placement.last { after.number } else { placement.stretch.last + 1 }
    timeline.same_later_start(was, now, fresh, number)
    if was.begins_span(number) { timeline.same_later_end(was, now, fresh, number) }
  }
}
