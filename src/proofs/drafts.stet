// Why redoing a draft gives the spans that timeline.stet describes.
part of drafts

pub spec fn is_draft(line: Timeline, spans: [Span], stale: Run) -> Bool {
  if stale.size() == 0 { return line.matches(spans) }
  in_order(spans)
    and stale.first >= 1
    and (every span in spans {
      if span.number < stale.first {
        line.has_start_of(span)
          and (span.to == line.end_after(span.number)
            or line.begins_none(span.number + 1, stale.first - 1))
      } else {
        span.number <= stale.last or line.has_span(span)
      }
    })
    and every number: Number {
      if line.begins_span(number) and not (stale.first <= number <= stale.last) {
        any span in spans { span.number == number }
      }
    }
}

// Whether `stale` runs from the changed records to the next span, or else to the last record.
pub spec fn reaches(stale: Run, changed: Run, spans: [Span], now: History) -> Bool {
  stale.first == changed.first
    and (stale.last == now.highest()
      or (stale.last > changed.last and any span in spans { span.number == stale.last }))
}

spec fn is_record(line: Timeline, span: Span) -> Bool {
  line.has_record(span.number)
    and span.event == line.event(span.number)
    and span.from == line.history.time(span.number)
}

// Whether a task's stale spans are its records, and have each old one that begins a span.
pub spec fn Draft.is_of_task(self, line: Timeline, was: History) -> Bool {
  @is_of(line) and has_old_starts(line, @lane.spans(), @stale, was)
}

pub spec fn has_old_starts(line: Timeline, spans: [Span], stale: Run, was: History) -> Bool {
  (every span in spans {
    if stale.first <= span.number <= stale.last { is_record(line, span) }
  })
    and every number in stale.first..stale.last + 1 {
      if line.begins_span(number) and was.has(number) {
        any span in spans { span.number == number }
      }
    }
}

// Whether these are the task's records, and include all that `was` doesn't have.
pub spec fn are_new(numbers: [Number], line: Timeline, was: History) -> Bool {
  (every number in numbers { line.has_record(number) }) and every number: Number {
    if line.has_record(number) and not was.has(number) { numbers.has(number) }
  }
}

// ## A new draft

// Whether the changed records have no bearing on the earlier spans, or on any after the next.
pub spec fn is_local(changed: Run, was: Timeline, now: Timeline) -> Bool {
  was.task == now.task
    and 1 <= changed.first <= changed.last <= now.history.highest()
    and was.history.highest() <= now.history.highest()
    and now.history.is_same_through(was.history, changed.first - 1)
    and every number: Int {
      if number > changed.last and was.has_record(number) {
        now.history.is_same_from(was.history, number)
      }
    }
}

pub proof fn starts_right(draft: Draft, changed: Run, was: Timeline, now: Timeline) {
  require is_local(changed, was, now) and was.matches(draft.lane.spans())
  require reaches(draft.stale, changed, draft.lane.spans(), now.history)
  claim draft.is_of(now)

  (spans, stale) = (draft.lane.spans(), draft.stale)
  prove every number: Number {
    if not (stale.first <= number <= stale.last) {
      now.begins_span(number) == was.begins_span(number)
    }
  } by {
    // Before the stale run the records are the same, and after it they are from an old span on.
    if number < stale.first {
      timeline.same_start(was, now, number)
    } else if stale.last != now.history.highest() {
      timeline.same_later_start(was, now, stale.last, number)
    }
  }

  prove every span in spans {
    if span.number > stale.last { now.has_span(span) }
  } by {
    prove was.has_record(stale.last)
    timeline.same_later_end(was, now, stale.last, span.number)
  }

  prove every span in spans {
    every next in span.number + 1..stale.first {
      if now.begins_span(next) { span.to == now.end_after(span.number) }
    }
  } by {
    timeline.same_end(was, now, span.number, next)
  }
}

// ## One piece

// A processor's stand-in has other records than the archive's, with the same numbers and times.
spec fn has_same_times(a: History, b: History) -> Bool {
  a.highest() == b.highest() and every number: Int {
    a.has(number) == b.has(number) and a.time(number) == b.time(number)
  }
}

// Whether these are the lane's records in order, with each that begins a span in this run.
spec fn are_starts(starts: [Span], line: Timeline, first: Int, last: Int) -> Bool {
  (every j in 0..starts.size {
    every i in 0..j { starts[i].number <= starts[j].number }
  })
    and (every span in starts { is_record(line, span) })
    and every number in first..last + 1 {
      if line.begins_span(number) {
        any span in starts { span.number == number }
      }
    }
}

// Whether these are the spans that begin in this run.
spec fn are_spans(spans: [Span], line: Timeline, first: Int, last: Int) -> Bool {
  (every span in spans { line.has_span(span) }) and every number in first..last + 1 {
    if line.begins_span(number) {
      any span in spans { span.number == number }
    }
  }
}

// Whether the span begins in this stretch, and is right but for its end.
spec fn is_open(span: Span, stretch: Stretch, line: Timeline) -> Bool {
  line.has_start_of(span)
    and stretch.is_in(line.history)
    and stretch.first <= span.number <= stretch.last
}

proof fn last_in_stretch(line: Timeline, open: Span, stretch: Stretch) {
  require is_open(open, stretch, line) and line.begins_none(open.number + 1, stretch.last)
  claim line.end_after(open.number)
    == if open.number == 0 {
      0
    } else if stretch.last == line.history.highest() {
      open_end
    } else {
      stretch.end
    }

  // The span lasts past each later record of its stretch.
  if open.number > 0 { timeline.end_carries(line, open.number, stretch.last) }
}

proof fn next_record(line: Timeline, open: Span, stretch: Stretch, next: Span) {
  require is_open(open, stretch, line) and is_record(line, next) and open.number < next.number
  require line.begins_none(open.number + 1, next.number - 1)
  claim line.begins_span(next.number)
    == not (open.event is not :sleep and next.number <= stretch.last and next.event is :wake(_))
  claim if line.begins_span(next.number) { line.has_span(ended(open, stretch, next)) }

  // No span begins between the two records, so what was true at the first is still true.
  timeline.awake_carries(line, open.number, next.number)

  // The span ends at the next record, unless a gap comes first.
  if next.number > stretch.last {
    last_in_stretch(line, open, stretch)
  } else if open.number > 0 {
    timeline.end_carries(line, open.number, next.number - 1)
  }
}

// The piece is `redone` and then `closed`, whose end is only right if nothing is left to redo.
proof fn piece_is_right(
  line: Timeline,
  before: Draft,
  after: Draft,
  redone: [Span],
  closed: Span,
  first: Int,
  last: Int,
) {
  spec stale = before.stale

  require before.is_of(line) and first < stale.first <= last <= stale.last
  require line.begins_span(first) and first <= closed.number <= last
  require are_spans(redone, line, first, closed.number - 1) and is_run_of(redone, first, last)
  require line.has_start_of(closed) and line.begins_none(closed.number + 1, last)
  require if last < stale.last {
    after.stale.first == last + 1 and after.stale.last == stale.last
  } else {
    after.stale.size() == 0 and line.has_span(closed)
  }

  require every span: Span {
    after.lane.spans().has(span)
      == if first <= span.number <= last {
        redone.has(span) or span == closed
      } else {
        before.lane.spans().has(span)
      }
  }

  claim after.is_of(line)

  (earlier, later) = (before.lane.spans(), after.lane.spans())
  prove later.has(closed)
  prove every span in redone { later.has(span) }
  prove every span in earlier { first <= span.number <= last or later.has(span) }
  prove every span in later {
    if span.number < first or span.number > stale.last { line.has_span(span) }
  }

  prove every number: Number {
    if line.begins_span(number) and not (last < number <= stale.last) {
      any span in later { span.number == number }
    }
  }
}
