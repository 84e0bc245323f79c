// Why a lane that a batch doesn't visit is still right, once it's tied.
part of repairs

// ## Stretches

pub spec fn Run.is_stretch_of(self, history: History) -> Bool {
  @first <= @last
    and history.has_all(@first, @last)
    and not history.has(@first - 1)
    and not history.has(@last + 1)
}

pub spec fn stretch_around(history: History, number: Number) -> Run {
  opaque

  claim result.first <= number <= result.last
  claim if history.has(number) { result.is_stretch_of(history) }

  Run { first: stretch_start(history, number), last: stretch_end(history, number) }
}

spec fn stretch_start(history: History, number: Number) -> Number {
  claim result <= number and history.has_all(result, number - 1) and not history.has(result - 1)
  decreases number

  if history.has(number - 1) { stretch_start(history, number - 1) } else { number }
}

spec fn stretch_end(history: History, number: Number) -> Number {
  claim result >= number and history.has_all(number + 1, result) and not history.has(result + 1)
  decreases records.max_number - number

  if history.has(number + 1) { stretch_end(history, number + 1) } else { number }
}

spec fn Run.is_none_or_stretch_of(self, history: History) -> Bool {
  @size() == 0 or @is_stretch_of(history)
}

pub spec fn LooseEnd.is_in(self, history: History) -> Bool {
  @stretch.size() == 0
    or (@stretch.is_stretch_of(history)
      and @to
        == if @stretch.last == history.highest() { open_end } else { history.time(@stretch.last) })
}

// ## Lanes that aren't tied

// Whether the task has no record in this run.
pub spec fn Run.misses(self, line: Timeline) -> Bool {
  every number in @first..@last + 1 { not line.has_record(number) }
}

// Whether the span that begins with this record is the task's last in the run.
spec fn Run.ends_with(self, line: Timeline, number: Int) -> Bool {
  max(@first, 1) <= number <= @last and line.begins_none(number + 1, @last)
}

// Whether these are the task's spans, except that its last in the loose stretch may end anywhere.
pub spec fn nearly_matches(line: Timeline, spans: [Span], loose: Run) -> Bool {
  in_order(spans)
    and (every span in spans {
      line.has_start_of(span)
        and (span.to == line.end_after(span.number) or loose.ends_with(line, span.number))
    })
    and every number: Number {
      if line.begins_span(number) {
        any span in spans { span.number == number }
      }
    }
}

// Whether `tied` has the same spans, except that `last` ends at the loose end if it's in the
// stretch.
spec fn LooseEnd.ties(self, spans: [Span], last: Span, tied: [Span]) -> Bool {
  spans.has(last)
    and last.number <= @stretch.last
    and (every span in spans { not (last.number < span.number <= @stretch.last) })
    and in_order(tied)
    and every span: Span {
      tied.has(span)
        == if span.number == last.number and last.began_since(@stretch.first) {
          span == Span { ..last, to: @to }
        } else {
          spans.has(span)
        }
    }
}

proof fn tying_is_right(line: Timeline, spans: [Span], loose: LooseEnd, last: Span, tied: [Span]) {
  require loose.is_in(line.history) and nearly_matches(line, spans, loose.stretch)
  require loose.ties(spans, last, tied)
  claim line.matches(tied)

  if last.began_since(loose.stretch.first) {
    timeline.end_carries(line, last.number, loose.stretch.last)
    prove tied.has(Span { ..last, to: loose.to })
  }
}

pub proof fn same_records(was: Timeline, now: Timeline, spans: [Span], loose: Run) {
  require was.task == now.task and nearly_matches(was, spans, loose)
  require every number: Int { now.history.record(number) == was.history.record(number) }
  claim nearly_matches(now, spans, loose)

  prove every number: Int { now.begins_span(number) == was.begins_span(number) }
}

// ## Tasks that a batch doesn't visit

// Whether no other stretch has had its end moved by the batch.
pub spec fn Run.is_before_gap(self, placement: Placement) -> Bool {
  if placement.stretch.first > placement.was.highest() {
    @is_stretch_of(placement.was) and @last == placement.was.highest()
  } else {
    placement.now.continues(placement.was)
      or (@first == placement.stretch.first and @last == placement.first - 1)
  }
}

// Whether the task has no record in the batch, and none on one side of it in its stretch.
pub spec fn is_on_one_side(line: Timeline, batch: Run, stretch: Stretch) -> Bool {
  Run { first: stretch.first, last: batch.last }.misses(line)
    or Run { first: batch.first, last: stretch.last }.misses(line)
}

// Whether the task can be left alone, as the loose stretch goes from `was_loose` to `loose`.
pub spec fn is_spared(
  placement: Placement,
  task: u32,
  before_gap: Run,
  was_loose: Run,
  loose: Run,
) -> Bool {
  batch = Run { first: placement.first, last: placement.last }
  placement.is_right()
    and before_gap.is_before_gap(placement)
    and was_loose.is_none_or_stretch_of(placement.was)
    and loose.is_none_or_stretch_of(placement.now)
    and is_on_one_side(placement.after(task), batch, placement.stretch)
    and (loose.covers(before_gap) or before_gap.misses(placement.after(task)))
    and (loose.covers(was_loose) or was_loose.misses(placement.after(task)))
}

pub proof fn spared_lane_stays(
  placement: Placement,
  task: u32,
  before_gap: Run,
  was_loose: Run,
  loose: Run,
  spans: [Span],
) {
  require is_spared(placement, task, before_gap, was_loose, loose)
  require nearly_matches(placement.before(task), spans, was_loose)
  claim nearly_matches(placement.after(task), spans, loose)

  (was, now) = (placement.before(task), placement.after(task))
  prove every number: Int { now.begins_span(number) == was.begins_span(number) } by {
    start_stays(placement, task, number)
  }

  prove every span in spans {
    now.has_start_of(span)
      and (span.to == now.end_after(span.number) or loose.ends_with(now, span.number))
  } by {
    end_stays(placement, task, before_gap, was_loose, loose, span.number)
  }
}

proof fn start_stays(placement: Placement, task: u32, number: Int) {
  spec batch = Run { first: placement.first, last: placement.last }

  require placement.is_right() and is_on_one_side(placement.after(task), batch, placement.stretch)

  spec was = placement.before(task)
  spec now = placement.after(task)
  claim now.begins_span(number) == was.begins_span(number)

  if number < placement.first {
    timeline.same_start(was, now, number)
  } else if now.has_record(number) {
    if number > placement.stretch.last {
      timeline.same_later_start(was, now, placement.stretch.last + 1, number)
    } else {
      awake_stays(placement, task, number)
    }
  }
}

// A task whose records in the stretch are all after the batch isn't known to be awake until then.
proof fn awake_stays(placement: Placement, task: u32, number: Int) {
  spec was = placement.before(task)
  spec now = placement.after(task)

  require placement.is_right() and number >= placement.stretch.first
  require Run { first: placement.stretch.first, last: placement.last }.misses(now)

  claim now.is_awake_before(number) == was.is_awake_before(number)
  claim if number <= placement.last + 1 { not now.is_awake_before(number) }

  decreases number - placement.stretch.first

  if number > placement.stretch.first { awake_stays(placement, task, number - 1) }
}

proof fn end_stays(
  placement: Placement,
  task: u32,
  before_gap: Run,
  was_loose: Run,
  loose: Run,
  number: Number,
) {
  spec was = placement.before(task)
  spec now = placement.after(task)

  require is_spared(placement, task, before_gap, was_loose, loose) and was.begins_span(number)
  require every other: Int { now.begins_span(other) == was.begins_span(other) }

  claim loose.ends_with(now, number)
    or (now.end_after(number) == was.end_after(number) and not was_loose.ends_with(was, number))

  if number == 0 { return }
  last = stretch_end(was.history, number)
  prove if was_loose.ends_with(was, number) { was_loose.last == last }
  if not was.begins_none(number + 1, last) {
    closed_end_stays(was, now, number, last)
  } else {
    // The span is the task's last in its stretch, and still is if that has grown.
    grown = stretch_end(now.history, number)
    prove grown >= last
    prove if grown > last {
      placement.first <= last + 1 <= placement.last
        and placement.stretch.first <= number < placement.first
        and grown == placement.stretch.last
    }

    prove now.begins_none(number + 1, grown)
    timeline.end_carries(was, number, last)
    if not (loose.first <= number <= loose.last) {
      prove not (before_gap.first <= number <= before_gap.last)
      prove now.end_after(grown) == was.end_after(last)
    }
  }
}

// A span that the task's own record ended isn't changed by other tasks' records.
proof fn closed_end_stays(was: Timeline, now: Timeline, number: Int, last: Int) {
  require now.history.includes(was.history) and was.history.has_all(number, last)
  require every other: Int { now.begins_span(other) == was.begins_span(other) }
  require not was.begins_none(number + 1, last)
  claim now.end_after(number) == was.end_after(number)
  decreases last - number

  if not was.begins_span(number + 1) { closed_end_stays(was, now, number + 1, last) }
}
