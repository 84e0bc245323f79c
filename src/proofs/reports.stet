// Lemmas about the time that a report covers.
part of reports

spec fn are_recorded(spans: [Span], history: History) -> Bool {
  every span in spans {
    if span.event is :run { history.record(span.number) is not none }
  }
}

// Whether the totals have grown by just the time of these spans' holds.
spec fn are_added(
  before: Map<TaskId, Int>,
  after: Map<TaskId, Int>,
  source: Archive,
  spans: [Span],
  window: Window,
) -> Bool {
  after.values().sum() == before.values().sum() + time_in(spans, :running, window.from, window.to)
    and (if every _, time in before { time > 0 } {
      every _, time in after { time > 0 }
    })
    and if source.is_valid() and are_recorded(spans, source.history()) {
      every task: TaskId {
        (after.get(task) else 0)
          == (before.get(task) else 0)
            + held_by(task, spans, source.history(), window.from, window.to)
      }
    }
}

proof fn nobody_held(spans: [Span], history: History, from: Int, to: Int) {
  require time_in(spans, :running, from, to) == 0
  claim every task: TaskId { held_by(task, spans, history, from, to) == 0 }
}

proof fn longest_are_listed(shares: [Share], count: Int, totals: Map<TaskId, Int>) {
  require count == min(shares.size, max_listed) and are_ranked(shares)
  require every task, time in totals { shares.has(Share { task, time }) }
  claim every task: TaskId {
    if totals.get(task) is some(time) {
      (any share in shares[..count] { share.task == task })
        or (count == max_listed and every share in shares[..count] { share.outranks(task, time) })
    }
  }
}

// A processor never waits, and no time is in two of its spans.
proof fn held_or_idle(held: Holding, from: Int, to: Int) {
  spec all = held.timeline().spans()

  require held.history.is_in_time_order() and from <= to

  claim are_recorded(all, held.history)
  claim known_time(all, from, to)
    == time_in(all, :running, from, to) + time_in(all, :asleep, from, to)
  claim known_time(all, from, to) <= to - from

  holding.spans_begin(held)
  timeline.spans_never_overlap(held.timeline(), all)
  spans.known_time_fits(all, from, to)
}
