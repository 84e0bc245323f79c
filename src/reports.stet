// Says who held a processor during a stretch of time.
part proofs/reports

import ./archive { Archive }
import ./columns { Column, View, Width }
import ./history { History }
import ./holding { Holding }
import ./lanes { spans_of, Lane }
import ./records { Processor, TaskId, Time }
import ./spans { known_time, time_in, Span, Window }
import ./timeline
import ./trace { Trace }

const max_listed = 8

// All the time for which one task held the processor.
pub data Share { task: TaskId, time: Int }

spec fn Share.outranks(self, task: Int, time: Int) -> Bool {
  @time > time or (@time == time and @task < task)
}

spec fn are_ranked(shares: [Share]) -> Bool {
  every j in 0..shares.size {
    every i in 0..j { shares[i].outranks(shares[j].task, shares[j].time) }
  }
}

// `listed` is the tasks that held it longest, and `unlisted` is the time that the others held it.
pub data Report { idle: Int, unknown: Int, unlisted: Int, listed: List<Share> }

spec fn Report.held(self) -> Int { @unlisted + @listed.sum(share => share.time) }

// The time in a processor's holds that began with this task's records.
spec fn held_by(task: TaskId, spans: [Span], history: History, from: Int, to: Int) -> Int {
  spans.sum(span => {
    if span.event is :run and history.record(span.number)?.task == task {
      span.overlap(from, to)
    } else {
      0
    }
  })
}

// Whether the report is right for this time, by a plain look at each of the processor's spans.
pub spec fn Report.is_of(self, holding: Holding, from: Int, to: Int) -> Bool {
  spans = holding.timeline().spans()
  (start, end) = (min(from, holding.history.end()), min(to, holding.history.end()))
  @idle == time_in(spans, :asleep, start, end)
    and @unknown == to - from - known_time(spans, start, end)
    and @held() == time_in(spans, :running, start, end)
    and @listed.size <= max_listed
    and are_ranked(@listed)
    and (every share in @listed {
      share.time > 0 and share.time == held_by(share.task, spans, holding.history, start, end)
    })
    and every task: TaskId {
      time = held_by(task, spans, holding.history, start, end)
      time == 0
        or (any share in @listed { share.task == task })
        or (@listed.size == max_listed and every share in @listed { share.outranks(task, time) })
    }
}

// This takes a step for each hold in the stretch.
pub fn report(source: Trace, processor: Processor, from: Time, to: Time) -> Report {
  require from <= to
  claim if source.is_valid() { result.is_of(source.holding(processor), from, to) }

  // **Reports.** Every nanosecond is accounted for exactly once.
  claim if source.is_valid() {
    result.idle + result.unknown + result.held() == to - from
      and result.idle >= 0
      and result.unknown >= 0
      and result.unlisted >= 0
  }

  lane = source.processor_lane(processor)
  window = Window(from, to, source.end())
  proof if source.is_valid() {
    held_or_idle(source.holding(processor), window.from, window.to)
  }

  var totals = Map<TaskId, Int>()
  add_holds(edit totals, source.archive, lane, window)

  shares = ranked(totals)
  count = min(shares.size, max_listed)
  prove every share in shares { share.time > 0 }
  prove every share in shares[count..] { share.time > 0 }
  proof longest_are_listed(shares, count, totals)
  Report {
    idle: lane.summary(window).asleep,
    unknown: unknown_time(source, processor, from, to),
    unlisted: shares[count..].sum(share => share.time),
    listed: shares[..count],
  }
}

// This is quick, however long the stretch is.
pub fn unknown_time(source: Trace, processor: Processor, from: Time, to: Time) -> Int {
  require from <= to

  summary = source.processor_lane(processor).summary(Window(from, to, source.end()))
  to - from - summary.running - summary.asleep
}

// Adds the time of each hold in the window to its task's total.
fn add_holds(edit totals: Map<TaskId, Int>, source: Archive, lane: Lane, window: Window) {
  claim are_added(old totals, totals, source, lane.spans(), window)

  if lane.summary(window).running == 0 {
    proof nobody_held(lane.spans(), source.history(), window.from, window.to)
    return
  }

  match lane.content {
    :spans(spans) => for at, span in spans {
      invariant are_added(old totals, totals, source, spans[..at], window)

      time = span.summary(window).running
      if time > 0 {
        totals.get_or_insert(source.record(span.number).task, 0) += time
      }
    }
    :parts(parts) => for at, part in parts {
      invariant are_added(old totals, totals, source, spans_of(parts[..at]), window)

      add_holds(edit totals, source, part, window)
    }
  }
}

fn ranked(totals: Map<TaskId, Int>) -> List<Share> {
  claim are_ranked(result) and result.sum(share => share.time) == totals.values().sum()
  claim every share in result { totals.get(share.task) == share.time }
  claim every task, time in totals { result.has(Share { task, time }) }

  totals.map((task, time) => Share { task, time }).sorted_by(share => (-share.time, share.task))
}

// **Zooming.** A processor's row has the held time of a report on its view, at any width.
pub proof fn row_agrees_with_report(
  view: View,
  row: [Column?],
  width: Width,
  holding: Holding,
  found: Report,
) {
  require view.is_drawn_in(row, width, holding.timeline(), columns.no_columns)
  require found.is_of(holding, view.from, view.to)
  claim row.sum(column => column?.running else 0) == found.held()

  columns.whole_row_is_right(view, row, width, holding.timeline())
}
