// Says who held a processor during a stretch of time.
import ./archive { Archive }
import ./lanes { Lane }
import ./records { Processor, TaskId, Time }
import ./spans { Window }
import ./trace { Trace }

const max_listed = 8

// All the time for which one task held the processor.
pub data Share { task: TaskId, time: Int }

// `listed` is the tasks that held it longest, and `unlisted` is the time that the others held it.
pub data Report { idle: Int, unknown: Int, unlisted: Int, listed: List<Share> }

// This takes a step for each hold in the stretch.
pub fn report(source: Trace, processor: Processor, from: Time, to: Time) -> Report {
  require from <= to

  lane = source.processor_lane(processor)
  window = Window(from, to, source.end())
  summary = lane.summary(window)
  var totals = Map<TaskId, Int>()
  add_holds(edit totals, source.archive, lane, window)

  shares = totals.map((task, time) => Share { task, time })
  listed = shares.sorted_by(share => (-share.time, share.task)).first_items(max_listed)
  Report {
    idle: summary.asleep,
    unknown: unknown_time(source, processor, from, to),
    unlisted: summary.running - listed.sum(share => share.time),
    listed,
  }
}

// This is quick, however long the stretch is.
pub fn unknown_time(source: Trace, processor: Processor, from: Time, to: Time) -> Int {
  require from <= to

  summary = source.processor_lane(processor).summary(Window(from, to, source.end()))
  to - from - summary.running - summary.asleep
}

fn add_holds(edit totals: Map<TaskId, Int>, source: Archive, lane: Lane, window: Window) {
  if lane.summary(window).running == 0 { return }
  match lane.content {
    :spans(spans) => for span in spans {
      time = span.summary(window).running
      if time > 0 {
        totals.get_or_insert(source.record(span.number).task, 0) += time
      }
    }
    :parts(parts) => for part in parts { add_holds(edit totals, source, part, window) }
  }
}
