// Explains a stall by the chain of tasks that woke one another before it.
import ./records { Number, TaskId, Time }
import ./spans { open_end, Window }
import ./trace { Trace }

// Two tasks that take turns make a chain as long as the trace.
const max_links = 64

// An interrupt's wake has no waker.
pub data Link { time: Time, woken: TaskId, waker: TaskId? }

// Why a chain goes no further back.
pub table ChainEnd | code: u8 {
  interrupt        | 0  // The last link has no waker.
  no_wake          | 1  // The trace has no wake of that task since it last slept.
  missing_records  | 2  // Late records may make the chain longer.
  too_long         | 3
}

// The first link is the stalled task's own wake, and each of the rest woke the waker before it.
pub data Chain { links: List<Link>, end: ChainEnd }

// `to` is none while the task is still waiting.
pub data Stall { from: Time, to: Time?, chain: Chain }

// Returns the task's longest wait that reaches into this time, or the earliest of those that tie.
pub fn find_stall(source: Trace, task: TaskId, from: Time, to: Time) -> Stall? {
  require from <= to

  span = try source.lane(task).longest_wait(Window(from, to, source.end()))
  Stall {
    from: span.from,
    to: if span.to == open_end { none } else { span.to },
    chain: follow_wakes(source, task, span.number),
  }
}

// Goes by the records' numbers and not their times, which can tie.
fn follow_wakes(source: Trace, stalled: TaskId, stall_record: Number) -> Chain {
  stretch = source.archive.stretch_at(stall_record)
  var links = List<Link>(), woken = stalled, before: Int = stall_record + 1
  while links.size < max_links {
    span = source.lane(woken).wake_or_sleep_before(before) else panic("record 0 counts as a sleep")
    if span.number < stretch.first { return Chain { links, end: :missing_records } }
    :wake(waker) = span.event else return Chain { links, end: :no_wake }

    links.push(Link { time: span.from, woken, waker })
    woken = waker else return Chain { links, end: :interrupt }
    before = span.number
  }

  Chain { links, end: :too_long }
}
