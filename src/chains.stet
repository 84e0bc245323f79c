// Explains a stall by the chain of tasks that woke one another before it.
import ./history { History }
import ./records { Number, Processor, TaskId, Time }
import ./spans { open_end, Span, Window }
import ./timeline
import ./trace { Trace }

// Two tasks that take turns make a chain as long as the trace.
const max_links = 64

// An interrupt's wake has no waker.
pub data Link { time: Time, woken: TaskId, waker: TaskId? }

spec fn Link.is_record(self, history: History, number: Int) -> Bool {
  history.record(number) is some(record)
    and record.time == @time
    and record.task == @woken
    and record.event == :wake(@waker)
}

// Why a chain goes no further back.
pub table ChainEnd | code: u8 {
  interrupt        | 0  // The last link has no waker.
  no_wake          | 1  // The trace has no wake of that task since it last slept.
  missing_records  | 2  // Late records may make the chain longer.
  too_long         | 3
}

// The first link is the stalled task's own wake, and each of the rest woke the waker before it.
pub data Chain { links: List<Link>, end: ChainEnd }

// Whether each link is a wake that the rig recorded, and they lead back from this task and time.
spec fn lead_back(links: [Link], history: History, task: TaskId, time: Time) -> Bool {
  (every link in links {
    any number: Number { link.is_record(history, number) }
  })
    and (if links.first() is some(own) { own.woken == task and own.time <= time })
    and every i in 1..links.size {
      links[i - 1].waker == links[i].woken and links[i].time <= links[i - 1].time
    }
}

// `to` is none while the task is still waiting. The processor is the one named by the record that
// began the wait.
pub data Stall { from: Time, to: Time?, chain: Chain, processor: Processor? = none }

pub spec fn Stall.is_recorded(self, history: History, task: TaskId) -> Bool {
  lead_back(@chain.links, history, task, @from)
}

pub proof fn stays_recorded(stall: Stall, task: TaskId, was: History, now: History) {
  require stall.is_recorded(was, task) and now.includes(was)
  claim stall.is_recorded(now, task)
}

spec fn Stall.is_of(self, span: Span) -> Bool {
  @from == span.from
    and (@to else open_end) == span.to
    and if span.event is :wake(waker) {
      @chain.links.first() is some(own) and own.time == span.from and own.waker == waker
    }
}

// Returns the task's longest wait that reaches into this time, or the earliest of those that tie.
pub fn find_stall(source: Trace, task: TaskId, from: Time, to: Time) -> Stall? {
  require from <= to
  spec spans = source.timeline(task).spans()
  spec window = Window(from, to, source.history().end())

  // Any wait can be found, and one that began with a wake has that as its first link.
  claim if source.is_valid() {
    if result is some(stall) {
      any wait in spans {
        stall.is_of(wait)
          and stall.processor == source.history().record(wait.number)?.processor
          and wait.wait_in(window) > 0
          and every other in spans { other.wait_in(window) <= wait.wait_in(window) }
      }
    } else {
      every span in spans { span.wait_in(window) <= 0 }
    }
  }

  // **Chains.** Each link is a recorded wake, and woke the waker of the link before it.
  claim if source.is_valid() and result is some(stall) { stall.is_recorded(source.history(), task) }

  lane = source.lane(task)
  proof if source.is_valid() {
    timeline.same_spans(source.timeline(task), lane.spans(), spans)
  }

  span = try lane.longest_wait(Window(from, to, source.end()))
  prove if source.is_valid() { spans.has(span) and source.timeline(task).has_span(span) }
  Stall {
    from: span.from,
    to: if span.to == open_end { none } else { span.to },
    chain: follow_wakes(source, task, span.number),
    processor: source.archive.record(span.number).processor,
  }
}

// Goes by the records' numbers and not their times, which can tie.
fn follow_wakes(source: Trace, stalled: TaskId, stall_record: Number) -> Chain {
  spec history = source.history()
  spec is_sound = source.is_valid() and source.timeline(stalled).begins_span(stall_record)
  spec began_with_wake = source.timeline(stalled).event(stall_record) is :wake(_)
  claim if is_sound {
    lead_back(result.links, history, stalled, history.time(stall_record))
  }

  claim if is_sound and began_with_wake {
    result.links.size > 0 and result.links[0].is_record(history, stall_record)
  }

  claim (result.end is :interrupt) == (result.links.last() is some(link) and link.waker is none)

  stretch = source.archive.stretch_at(stall_record)
  var links = List<Link>(), woken = stalled, before: Int = stall_record + 1
  while links.size < max_links {
    invariant if links.last() is some(link) {
      link.waker == woken
    } else {
      woken == stalled and before == stall_record + 1
    }

    invariant if is_sound and links.last() is some(link) { link.is_record(history, before) }
    invariant if is_sound {
      lead_back(links, history, stalled, history.time(stall_record))
    }

    invariant if is_sound and began_with_wake and links.size > 0 {
      links[0].is_record(history, stall_record)
    }

    span = source.wake_or_sleep_before(woken, before)
    prove if is_sound {
      source.timeline(woken).has_start_of(span)
        and history.has(span.number)
        and history.has(stall_record)
    }

    if span.number < stretch.first { return Chain { links, end: :missing_records } }
    :wake(waker) = span.event else return Chain { links, end: :no_wake }

    link = Link { time: span.from, woken, waker }
    prove if is_sound { link.is_record(history, span.number) }
    links.push(link)
    woken = waker else return Chain { links, end: :interrupt }
    before = span.number
  }

  Chain { links, end: :too_long }
}
