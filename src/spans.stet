// A span is a stretch of time that one task spent in one state, and a summary adds spans up.
import ./records { Event, Number, Time }

pub type Activity = running | waiting | asleep

pub table activity_after(event: Event) -> Activity {
  :run                 => :running
  :wake(_) or :preempt => :waiting
  :sleep               => :asleep
}

// The end of a span that hasn't ended yet. It then grows with the trace without being edited.
pub const open_end = records.max_time + 1

pub type End = Int where 0 <= it <= open_end

// A span begins with the record that has this number and event. It includes `from` but not `to`,
// and is empty if the task's next record has the same time.
pub data Span { number: Number, event: Event, from: Time, to: End }

pub fn Span.activity(self) -> Activity {
  claim (result is :running) == (@event is :run) and (result is :asleep) == (@event is :sleep)

  activity_after(@event)
}

pub fn Span.is_wake_or_sleep(self) -> Bool { @event is :wake(_) | :sleep }

// Whether a real record began the span, and not one before `first`. Record 0's span never grows.
pub fn Span.began_since(self, first: Number) -> Bool { @number >= max(first, 1) }

// The time to summarize, and the end of the trace, where open spans are cut off.
pub data Window { from: Time, to: End, trace_end: End } where from <= to <= trace_end

pub fn Window.new(from: Time, to: Time, trace_end: Time) -> Window {
  require from <= to

  Window { from: min(from, trace_end), to: min(to, trace_end), trace_end }
}

pub const all_time = Window { from: 0, to: open_end, trace_end: open_end }

// The time that a window has in each state. `longest_wait` is the whole length of the longest wait
// that reaches into it, so that a stall isn't missed for being split among columns.
pub data Summary { running: Int = 0, waiting: Int = 0, asleep: Int = 0, longest_wait: Int = 0 }

pub fn Summary.plus(self, other: Summary) -> Summary {
  Summary {
    running: @running + other.running,
    waiting: @waiting + other.waiting,
    asleep: @asleep + other.asleep,
    longest_wait: max(@longest_wait, other.longest_wait),
  }
}

pub fn Span.summary(self, window: Window) -> Summary {
  claim result.is_of([self], window)

  overlap = min(@to, window.to) - max(@from, window.from)
  if overlap <= 0 { return Summary {} }
  match @activity() {
    :running => Summary { running: overlap }
    :waiting => Summary { waiting: overlap, longest_wait: min(@to, window.trace_end) - @from }
    :asleep => Summary { asleep: overlap }
  }
}

// Whether the spans are in the order of their records, with no record twice.
pub spec fn in_order(spans: [Span]) -> Bool {
  every j in 0..spans.size {
    every i in 0..j { spans[i].number < spans[j].number }
  }
}

pub spec fn never_overlap(spans: [Span]) -> Bool {
  every j in 0..spans.size {
    spans[j].from <= spans[j].to and every i in 0..j { spans[i].to <= spans[j].from }
  }
}

// ## What a summary has to say, in terms of a plain list of spans

pub spec fn Span.overlap(self, from: Int, to: Int) -> Int {
  max(min(@to, to) - max(@from, from), 0)
}

pub spec fn time_in(spans: [Span], activity: Activity, from: Int, to: Int) -> Int {
  spans.sum(span => if span.activity() == activity { span.overlap(from, to) } else { 0 })
}

// The time in which the task's state is known.
pub spec fn known_time(spans: [Span], from: Int, to: Int) -> Int {
  spans.sum(span => span.overlap(from, to))
}

// The span's whole length so far, if it's a wait that reaches into this time, or else 0.
pub spec fn Span.wait_reaching(self, from: Int, to: Int, trace_end: Int) -> Int {
  if @activity() is :waiting and @overlap(from, to) > 0 { min(@to, trace_end) - @from } else { 0 }
}

pub spec fn Span.wait_in(self, window: Window) -> Int {
  @wait_reaching(window.from, window.to, window.trace_end)
}

pub spec fn Summary.is_of(self, spans: [Span], window: Window) -> Bool {
  Window { from, to, trace_end } = window
  @running == time_in(spans, :running, from, to)
    and @waiting == time_in(spans, :waiting, from, to)
    and @asleep == time_in(spans, :asleep, from, to)
    and (every span in spans { span.wait_reaching(from, to, trace_end) <= @longest_wait })
    and (@longest_wait == 0
      or any span in spans { span.wait_reaching(from, to, trace_end) == @longest_wait })
}

pub proof fn time_splits(spans: [Span], activity: Activity, from: Int, middle: Int, to: Int) {
  require from <= middle <= to
  claim time_in(spans, activity, from, to)
    == time_in(spans, activity, from, middle) + time_in(spans, activity, middle, to)
}

pub proof fn known_time_splits(spans: [Span], from: Int, middle: Int, to: Int) {
  require from <= middle <= to
  claim known_time(spans, from, to)
    == known_time(spans, from, middle) + known_time(spans, middle, to)
}

pub proof fn known_time_fits(spans: [Span], from: Int, to: Int) {
  require never_overlap(spans)
  claim known_time(spans, from, to) <= max(to - from, 0)
  decreases spans.size

  if spans.last() is some(last) {
    earlier = spans[..spans.size - 1]
    known_time_fits(earlier, from, min(to, last.from))
  }
}
