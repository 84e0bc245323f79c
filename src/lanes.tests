import random

// Span n begins at time 10 * n, and leaves a little time uncovered before the next.
fn span_of(number: Int, edit rng: random.Rng) -> Span {
  events: [records.Event; 4] = [:wake(none), :run, :sleep, :preempt]
  Span { number, event: events[rng.below(4)], from: 10 * number, to: 10 * number + rng.below(11) }
}

fn Lane.depth(self) -> Int {
  match @content {
    :spans(_) => 1
    :parts(parts) => 1 + (parts.map(part => part.depth()).max() else 0)
  }
}

// Looks at each nanosecond in turn. Span n is `spans[n]`.
fn plain_summary(spans: [Span?], from: Int, to: Int, trace_end: Int) -> Summary {
  var summary = Summary {}
  for time in from..min(to, trace_end) {
    span = spans[time / 10] else continue
    if time >= span.to { continue }
    match span.event {
      :run => summary.running += 1
      :sleep => summary.asleep += 1
      :wake(_) | :preempt => {
        summary.waiting += 1
        summary.longest_wait = max(summary.longest_wait, min(span.to, trace_end) - span.from)
      }
    }
  }

  summary
}

test "a lane of several levels agrees with a plain list, through edits anywhere in it" {
  size = 3_000
  var rng = random.new(u64(each(0..4)))
  origin = span_of(0, edit rng)
  var lane = Lane(origin), model = List<Span?>.filled(size, none)
  model[0] = origin
  for _ in 0..600 {
    number = 1 + rng.below(size - 1)
    end = min(number + rng.below(80), size)
    if model[number] is none {
      before = lane.span_before(number) else panic("span 0 is never removed")
      var spans: List<Span> = [before]
      for added in number..end {
        if model[added] is not none { break }
        span = span_of(added, edit rng)
        spans.push(span)
        model[added] = span
      }

      lane.replace(before.number, spans[spans.size - 1].number, spans)
    } else if rng.below(4) == 0 {
      for removed in number..end { model[removed] = none }
      if end > number { lane.replace(number, end - 1, []) }
    }

    held = model.filter_map(span => span)
    expect lane.span_before(number) == held.last_where(span => span.number < number)
    expect lane.wake_or_sleep_before(number)
      == held.last_where(span => span.number < number and span.event is :wake(_) | :sleep)
    expect lane.span_after(number) == held.first_where(span => span.number > number)
    expect lane.spans_between(number, end) == held.filter(span => number <= span.number <= end)
    beyond = lane.number_beyond(number) else size
    expect beyond > number and lane.spans_between(number, beyond - 1).size <= 1_024

    (from, trace_end) = (rng.below(10 * size), rng.below(10 * size))
    to = min(from + rng.below(1 << rng.below(16)), 10 * size)
    expect lane.summary(Window(from, to, trace_end)) == plain_summary(model, from, to, trace_end)
  }

  expect lane.depth() >= 3
}

test "a lane stays shallow whether it's filled forward or backward" {
  is_backward = each(false, true)
  var rng = random.new(1)
  var lane = Lane(span_of(0, edit rng))
  for i in 1..10_000 {
    number = if is_backward { 10_000 - i } else { i }
    before = lane.span_before(number) else panic("span 0 is never removed")
    lane.replace(before.number, number, [before, span_of(number, edit rng)])
  }

  expect lane.depth() == 4
}
