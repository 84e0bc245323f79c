// Lemmas about how a lane's spans are shared among its parts.
part of lanes

proof fn split_at(parts: [Lane], at: Int) {
  require 0 <= at < parts.size
  claim spans_of(parts) == spans_of(parts[..at]) + parts[at].spans() + spans_of(parts[at + 1..])
}

proof fn run_of_parts(parts: [Lane], from: Int, to: Int) {
  require 0 <= from <= to <= parts.size and in_order(spans_of(parts))
  claim in_order(spans_of(parts[from..to]))
  claim spans_of(parts[..to]) == spans_of(parts[..from]) + spans_of(parts[from..to])
}

// The spans of one part come after those of the parts before it, and before those of the rest.
proof fn around_part(parts: [Lane], at: Int) {
  require 0 <= at < parts.size and in_order(spans_of(parts))
  claim every a in spans_of(parts[..at]) { a.number < parts[at].first }
  claim every a in parts[at].spans() {
    every b in spans_of(parts[at + 1..]) { a.number < b.number }
  }
}

// Only the last part that begins at or before a number can have a span with that number.
proof fn finds_part(parts: [Lane], at: Int, number: Int) {
  require 0 <= at < parts.size and in_order(spans_of(parts))
  require parts[at].first <= number and every later in parts[at + 1..] { later.first > number }
  claim every span in spans_of(parts[..at]) { span.number < number }
  claim every span in spans_of(parts[at + 1..]) { span.number > number }
}

proof fn replacing_keeps_order(spans: [Span], first: Int, last: Int, replacement: [Span]) {
  require in_order(spans) and fits(first, last, replacement)
  claim in_order(replacing(spans, first, last, replacement))
}

proof fn replacing_inside(
  left: [Span],
  middle: [Span],
  right: [Span],
  first: Int,
  last: Int,
  replacement: [Span],
) {
  require first <= last
  require every span in left { span.number < first }
  require every span in right { span.number > last }
  claim replacing(left + middle + right, first, last, replacement)
    == left + replacing(middle, first, last, replacement) + right
}

proof fn replacing_all(spans: [Span], first: Int, last: Int, replacement: [Span]) {
  require every span in spans { first <= span.number <= last }
  claim replacing(spans, first, last, replacement) == replacement
}

proof fn replacing_across(
  left: [Span],
  middle: [Span],
  right: [Span],
  first: Int,
  last: Int,
  replacement: [Span],
) {
  require every span in left { span.number <= last }
  require every span in middle { first <= span.number <= last }
  require every span in right { span.number >= first }
  claim replacing(left + middle + right, first, last, replacement)
    == replacing(left, first, last, replacement) + replacing(right, first, last, [])
}

// Whether this is the last part that begins at or before the number, or else the first.
spec fn is_part_for(parts: [Lane], at: Int, number: Int) -> Bool {
  0 <= at < parts.size
    and (at == 0 or parts[at].first <= number)
    and every later in parts[at + 1..] { later.first > number }
}

// Only the parts at each end of a run keep any of their spans.
proof fn replacing_parts(
  parts: [Lane],
  start: Int,
  end: Int,
  first: Int,
  last: Int,
  replacement: [Span],
) {
  require in_order(spans_of(parts)) and first <= last and start <= end
  require is_part_for(parts, start, first) and is_part_for(parts, end, last)

  spec kept = if end > start { replacing(parts[end].spans(), first, last, []) } else { [] }
  claim replacing(spans_of(parts), first, last, replacement)
    == spans_of(parts[..start])
      + (replacing(parts[start].spans(), first, last, replacement) + kept)
      + spans_of(parts[end + 1..])

  (left, right) = (spans_of(parts[..start]), spans_of(parts[end + 1..]))
  prove every span in right { span.number > last }
  if end == start {
    replacing_inside(left, parts[start].spans(), right, first, last, replacement)
  } else {
    middle = spans_of(parts[start + 1..end])
    around_part(parts, end)
    split_at(parts[..end], start)
    prove every span in middle + parts[end].spans() { span.number > first }
    replacing_across(parts[start].spans(), middle, parts[end].spans(), first, last, replacement)
    run = parts[start].spans() + middle + parts[end].spans()
    replacing_inside(left, run, right, first, last, replacement)
  }
}
