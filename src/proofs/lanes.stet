// Lemmas about how a lane's spans are shared among its parts.
part of lanes

proof fn split_at(parts: [Lane], at: Int) {
  require 0 <= at < parts.size
  claim spans_of(parts) == spans_of(parts[..at]) + parts[at].spans() + spans_of(parts[at + 1..])
}

proof fn run_of_parts(parts: [Lane], from: Int, to: Int) {
  require 0 <= from <= to <= parts.size and in_order(spans_of(parts))
  claim in_order(spans_of(parts[from..to]))
  claim spans_of(parts[..to]) == spans_of(parts[..from]) + spans_of(parts[from..to])
}

// The spans of one part come after those of the parts before it, and before those of the rest.
proof fn around_part(parts: [Lane], at: Int) {
  require 0 <= at < parts.size and in_order(spans_of(parts))
  claim every a in spans_of(parts[..at]) { a.number < parts[at].first }
  claim every a in parts[at].spans() {
    every b in spans_of(parts[at + 1..]) { a.number < b.number }
  }
}

// Only the last part that begins at or before a number can have a span with that number.
proof fn finds_part(parts: [Lane], at: Int, number: Int) {
  require 0 <= at < parts.size and in_order(spans_of(parts))
  require parts[at].first <= number and every later in parts[at + 1..] { later.first > number }
  claim every span in spans_of(parts[..at]) { span.number < number }
  claim every span in spans_of(parts[at + 1..]) { span.number > number }
}

proof fn replacing_keeps_order(spans: [Span], first: Int, last: Int, replacement: [Span]) {
  require in_order(spans) and fits(first, last, replacement)
  claim in_order(replacing(spans, first, last, replacement))
}
