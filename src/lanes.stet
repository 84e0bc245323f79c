// A lane is one task's or processor's spans, in order, with summaries at many scales. It's a B-tree
// whose every node is a Lane that knows its own summary, so a window of any size takes a few steps
// at each level. Nodes never change, and an edit shares all but one path with the lane before it.
// That makes a late record as cheap as a new one, and lets a viewer draw while records arrive.
part proofs/lanes

import ./records { Number, Time }
import ./spans { all_time, in_order, End, Span, Summary, Window }

const max_spans_per_node = 64
const max_parts_per_node = 16

pub type Content = spans(List<Span>) | parts(List<Lane>)

pub type Lane {
  first: Number,
  from: Time,
  to: End,
  whole: Summary,
  has_wake_or_sleep: Bool,
  pub readonly content: Frozen<Content>,

  // Every span below this node. A spec function that recursed to find them would be simpler, but
  // Stet 55 then can't prove anything about reading a lane from a store.Table.
  held: ProofOnly<List<Span>>,
}
  claim @held == match @content {
    :spans(spans) => spans
    :parts(parts) => spans_of(parts)
  }
  claim in_order(@held)
  claim @held.size > 0 and @held[0].number == @first
  claim @has_wake_or_sleep == any span in @held { span.is_wake_or_sleep() }
  claim @whole.is_of(@held, all_time)
  claim every span in @held { @from <= span.from and span.to <= @to }

pub spec fn Lane.spans(self) -> [Span] { @held }

pub spec fn spans_of(parts: [Lane]) -> [Span] { parts.flat_map(part => part.held) }

pub fn Lane.new(span: Span) -> Lane {
  claim result.spans() == [span]

  of_spans([span])
}

fn of_spans(spans: [Span]) -> Lane {
  proved require in_order(spans)
  claim result.spans() == spans

  var from = spans[0].from, to = spans[0].to, whole = Summary {}
  for span in spans {
    from = min(from, span.from)
    to = max(to, span.to)
    whole = whole.plus(span.summary(all_time))
  }

  has_wake_or_sleep = spans.any(span => span.is_wake_or_sleep())
  content = Frozen.of(Content.spans(spans))
  held: ProofOnly<List<Span>> = proof_only(spans)
  Lane { first: spans[0].number, from, to, whole, has_wake_or_sleep, content, held }
}

fn of_parts(parts: [Lane]) -> Lane {
  proved require in_order(spans_of(parts))
  claim result.spans() == spans_of(parts)

  var from = parts[0].from, to = parts[0].to, whole = Summary {}
  for at, part in parts {
    invariant whole.is_of(spans_of(parts[..at]), all_time)

    from = min(from, part.from)
    to = max(to, part.to)
    whole = whole.plus(part.whole)
  }

  proof split_at(parts, 0)
  has_wake_or_sleep = parts.any(part => part.has_wake_or_sleep)
  content = Frozen.of(Content.parts(parts))
  held: ProofOnly<List<Span>> = proof_only(spans_of(parts))
  Lane { first: parts[0].first, from, to, whole, has_wake_or_sleep, content, held }
}

// ## Reading

pub fn Lane.summary(self, window: Window) -> Summary {
  // The summaries at every scale give just what adding up each span would.
  claim result.is_of(@spans(), window)

  if @to <= window.from or @from >= window.to { return Summary {} }
  if window.from <= @from and @to <= window.to { return @whole }

  var total = Summary {}
  match @content {
    :spans(spans) => for span in spans { total = total.plus(span.summary(window)) }
    :parts(parts) => for at, part in parts {
      invariant total.is_of(spans_of(parts[..at]), window)

      total = total.plus(part.summary(window))
    }
  }

  total
}

// Returns the first of the longest waits that reach into the window.
pub fn Lane.longest_wait(self, window: Window) -> Span? {
  claim if result is some(found) { @spans().has(found) and found.wait_in(window) > 0 }
  claim every span in @spans() {
    if span.wait_in(window) > 0 {
      result is some(found) and span.wait_in(window) <= found.wait_in(window)
    }
  }

  length = @summary(window).longest_wait
  if length == 0 { return none }
  match @content {
    :spans(spans) => spans.first_where(span => span.summary(window).longest_wait == length)
    :parts(parts) => {
      for at, part in parts {
        invariant every span in spans_of(parts[..at]) { span.wait_in(window) < length }

        proof split_at(parts, at)
        if part.summary(window).longest_wait == length { return part.longest_wait(window) }
      }

      none
    }
  }
}

// Returns the last span that began with a wake or a sleep, and whose number is lower than this one.
pub fn Lane.wake_or_sleep_before(self, number: Int) -> Span? {
  claim if result is some(found) {
    @spans().has(found) and found.number < number and found.is_wake_or_sleep()
  }

  claim every span in @spans() {
    if span.number < number and span.is_wake_or_sleep() {
      result is some(found) and span.number <= found.number
    }
  }

  if @first >= number or not @has_wake_or_sleep { return none }
  match @content {
    :spans(spans) => spans.last_where(span => span.number < number and span.is_wake_or_sleep())
    :parts(parts) => {
      for at, part in reverse parts {
        invariant every span in spans_of(parts[at..]) {
          not (span.number < number and span.is_wake_or_sleep())
        }

        proof split_at(parts, at)
        if part.wake_or_sleep_before(number) is some(span) { return span }
      }

      none
    }
  }
}

// Returns the last span whose number is lower than this one.
pub fn Lane.span_before(self, number: Int) -> Span? {
  claim if result is some(found) { @spans().has(found) and found.number < number }
  claim every span in @spans() {
    if span.number < number { result is some(found) and span.number <= found.number }
  }

  match @content {
    :spans(spans) => spans.last_where(span => span.number < number)
    :parts(parts) => {
      at = try parts.find_last_where(part => part.first < number)
      proof split_at(parts, at)
      proof finds_part(parts, at, number - 1)
      parts[at].span_before(number)
    }
  }
}

// Returns the first span whose number is higher than this one.
pub fn Lane.span_after(self, number: Int) -> Span? {
  claim if result is some(found) { @spans().has(found) and found.number > number }
  claim every span in @spans() {
    if span.number > number { result is some(found) and span.number >= found.number }
  }

  match @content {
    :spans(spans) => spans.first_where(span => span.number > number)
    :parts(parts) => {
      start = parts.find_last_where(part => part.first <= number) else 0
      proof split_at(parts, start)
      proof around_part(parts, start)
      proof if start + 1 < parts.size { split_at(parts, start + 1) }

      parts[start].span_after(number) else (try parts.get(start + 1)).span_after(number)
    }
  }
}

// ## Editing

// Whether the replacement can stand where the span with this number is, and keep the order.
pub spec fn fits(spans: [Span], number: Int, replacement: [Span]) -> Bool {
  in_order(replacement) and every span in spans {
    every new in replacement {
      (span.number >= number or span.number < new.number)
        and (span.number <= number or span.number > new.number)
    }
  }
}

pub spec fn replacing(spans: [Span], number: Int, replacement: [Span]) -> [Span] {
  spans.filter(span => span.number < number)
    + replacement
    + spans.filter(span => span.number > number)
}

// Puts `replacement` in the place of the span with this number. The lane has to keep at least one
// span.
pub fn Lane.replace(edit self, number: Number, replacement: [Span]) {
  proved require fits(@spans(), number, replacement)

  // **Editing.** Every other span stays as it was.
  claim @spans() == replacing(old @spans(), number, replacement)

  proof replacing_keeps_order(@spans(), number, replacement)
  var nodes = @replaced(number, replacement)
  while nodes.size > 1 {
    invariant spans_of(nodes) == replacing(@spans(), number, replacement)

    nodes = pack_parts(nodes)
  }

  self = copy nodes[0]
}

// Returns the nodes that take this one's place, which are as deep as it is.
fn Lane.replaced(self, number: Number, replacement: [Span]) -> List<Lane> {
  proved require fits(@spans(), number, replacement)
  claim spans_of(result) == replacing(@spans(), number, replacement)

  proof replacing_keeps_order(@spans(), number, replacement)
  match @content {
    :spans(spans) => {
      at = spans.find_where(span => span.number == number) else panic("the lane has that span")
      proof replacing_inside(spans[..at], [spans[at]], spans[at + 1..], number, replacement)
      pack_spans(spliced(spans, at, replacement))
    }
    :parts(parts) => {
      at = parts.find_last_where(part => part.first <= number) else panic("the lane has that span")
      proof split_at(parts, at)
      proof replacing_inside(
        spans_of(parts[..at]),
        parts[at].spans(),
        spans_of(parts[at + 1..]),
        number,
        replacement,
      )
      nodes = parts[at].replaced(number, replacement)
      edited = spliced(parts, at, nodes)
      prove spans_of(edited) == spans_of(parts[..at]) + spans_of(nodes) + spans_of(parts[at + 1..])
      pack_parts(edited)
    }
  }
}

fn spliced<T: Copy + Owned>(items: [T], at: Size, replacement: [T]) -> List<T> {
  var result = List<T>()
  result.reserve(items.size + replacement.size)
  result.extend(items[..at])
  result.extend(replacement)
  result.extend(items[at + 1..])
  result
}

// Shares the spans evenly among as few nodes as will hold them. If it filled each node in turn,
// records that arrive backward would split the same full nodes again and again.
fn pack_spans(spans: [Span]) -> List<Lane> {
  proved require in_order(spans)
  claim spans_of(result) == spans

  var nodes = List<Lane>(), done: Size = 0
  while done < spans.size {
    end = done + even_share(spans.size - done, max_spans_per_node)
    nodes.push(of_spans(spans[done..end]))
    done = end
  }

  nodes
}

fn pack_parts(parts: [Lane]) -> List<Lane> {
  proved require in_order(spans_of(parts))
  claim spans_of(result) == spans_of(parts)

  var nodes = List<Lane>(), done: Size = 0
  while done < parts.size {
    invariant done <= parts.size and spans_of(nodes) == spans_of(parts[..done])

    end = done + even_share(parts.size - done, max_parts_per_node)
    proof run_of_parts(parts, done, end)
    nodes.push(of_parts(parts[done..end]))
    done = end
  }

  nodes
}

// How many of the items that are left go in the next node.
fn even_share(left: Size, max_per_node: Size) -> Size { left / left.ceil_div(max_per_node) }
