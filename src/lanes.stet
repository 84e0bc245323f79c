// A lane is one task's or processor's spans, in order, with summaries at many scales. It's a B-tree
// whose every node is a Lane that knows its own summary, so a window of any size takes a few steps
// at each level. Nodes never change, and an edit shares all but one path with the lane before it.
// That makes a late record as cheap as a new one, and lets a viewer draw while records arrive.
part proofs/lanes

import ./records { Number, Time }
import ./spans { all_time, in_order, End, Span, Summary, Window }

const max_spans_per_node = 64
const max_parts_per_node = 16

pub type Content = spans(List<Span>) | parts(List<Lane>)

pub type Lane {
  first: Number,
  from: Time,
  to: End,
  whole: Summary,
  has_wake_or_sleep: Bool,
  pub readonly content: Frozen<Content>,

  // Every span below this node. A spec function that recursed to find them would be simpler, but
  // Stet 55 then can't prove anything about reading a lane from a store.Table.
  held: ProofOnly<List<Span>>,
}
  claim @held == match @content {
    :spans(spans) => spans
    :parts(parts) => spans_of(parts)
  }
  claim in_order(@held)
  claim @held.size > 0 and @held[0].number == @first
  claim @has_wake_or_sleep == any span in @held { span.is_wake_or_sleep() }
  claim @whole.is_of(@held, all_time)
  claim every span in @held { @from <= span.from and span.to <= @to }

pub spec fn Lane.spans(self) -> [Span] { @held }

pub spec fn spans_of(parts: [Lane]) -> [Span] { parts.flat_map(part => part.held) }

pub fn Lane.new(span: Span) -> Lane {
  claim result.spans() == [span]

  of_spans([span])
}

fn of_spans(spans: [Span]) -> Lane {
  proved require in_order(spans)
  claim result.spans() == spans

  var from = spans[0].from, to = spans[0].to, whole = Summary {}
  for span in spans {
    from = min(from, span.from)
    to = max(to, span.to)
    whole = whole.plus(span.summary(all_time))
  }

  has_wake_or_sleep = spans.any(span => span.is_wake_or_sleep())
  content = Frozen.of(Content.spans(spans))
  held: ProofOnly<List<Span>> = proof_only(spans)
  Lane { first: spans[0].number, from, to, whole, has_wake_or_sleep, content, held }
}

fn of_parts(parts: [Lane]) -> Lane {
  proved require in_order(spans_of(parts))
  claim result.spans() == spans_of(parts)

  var from = parts[0].from, to = parts[0].to, whole = Summary {}
  for at, part in parts {
    invariant whole.is_of(spans_of(parts[..at]), all_time)

    from = min(from, part.from)
    to = max(to, part.to)
    whole = whole.plus(part.whole)
  }

  proof split_at(parts, 0)
  has_wake_or_sleep = parts.any(part => part.has_wake_or_sleep)
  content = Frozen.of(Content.parts(parts))
  held: ProofOnly<List<Span>> = proof_only(spans_of(parts))
  Lane { first: parts[0].first, from, to, whole, has_wake_or_sleep, content, held }
}

// ## Reading

pub fn Lane.summary(self, window: Window) -> Summary {
  // The summaries at every scale give just what adding up each span would.
  claim result.is_of(@spans(), window)

  if @to <= window.from or @from >= window.to { return Summary {} }
  if window.from <= @from and @to <= window.to { return @whole }

  var total = Summary {}
  match @content {
    :spans(spans) => for span in spans { total = total.plus(span.summary(window)) }
    :parts(parts) => for at, part in parts {
      invariant total.is_of(spans_of(parts[..at]), window)

      total = total.plus(part.summary(window))
    }
  }

  total
}

// Returns the first of the longest waits that reach into the window.
pub fn Lane.longest_wait(self, window: Window) -> Span? {
  claim if result is some(found) { @spans().has(found) and found.wait_in(window) > 0 }
  claim every span in @spans() {
    if span.wait_in(window) > 0 {
      result is some(found) and span.wait_in(window) <= found.wait_in(window)
    }
  }

  length = @summary(window).longest_wait
  if length == 0 { return none }
  match @content {
    :spans(spans) => spans.first_where(span => span.summary(window).longest_wait == length)
    :parts(parts) => {
      for at, part in parts {
        invariant every span in spans_of(parts[..at]) { span.wait_in(window) < length }

        proof split_at(parts, at)
        if part.summary(window).longest_wait == length { return part.longest_wait(window) }
      }

      none
    }
  }
}

// Returns the last span that began with a wake or a sleep, and whose number is lower than this one.
pub fn Lane.wake_or_sleep_before(self, number: Int) -> Span? {
  claim if result is some(found) {
    @spans().has(found) and found.number < number and found.is_wake_or_sleep()
  }

  claim every span in @spans() {
    if span.number < number and span.is_wake_or_sleep() {
      result is some(found) and span.number <= found.number
    }
  }

  if @first >= number or not @has_wake_or_sleep { return none }
  match @content {
    :spans(spans) => spans.last_where(span => span.number < number and span.is_wake_or_sleep())
    :parts(parts) => {
      for at, part in reverse parts {
        invariant every span in spans_of(parts[at..]) {
          not (span.number < number and span.is_wake_or_sleep())
        }

        proof split_at(parts, at)
        if part.wake_or_sleep_before(number) is some(span) { return span }
      }

      none
    }
  }
}

// Returns the last span whose number is lower than this one.
pub fn Lane.span_before(self, number: Int) -> Span? {
  claim if result is some(found) { @spans().has(found) and found.number < number }
  claim every span in @spans() {
    if span.number < number { result is some(found) and span.number <= found.number }
  }

  match @content {
    :spans(spans) => spans.last_where(span => span.number < number)
    :parts(parts) => {
      at = try parts.find_last_where(part => part.first < number)
      proof split_at(parts, at)
      proof finds_part(parts, at, number - 1)
      parts[at].span_before(number)
    }
  }
}

// Returns the first span whose number is higher than this one.
pub fn Lane.span_after(self, number: Int) -> Span? {
  claim if result is some(found) { @spans().has(found) and found.number > number }
  claim every span in @spans() {
    if span.number > number { result is some(found) and span.number >= found.number }
  }

  match @content {
    :spans(spans) => spans.first_where(span => span.number > number)
    :parts(parts) => {
      start = parts.find_last_where(part => part.first <= number) else 0
      proof split_at(parts, start)
      proof around_part(parts, start)
      proof if start + 1 < parts.size { split_at(parts, start + 1) }

      parts[start].span_after(number) else (try parts.get(start + 1)).span_after(number)
    }
  }
}

// Returns the spans whose numbers are from `first` through `last`.
pub fn Lane.spans_between(self, first: Int, last: Int) -> List<Span> {
  claim every span: Span {
    result.has(span) == (@spans().has(span) and first <= span.number <= last)
  }

  match @content {
    :spans(spans) => spans.filter(span => first <= span.number <= last)
    :parts(parts) => {
      var found = List<Span>()
      for at, part in parts {
        invariant every span: Span {
          found.has(span) == (spans_of(parts[..at]).has(span) and first <= span.number <= last)
        }

        proof split_at(parts, at)
        is_earlier = parts.get(at + 1) is some(next) and next.first <= first
        if not is_earlier and part.first <= last { found.append(part.spans_between(first, last)) }
      }

      found
    }
  }
}

// Returns a later span's number, with at most a thousand or so spans from here to there. It's none
// if that's all there are.
pub fn Lane.number_beyond(self, number: Int) -> Number? {
  :parts(parts) = @content else return none
  if parts[0].content is :spans(_) { return none }
  at = parts.find_last_where(part => part.first <= number) else 0
  parts[at].number_beyond(number) else parts.get(at + 1)?.first
}

// ## Editing

// Whether the replacement can stand where the spans with these numbers are, and keep the order.
pub spec fn fits(first: Int, last: Int, replacement: [Span]) -> Bool {
  first <= last
    and in_order(replacement)
    and every span in replacement { first <= span.number <= last }
}

pub spec fn replacing(spans: [Span], first: Int, last: Int, replacement: [Span]) -> [Span] {
  spans.filter(span => span.number < first) + replacement + spans.filter(span => span.number > last)
}

// Puts `replacement` in the place of the spans whose numbers are from `first` through `last`. The
// lane has to keep at least one span.
pub fn Lane.replace(edit self, first: Number, last: Number, replacement: [Span]) {
  proved require fits(first, last, replacement)

  // **Editing.** Every other span stays as it was.
  claim @spans() == replacing(old @spans(), first, last, replacement)

  proof replacing_keeps_order(@spans(), first, last, replacement)
  var nodes = @replaced(first, last, replacement)
  while nodes.size > 1 {
    invariant spans_of(nodes) == replacing(@spans(), first, last, replacement)

    nodes = pack_parts(nodes)
  }

  self = copy nodes[0]
}

// Returns the nodes that take this one's place, which are as deep as it is.
fn Lane.replaced(self, first: Number, last: Number, replacement: [Span]) -> List<Lane> {
  proved require fits(first, last, replacement)
  claim spans_of(result) == replacing(@spans(), first, last, replacement)

  proof replacing_keeps_order(@spans(), first, last, replacement)
  match @content {
    :spans(spans) => {
      start = spans.partition_point(span => span.number < first)
      end = spans.partition_point(span => span.number <= last)
      proof replacing_inside(
        spans[..start],
        spans[start..end],
        spans[end..],
        first,
        last,
        replacement,
      )
      proof replacing_all(spans[start..end], first, last, replacement)
      pack_spans(spliced(spans, start, end, replacement))
    }
    :parts(parts) => {
      start = parts.find_last_where(part => part.first <= first) else 0
      end = parts.find_last_where(part => part.first <= last) else 0
      var nodes = parts[start].replaced(first, last, replacement)
      if end > start { nodes.append(parts[end].replaced(first, last, [])) }
      proof replacing_parts(parts, start, end, first, last, replacement)
      edited = spliced(parts, start, end + 1, nodes)
      prove spans_of(edited)
        == spans_of(parts[..start]) + spans_of(nodes) + spans_of(parts[end + 1..])
      pack_parts(edited)
    }
  }
}

fn spliced<T: Copy + Owned>(items: [T], start: Size, end: Size, replacement: [T]) -> List<T> {
  var result = List<T>()
  result.reserve(items.size + replacement.size)
  result.extend(items[..start])
  result.extend(replacement)
  result.extend(items[end..])
  result
}

// Shares the spans evenly among as few nodes as will hold them. If it filled each node in turn,
// records that arrive backward would split the same full nodes again and again.
fn pack_spans(spans: [Span]) -> List<Lane> {
  proved require in_order(spans)
  claim spans_of(result) == spans

  var nodes = List<Lane>(), done: Size = 0
  while done < spans.size {
    end = done + even_share(spans.size - done, max_spans_per_node)
    nodes.push(of_spans(spans[done..end]))
    done = end
  }

  nodes
}

fn pack_parts(parts: [Lane]) -> List<Lane> {
  proved require in_order(spans_of(parts))
  claim spans_of(result) == spans_of(parts)

  var nodes = List<Lane>(), done: Size = 0
  while done < parts.size {
    invariant done <= parts.size and spans_of(nodes) == spans_of(parts[..done])

    end = done + even_share(parts.size - done, max_parts_per_node)
    proof run_of_parts(parts, done, end)
    nodes.push(of_parts(parts[done..end]))
    done = end
  }

  nodes
}

// How many of the items that are left go in the next node.
fn even_share(left: Size, max_per_node: Size) -> Size { left / left.ceil_div(max_per_node) }
