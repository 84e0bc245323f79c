// A lane is one task's spans, in order, with summaries at many scales. It's a B-tree whose every
// node is a Lane that knows its own summary, so a window of any size takes a few steps at each
// level. Nodes never change, and an edit shares all but one path with the lane before it. That
// makes a late record as cheap as a new one, and lets a viewer draw while records arrive.
import ./records { Number, Time }
import ./spans { all_time, End, Span, Summary, Window }

const max_spans_per_node = 64
const max_parts_per_node = 16

type Content = spans(List<Span>) | parts(List<Lane>)

// No lane is empty. Its first span has the number `first`, and all lie between `from` and `to`.
pub type Lane {
  first: Number,
  from: Time,
  to: End,
  whole: Summary,
  has_wake_or_sleep: Bool,
  content: Frozen<Content>,
}
  claim @whole.is_of(@content.all_spans(), all_time)
  claim every span in @content.all_spans() { @from <= span.from and span.to <= @to }

spec fn Content.all_spans(self) -> [Span] {
  match self {
    :spans(spans) => spans
    :parts(parts) => parts.flat_map(part => part.content.all_spans())
  }
}

pub spec fn Lane.spans(self) -> [Span] { @content.all_spans() }

pub fn Lane.new(span: Span) -> Lane { of_spans([span]) }

fn of_spans(spans: [Span]) -> Lane {
  var from = spans[0].from, to = spans[0].to, whole = Summary {}
  for span in spans {
    from = min(from, span.from)
    to = max(to, span.to)
    whole = whole.plus(span.summary(all_time))
  }

  has_wake_or_sleep = spans.any(span => span.is_wake_or_sleep())
  content = Frozen.of(Content.spans(spans))
  Lane { first: spans[0].number, from, to, whole, has_wake_or_sleep, content }
}

fn of_parts(parts: [Lane]) -> Lane {
  var from = parts[0].from, to = parts[0].to, whole = Summary {}
  for part in parts {
    from = min(from, part.from)
    to = max(to, part.to)
    whole = whole.plus(part.whole)
  }

  has_wake_or_sleep = parts.any(part => part.has_wake_or_sleep)
  content = Frozen.of(Content.parts(parts))
  Lane { first: parts[0].first, from, to, whole, has_wake_or_sleep, content }
}

// ## Reading

pub fn Lane.summary(self, window: Window) -> Summary {
  // The summaries at every scale give just what adding up each span would.
  claim result.is_of(@spans(), window)

  if @to <= window.from or @from >= window.to { return Summary {} }
  if window.from <= @from and @to <= window.to { return @whole }

  var total = Summary {}
  match @content {
    :spans(spans) => for span in spans { total = total.plus(span.summary(window)) }
    :parts(parts) => for at, part in parts {
      invariant total.is_of(parts[..at].flat_map(done => done.content.all_spans()), window)

      total = total.plus(part.summary(window))
    }
  }

  total
}

// Returns the first of the longest waits that reach into the window.
pub fn Lane.longest_wait(self, window: Window) -> Span? {
  length = @summary(window).longest_wait
  if length == 0 { return none }
  match @content {
    :spans(spans) => spans.first_where(span => span.summary(window).longest_wait == length)
    :parts(parts) => {
      part = try parts.first_where(part => part.summary(window).longest_wait == length)
      part.longest_wait(window)
    }
  }
}

// Returns the last span that began with a wake or a sleep, and whose number is lower than this one.
pub fn Lane.wake_or_sleep_before(self, number: Int) -> Span? {
  if @first >= number or not @has_wake_or_sleep { return none }
  match @content {
    :spans(spans) => spans.last_where(span => span.number < number and span.is_wake_or_sleep())
    :parts(parts) => {
      for part in reverse parts {
        if part.wake_or_sleep_before(number) is some(span) { return span }
      }

      none
    }
  }
}

// Returns the last span whose number is lower than this one.
pub fn Lane.span_before(self, number: Int) -> Span? {
  match @content {
    :spans(spans) => spans.last_where(span => span.number < number)
    :parts(parts) => (try parts.last_where(part => part.first < number)).span_before(number)
  }
}

// Returns the first span whose number is higher than this one.
pub fn Lane.span_after(self, number: Int) -> Span? {
  match @content {
    :spans(spans) => spans.first_where(span => span.number > number)
    :parts(parts) => {
      start = parts.find_last_where(part => part.first <= number) else 0
      parts[start].span_after(number) else (try parts.get(start + 1)).span_after(number)
    }
  }
}

// ## Editing

// Puts `replacement` in the place of the span with this number. The lane has to stay in order, and
// keep at least one span.
pub fn Lane.replace(edit self, number: Number, replacement: [Span]) {
  var nodes = @replaced(number, replacement)
  while nodes.size > 1 { nodes = pack(nodes, max_parts_per_node, of_parts) }
  self = copy nodes[0]
}

// Returns the nodes that take this one's place, which are as deep as it is.
fn Lane.replaced(self, number: Number, replacement: [Span]) -> List<Lane> {
  match @content {
    :spans(spans) => {
      at = spans.find_where(span => span.number == number) else panic("the lane has that span")
      pack(spliced(spans, at, replacement), max_spans_per_node, of_spans)
    }
    :parts(parts) => {
      at = parts.find_last_where(part => part.first <= number) else panic("the lane has that span")
      edited = spliced(parts, at, parts[at].replaced(number, replacement))
      pack(edited, max_parts_per_node, of_parts)
    }
  }
}

fn spliced<T: Copy + Owned>(items: [T], at: Size, replacement: [T]) -> List<T> {
  var result = List<T>()
  result.reserve(items.size + replacement.size)
  result.extend(items[..at])
  result.extend(replacement)
  result.extend(items[at + 1..])
  result
}

// Shares the items evenly among as few nodes as will hold them. If it filled each node in turn,
// records that arrive backward would split the same full nodes again and again.
fn pack<T>(items: [T], max_per_node: Size, node_of: fn([T]) -> Lane) -> List<Lane> {
  count = items.size.ceil_div(max_per_node)
  List.filled_by(count, i => node_of(items[items.size * i / count..items.size * (i + 1) / count]))
}
