// Why redoing a draft gives the spans that timeline.stet describes.
part of drafts

pub spec fn is_draft(line: Timeline, spans: [Span], stale: Run) -> Bool {
  if stale.size() == 0 { return line.matches(spans) }
  in_order(spans)
    and stale.first >= 1
    and (every span in spans {
      if span.number < stale.first {
        line.has_start_of(span)
          and (span.to == line.end_after(span.number)
            or line.begins_none(span.number + 1, stale.first - 1))
      } else {
        span.number <= stale.last or line.has_span(span)
      }
    })
    and every number: Number {
      if line.begins_span(number) and not (stale.first <= number <= stale.last) {
        any span in spans { span.number == number }
      }
    }
}

// Whether `stale` runs from the changed records to the next span, or else to the last record.
pub spec fn reaches(stale: Run, changed: Run, spans: [Span], now: History) -> Bool {
  stale.first == changed.first
    and (stale.last == now.highest()
      or (stale.last > changed.last and any span in spans { span.number == stale.last }))
}

spec fn is_record(line: Timeline, span: Span) -> Bool {
  line.has_record(span.number)
    and span.event == line.event(span.number)
    and span.from == line.history.time(span.number)
}

// Whether the stale spans and the arrivals are the task's records, and have each that begins a
// span.
pub spec fn has_starts(line: Timeline, spans: [Span], stale: Run, arrived: [Number]) -> Bool {
  (every span in spans { span.number == 0 or is_record(line, span) })
    and (every number in arrived { line.has_record(number) })
    and every number in stale.first..stale.last + 1 {
      if line.begins_span(number) {
        arrived.has(number) or any span in spans { span.number == number }
      }
    }
}

pub spec fn Draft.is_of_task(self, line: Timeline, arrived: [Number]) -> Bool {
  @is_of(line) and has_starts(line, @lane.spans(), @stale, arrived)
}
