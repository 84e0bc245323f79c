// Why a batch gives each processor the spans that holding.stet describes.
part of holds

// Whether the span begins where the processor is taken or released, and hasn't been ended yet.
spec fn is_arrival(span: Span, holding: Holding, placement: Placement) -> Bool {
  span.from == holding.history.time(span.number)
    and span.to == placement.known_until()
    and if holding.is_taken_at(span.number) {
      span.event is :run
    } else {
      span.event is :sleep and holding.is_released_at(span.number)
    }
}

// Whether there's a span for each time that happens, from the batch's start through this record.
spec fn are_arrivals(spans: [Span], holding: Holding, placement: Placement, last: Int) -> Bool {
  (every span in spans { is_arrival(span, holding, placement) })
    and every number in placement.first..last + 1 {
      if holding.is_taken_at(number) or holding.is_released_at(number) {
        any span in spans { span.number == number }
      }
    }
}

// Whether this is the holder's next span in the stretch, and comes before the processor's next.
spec fn is_later_release(
  number: Int,
  holder: TaskId,
  processor: Processor,
  placement: Placement,
) -> Bool {
  placement.last < number <= placement.stretch.last
    and placement.after(holder).begins_span(number)
    and placement.after(holder).begins_none(placement.last + 1, number - 1)
    and Holding { history: placement.was, processor }.timeline()
      .begins_none(placement.last + 1, number)
}

proof fn release_is_next(number: Int, holder: TaskId, processor: Processor, placement: Placement) {
  spec now = Holding { history: placement.now, processor }

  require placement.is_right() and now.holder_after(placement.last) == holder
  require is_later_release(number, holder, processor, placement)

  claim now.is_released_at(number)
  claim every other in placement.last + 1..number + 1 {
    not now.is_taken_at(other) and (other == number or not now.is_released_at(other))
  }

  holding.spans_begin(Holding { history: placement.was, processor })
  holding.holder_carries(now, holder, placement.last, number - 1)
  holding.holder_lets_go(now, holder, number)
}

// Past the batch, no other record means anything new for the processor.
proof fn rest_is_the_same(number: Int, processor: Processor, placement: Placement) {
  spec was = Holding { history: placement.was, processor }
  spec now = Holding { history: placement.now, processor }

  require placement.is_right() and number > placement.last

  claim now.is_released_at(number) == was.is_released_at(number)
    or (now.holder_after(placement.last) is some(holder)
      and is_later_release(number, holder, processor, placement))

  holding.only_one_hold_is_new(was, now, placement.last, number - 1)
  holding.spans_begin(was)
  if now.is_released_at(number) != was.is_released_at(number) {
    prove now.holder_after(number - 1) != was.holder_after(number - 1)
    if now.holder_after(placement.last) is some(holder) {
      holding.holder_lets_go(now, holder, number)
      prove number <= placement.stretch.last
    }
  }
}

proof fn translation_is_right(
  arrived: [Span],
  processor: Processor,
  placement: Placement,
  translated: Placement,
) {
  spec was = Holding { history: placement.was, processor }
  spec now = Holding { history: placement.now, processor }

  require placement.is_right() and placement.last <= translated.last
  require identical(translated, Placement {
    ..placement,
    last: translated.last,
    was: translated.was,
    now: translated.now,
  })

  require identical(translated.was, was.translated())
    and identical(translated.now, now.translated())
  require are_arrivals(arrived, now, placement, translated.last)
  require every number: Int {
    if now.holder_after(placement.last) is some(holder)
        and is_later_release(number, holder, processor, placement) {
      number <= translated.last
    }
  }

  claim translated.is_right_for(stand_in) and translated.brings(stand_in, arrived)

  holding.spans_begin(was)
  holding.spans_begin(now)
  holding.same_through(was, now, placement.first - 1)
  prove every number: Int {
    if number > translated.last { now.is_released_at(number) == was.is_released_at(number) }
  } by {
    if number > translated.last { rest_is_the_same(number, processor, placement) }
  }

  prove translated.now.is_same_from(translated.was, translated.last + 1)
}
