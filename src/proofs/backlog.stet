// Why a lane that's in the backlog is right once it's redone.
part of backlog

pub spec fn Sweep.is_new(self, loose: LooseEnd) -> Bool {
  @loose == loose and @next == 0 and @rest is none
}

spec fn Sweep.is_yet_to_begin(self, key: u32) -> Bool {
  key > @next or (key == @next and @rest is none)
}

// Whether these are the spans that the lane at this key should have by now.
spec fn Sweep.has(self, key: u32, spans: [Span], was: Timeline, now: Timeline) -> Bool {
  if @is_yet_to_begin(key) { return nearly_matches(was, spans, @loose.stretch) }
  is_draft(now, spans, @stale_at(key))
}

spec fn Sweep.stale_at(self, key: u32) -> Run {
  if key == @next { @rest else no_run } else { no_run }
}

pub spec fn Backlog.has_task(self, task: u32, spans: [Span], now: History) -> Bool {
  line = Timeline { history: now, task }
  @tasks.has(task, spans, Timeline { history: @was, task }, line)
    and has_old_starts(line, spans, @tasks.stale_at(task), @was)
}

pub spec fn Backlog.has_processor(self, processor: Processor, spans: [Span], now: History) -> Bool {
  was = Holding { history: @was, processor }
  @processors.has(processor, spans, was.timeline(), Holding { history: now, processor }.timeline())
}

// Whether the backlog says what's new in these records.
pub spec fn Backlog.is_for(self, now: History) -> Bool {
  changed = @tasks.changed
  @processors.changed == changed
    and 1 <= changed.first <= changed.last <= now.highest()
    and now.includes(@was)
    and now.is_same_through(@was, changed.first - 1)
    and now.is_same_from(@was, changed.last + 1)
    and @tasks.loose.is_in(@was)
    and @processors.loose == no_loose_end
    and are_by_task(@arrivals)
    and (every arrival in @arrivals { now.record(arrival.number)?.task == arrival.task })
    and every number: Number {
      if now.has(number) and not @was.has(number) {
        any arrival in @arrivals { arrival.number == number }
      }
    }
}

spec fn are_by_task(arrivals: [Arrival]) -> Bool {
  every j in 0..arrivals.size {
    every i in 0..j { arrivals[i].task <= arrivals[j].task }
  }
}

spec fn are_arrivals(arrivals: [Arrival], batches: [Batch]) -> Bool {
  (every arrival in arrivals {
    any batch in batches { batch.record(arrival.number)?.task == arrival.task }
  })
    and every batch in batches {
      every number in batch.first..batch.last() + 1 {
        any arrival in arrivals { arrival.number == number }
      }
    }
}

proof fn task_starts_right(backlog: Backlog, task: u32, draft: Draft, history: History) {
  spec was = Timeline { history: backlog.was, task }
  spec now = Timeline { history, task }

  require backlog.is_for(history) and was.matches(draft.lane.spans())
  require reaches(draft.stale, backlog.tasks.changed, draft.lane.spans(), history)

  claim draft.is_of_task(now, backlog.was)

  drafts.starts_right(draft, backlog.tasks.changed, was, now)
  prove every number: Int {
    if now.begins_span(number) and was.history.has(number) { was.begins_span(number) }
  } by {
    timeline.stays_awake(was, now, number)
  }
}

proof fn processor_starts_right(
  backlog: Backlog,
  processor: Processor,
  draft: Draft,
  history: History,
) {
  spec was = Holding { history: backlog.was, processor }
  spec now = Holding { history, processor }
  spec changed = backlog.processors.changed

  require backlog.is_for(history) and was.timeline().matches(draft.lane.spans())
  require reaches(draft.stale, changed, draft.lane.spans(), history)

  claim draft.is_of(now.timeline())

  holding.same_through(was, now, changed.first - 1)
  prove every number: Int {
    if number > changed.last and was.timeline().has_record(number) {
      now.translated().is_same_from(was.translated(), number)
    }
  } by {
    holding.same_from_span(was, now, number)
  }

  drafts.starts_right(draft, changed, was.timeline(), now.timeline())
}
