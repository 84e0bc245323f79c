// The lanes that have yet to be redone for records that are already in the archive.
//
// Until a change is saved, the lanes that it has edited are held twice. One that edited them all
// would need half as much memory again as the trace has. So a request that touches many lanes only
// leaves a backlog, which later changes work through. Meanwhile a lane is redone as it's read.
part proofs/backlog

import ./archive { Archive }
import ./drafts { are_new, has_old_starts, is_draft, is_local, reaches, Draft }
import ./history { History }
import ./holding { Holding }
import ./lanes { Lane }
import ./records { Batch, Number, Processor }
import ./repairs { nearly_matches, no_loose_end, no_run, LooseEnd, Run }
import ./spans { Span }
import ./timeline { Timeline }

// How far the work has got in one table of lanes. Those before the key `next` are done, and `rest`
// is what's left of that one if it's been begun. The others are as they were before the request.
pub data Sweep { changed: Run, loose: LooseEnd, next: Int = 0, rest: Run? = none }

fn Sweep.draft(self, key: u32, lane: Lane, source: Archive) -> Draft {
  if key < @next { return Draft { lane, stale: no_run } }
  if key == @next and @rest is some(stale) { return Draft { lane, stale } }
  Draft(@loose.tie(lane), @changed, source)
}

// Returns the sweep once this is the lane at that key, and all before it are done.
pub fn Sweep.past(self, key: u32, draft: Draft) -> Sweep {
  if draft.is_done() {
    Sweep { ..self, next: Int(key) + 1, rest: none }
  } else {
    Sweep { ..self, next: key, rest: draft.stale }
  }
}

data Arrival { task: u32, number: Number }

pub type Backlog {
  pub tasks: Sweep,
  pub processors: Sweep,
  arrivals: Frozen<List<Arrival>>,       // The request's records, in order of task.
  pub readonly was: ProofOnly<History>,  // The records before the request.
}

// `loose` is the loose end as it was before the batches.
pub fn Backlog.new(batches: [Batch], loose: LooseEnd, was: ProofOnly<History>) -> Backlog {
  require not batches.is_empty()
  claim identical(result.was, was)
    and result.tasks.is_new(loose)
    and result.processors.is_new(no_loose_end)
  claim every batch in batches { result.tasks.changed.first <= batch.first }
  claim every now: History {
    if now.adds_all(batches, was) and loose.is_in(was) { result.is_for(now) }
  }

  changed = run_around(batches)
  var arrivals = arrivals_in(batches)
  arrivals.sort_by(arrival => arrival.task)
  Backlog {
    tasks: Sweep { changed, loose },
    processors: Sweep { changed, loose: no_loose_end },
    arrivals: Frozen.of(arrivals),
    was,
  }
}

fn run_around(batches: [Batch]) -> Run {
  require not batches.is_empty()
  claim every batch in batches { result.first <= batch.first and batch.last() <= result.last }
  claim result.first >= 1 and any batch in batches { batch.last() == result.last }

  var around = Run { first: batches[0].first, last: batches[0].last() }
  for batch in batches {
    around = Run { first: min(around.first, batch.first), last: max(around.last, batch.last()) }
  }

  around
}

fn arrivals_in(batches: [Batch]) -> List<Arrival> {
  claim are_arrivals(result, batches)

  var arrivals = List<Arrival>()
  for batch in batches {
    arrived = List.filled_by(batch.records.size, i => Arrival {
      task: batch.records[i].task,
      number: batch.first + i,
    })

    arrivals.extend(arrived)
  }

  arrivals
}

// Returns the numbers of the task's records in the request.
pub fn Backlog.arrived(self, task: u32) -> List<Number> {
  claim every now: History {
    if @is_for(now) { are_new(result, Timeline { history: now, task }, @was) }
  }

  start = @arrivals.partition_point(arrival => arrival.task < task)
  end = @arrivals.partition_point(arrival => arrival.task <= task)
  @arrivals[start..end].map(arrival => arrival.number)
}

// Returns what's left to redo of the lane that the trace has for this task.
pub fn Backlog.task_draft(self, task: u32, lane: Lane, source: Archive) -> Draft {
  spec now = source.history()
  spec is_sound = source.is_valid() and @is_for(now) and @has_task(task, lane.spans(), now)
  claim if is_sound { result.is_of_task(Timeline { history: now, task }, @was) }

  draft = @tasks.draft(task, lane, source)
  proof if is_sound and @tasks.is_yet_to_begin(task) { task_starts_right(self, task, draft, now) }
  draft
}

pub fn Backlog.processor_draft(self, processor: Processor, lane: Lane, source: Archive) -> Draft {
  spec now = source.history()
  spec is_sound =
    source.is_valid() and @is_for(now) and @has_processor(processor, lane.spans(), now)
  claim if is_sound { result.is_of(Holding { history: now, processor }.timeline()) }

  draft = @processors.draft(processor, lane, source)
  proof if is_sound and @processors.is_yet_to_begin(processor) {
    processor_starts_right(self, processor, draft, now)
  }

  draft
}
