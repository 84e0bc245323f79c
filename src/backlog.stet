// The lanes that have yet to be redone for records that are already in the archive.
//
// Until a change is saved, the lanes that it has edited are held twice. One that edited them all
// would need half as much memory again as the trace has. So a request that touches many lanes only
// leaves a backlog, which later changes work through. Meanwhile a lane is redone as it's read.
part proofs/backlog

import ./archive { Archive }
import ./drafts { has_starts, is_draft, reaches, Draft }
import ./history { History }
import ./holding { Holding }
import ./lanes { Lane }
import ./records { Batch, Number }
import ./repairs { nearly_matches, no_loose_end, no_run, LooseEnd, Run }
import ./spans { Span }
import ./timeline { Timeline }

// How far the work has got in one table of lanes. Those before the key `next` are done, and `rest`
// is what's left of that one if it's been begun. The others are as they were before the request.
pub data Sweep { changed: Run, loose: LooseEnd, next: Int = 0, rest: Run? = none }

pub fn Sweep.draft(self, key: u32, lane: Lane, source: Archive) -> Draft {
  if key < @next { return Draft { lane, stale: no_run } }
  if key == @next and @rest is some(stale) { return Draft { lane, stale } }
  Draft(@loose.tie(lane), @changed, source)
}

// Returns the sweep once this is the lane at that key, and all before it are done.
pub fn Sweep.past(self, key: u32, draft: Draft) -> Sweep {
  if draft.is_done() {
    Sweep { ..self, next: Int(key) + 1, rest: none }
  } else {
    Sweep { ..self, next: key, rest: draft.stale }
  }
}

data Arrival { task: u32, number: Number }

pub type Backlog {
  pub tasks: Sweep,
  pub processors: Sweep,
  arrivals: Frozen<List<Arrival>>,       // The request's records, in order of task.
  pub readonly was: ProofOnly<History>,  // The records before the request.
}

// `loose` is the loose end as it was before the batches.
pub fn Backlog.new(batches: [Batch], loose: LooseEnd, was: ProofOnly<History>) -> Backlog {
  require not batches.is_empty()

  var arrivals = List<Arrival>(), changed = Run { first: batches[0].first, last: 0 }
  for batch in batches {
    changed = Run { first: min(changed.first, batch.first), last: max(changed.last, batch.last()) }
    for at, record in batch.records {
      arrivals.push(Arrival { task: record.task, number: batch.first + at })
    }
  }

  Backlog {
    tasks: Sweep { changed, loose },
    processors: Sweep { changed, loose: no_loose_end },
    arrivals: Frozen.of(arrivals.sorted_by(arrival => arrival.task)),
    was,
  }
}

// Returns the numbers of the task's records in the request.
pub fn Backlog.arrived(self, task: u32) -> List<Number> {
  start = @arrivals.partition_point(arrival => arrival.task < task)
  end = @arrivals.partition_point(arrival => arrival.task <= task)
  @arrivals[start..end].map(arrival => arrival.number)
}
