// The saved state, and the one way to change it.
import error
import server/rules
import server/saved_state
import server/store
import ./markers { Board, Mark, MarkerId }
import ./records { Batch, Name, TaskId }
import ./refusal { Refusal }
import ./trace { Trace }

const max_names = 65_536
const lanes_per_change = 1_024
const groups_per_change = 128

data NamedTask { name: Name }

pub type State {
  pub trace: Trace = Trace(),
  pub board: Board = Board(),
  names: store.Table<TaskId, NamedTask> = store.Table(max_rows: max_names),
}

pub State is store.Tables

pub State is saved_state.Stored {
  fn rules(before: State, after: State, edit tx: saved_state.Tx) {
    keeps_records = after.trace.archive.keeps_records_of(before.trace.archive)
    tx.guard_rule("a record is never changed or removed", keeps_records)

    // Nothing checks the rest as the server runs.
    proved require after.board.follows(before.board)

    // **Records.** Whatever the data, a save leaves each block of records as it is, unless all that
    // it does is to compact blocks. And if the archive is valid, every save keeps it so, and loses
    // and changes no record.
    spec was = before.trace.archive
    spec now = after.trace.archive
    proved require now.keeps_blocks_of(was) or after.differs_only_in_blocks(before)
    proved require if was.is_valid() {
      now.is_valid() and now.history().includes(was.history()) and keeps_records
    }

    // The changes that follow a start are left out of this one, because they take lanes from
    // `Startup`, and no proof follows them there.
    proved require if before.is_valid() and before.trace.is_restored() {
      after.is_valid() and after.trace.follows(before.trace)
    }
  }
}

pub spec fn State.is_valid(self) -> Bool { @trace.is_valid() and @board.is_valid(@trace.history()) }

spec fn State.differs_only_in_blocks(self, earlier: State) -> Bool {
  identical(self, State { ..earlier, trace: @trace })
    and @trace.differs_only_in_blocks(earlier.trace)
}

pub proof fn starts_valid() {
  claim State.new().is_valid()

  trace.starts_valid()
}

pub fn State.new() -> State { State {} }

pub const database = saved_state.Database<State>.new()

// The store opens without lanes, and only changes can put them in. On a full disk those may have to
// wait, so the state that was rebuilt at the start is kept here, and viewers can still read.
// It's released once the store has its lanes, or every span that's edited would be held twice.
pub shared port Startup = Rebuilt { state, release }

pub type Rebuilt { at_start: Frozen<State>? }

fn Rebuilt.state(self) -> Frozen<State>? { @at_start }

fn Rebuilt.release(edit self) { @at_start = none }

pub fn rebuild() -> Rebuilt {
  var state = copy database.state().value
  state.trace = state.trace.rebuilt()
  Rebuilt { at_start: Frozen.of(state) }
}

// Gives the store its lanes, unless it has them.
pub fn restore() fails Refusal {
  rebuilt = Startup.state() else return
  while not database.state().trace.is_restored() {
    tidy(draft => {
      if not draft.trace.is_restored() { draft.trace.restore_some(rebuilt.trace, lanes_per_change) }
    })
  }

  Startup.release()
}

// Returns what's saved, at one moment. Read it in place, since the rebuilt lanes are large to copy.
pub fn current() -> Frozen<State> { Startup.state() else database.state() }

// Returns once the change is on disk. If `apply` refuses, none of its edits are kept.
pub fn change<T: Copy + Owned>(apply: pure fn(edit State) -> T fails Refusal) -> T fails Refusal {
  restore()
  save((state, _) => apply(edit state))
}

// Makes a small change that viewers can't see, and that has to go on when memory is full.
fn tidy(apply: pure fn(edit State)) fails Refusal {
  save((state, tx) => {
    tx.allow_when_full()
    apply(edit state)
  })
}

fn save<T: Copy + Owned>(apply: pure fn(edit State, edit saved_state.Tx) -> T fails Refusal) -> T
    fails Refusal {
  caller = rules.no_caller()
  database.change(caller, (state, tx) => apply(edit state, edit tx)) catch error.Error(failure) {
    Log.line("can't save a change: {failure}")
    fail if failure.status == 507 { Refusal.full } else { Refusal.unavailable }
  }
}

// Works through as much of the trace's backlog as one change can in this many bytes.
pub fn take_step(budget: Int) fails Refusal { tidy(draft => draft.trace.catch_up(budget)) }

pub fn take_small_step() fails Refusal { tidy(draft => draft.trace.catch_up_a_little()) }

// Call this once the batches have been saved.
pub fn compact_blocks(batches: [Batch]) fails Refusal {
  scattered = current().trace.archive.scattered_groups(batches)
  for groups in scattered.chunks(groups_per_change) {
    tidy(draft => draft.trace.compact_blocks(groups))
  }
}

// This goes up with each change that viewers have to hear of.
pub fn State.revision(self) -> Int { @trace.archive.record_count + @board.revision }

// Adds all that one request has brought, and returns how many of the records were new.
pub fn State.add_records(edit self, batches: [Batch], budget: Int) -> Int {
  require not batches.is_empty()
  proved require @trace.is_caught_up()
  claim @board.follows(old @board)
  claim if succeeds { @trace.archive.has_grown_from(old @trace.archive) }
  claim if old @is_valid() and succeeds { @is_valid() and @trace.follows(old @trace) }
  claim if old @is_valid() and succeeds { @trace.history().adds_all(batches, old @trace.history()) }

  // A batch can change the time from the start of its gap until the start of the next.
  firsts = batches.map(batch => batch.first).sorted()
  known_until = @trace.archive.stretch_at(firsts[0]).end
  added = @trace.add_all(batches, budget)
  proof if old @is_valid() {
    markers.stays_valid(@board, (old @trace).history(), @trace.history())
  }

  @board.refresh(@trace, known_until, @trace.archive.stretch_at(firsts[firsts.size - 1]).end)
  added
}

pub fn State.mark(edit self, author: Name, mark: Mark) -> MarkerId {
  @board.add(@trace, author, mark)
}

pub fn State.name_task(edit self, task: TaskId, name: Name) {
  if @names.size() >= max_names and not @names.has(task) { fail Refusal.full }
  @names.put(task, NamedTask { name })
}

pub data TaskListing { task: TaskId, name: Name?, running_time: Int }

pub fn State.list_tasks(self, after: u32, limit: Size) -> List<TaskListing> {
  @trace.tasks_after(after, limit).map(task => TaskListing {
    task,
    name: @names.get(task)?.name,
    running_time: @trace.running_time(task),
  })
}
