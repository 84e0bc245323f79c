// The saved state, and the one way to change it.
import error
import server/rules
import server/saved_state
import server/store
import ./markers { Board, Mark, MarkerId }
import ./records { Batch, Number, TaskId, Name }
import ./refusal { Refusal }
import ./trace { Trace }

const max_names = 65_536
const records_per_rebuild = 50_000  // Few enough to keep each change short.

data NamedTask { name: Name }

pub type State {
  pub trace: Trace = Trace(),
  pub board: Board = Board(),
  names: store.Table<TaskId, NamedTask> = store.Table(max_rows: max_names),
}

pub State is store.Tables

pub State is saved_state.Stored {
  fn rules(_before: State, _after: State, edit _tx: saved_state.Tx) {}
}

pub fn State.new() -> State { State {} }

pub const database = saved_state.Database<State>.new()

// Call this once the store is open, before anything reads the trace.
pub fn rebuild_unsaved() {
  var done_through: Number = 0
  while done_through < database.state().trace.archive.last_stretch().last {
    done_through = database.change(rules.no_caller(), (state, tx) => {
      tx.allow_when_full()  // A trace that filled the server's memory still has to open.
      state.trace.rebuild_lanes(done_through, records_per_rebuild)
    })
  }
}

// Returns once the change is on disk. If `apply` refuses, none of its edits are kept.
pub fn change<T: Copy + Owned>(apply: pure fn(edit State) -> T fails Refusal) -> T fails Refusal {
  database.change(rules.no_caller(), (state, _) => apply(edit state)) catch error.Error(failure) {
    Log.line("can't save a change: {failure}")
    fail if failure.status == 507 { Refusal.full } else { Refusal.unavailable }
  }
}

// This goes up with each change that viewers have to hear of.
pub fn State.revision(self) -> Int { @trace.archive.record_count + @board.revision }

// Returns how many of the records were new.
pub fn State.add_records(edit self, batch: Batch) -> Int {
  late_batches = @trace.late_batches
  added = @trace.add(batch)
  @board.refresh(@trace, were_late: @trace.late_batches != late_batches)
  added
}

pub fn State.mark(edit self, author: Name, mark: Mark) -> MarkerId {
  @board.add(@trace, author, mark)
}

pub fn State.name_task(edit self, task: TaskId, name: Name) {
  if @names.size() >= max_names and not @names.has(task) { fail Refusal.full }
  @names.put(task, NamedTask { name })
}

pub data TaskListing { task: u32, name: Name?, running_time: Int }

pub fn State.list_tasks(self, after: u32, limit: Size) -> List<TaskListing> {
  @trace.tasks_after(after, limit).map(task => TaskListing {
    task,
    name: @names.get(task)?.name,
    running_time: @trace.running_time(task),
  })
}
