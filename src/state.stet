// The saved state, and the one way to change it.
import error
import server/rules
import server/saved_state
import server/store
import ./archive { Archive }
import ./records { TaskId, TaskName }
import ./refusal { Refusal }

const max_names = 65_536

data NamedTask { name: TaskName }

pub type State {
  pub archive: Archive = Archive(),
  names: store.Table<TaskId, NamedTask> = store.Table(max_rows: max_names),
}

pub State is store.Tables

pub State is saved_state.Stored {
  fn rules(_before: State, _after: State, edit _tx: saved_state.Tx) {}
}

pub const database = saved_state.Database<State>.new()

// Returns once the change is on disk. If `apply` refuses, none of its edits are kept.
pub fn change<T: Copy + Owned>(apply: pure fn(edit State) -> T fails Refusal) -> T fails Refusal {
  database.change(rules.no_caller(), (state, _) => apply(edit state)) catch error.Error(failure) {
    Log.line("can't save a change: {failure}")
    fail if failure.status == 507 { Refusal.full } else { Refusal.unavailable }
  }
}

pub fn State.name_task(edit self, task: TaskId, name: TaskName) {
  if @names.size() >= max_names and not @names.has(task) { fail Refusal.full }
  @names.put(task, NamedTask { name })
}
