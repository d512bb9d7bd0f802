// The saved data, and the only code that can change it. A change runs on a draft, which is
// discarded if the change fails.
import server/saved_state
import server/store
import ./rejection { Rejection }
import ./shop { Lathe, LatheName }

const max_lathes = 200

pub type State { pub readonly lathes: store.Table<LatheName, Lathe> = store.Table() }

pub State is store.Tables

pub const database = saved_state.Database<State>.new()

pub fn State.new() -> State { State {} }

pub State is saved_state.Stored {
  fn rules(_before: State, _after: State, edit _tx: saved_state.Tx) {}
}

// ## Lathes

// Adds a lathe, or replaces what's known about it.
pub fn State.set_lathe(edit self, name: LatheName, lathe: Lathe) {
  if not @lathes.has(name) and @lathes.size() >= max_lathes { fail Rejection.full }
  @lathes.put(name, lathe)
}

pub fn State.retire_lathe(edit self, name: LatheName) {
  if not @lathes.has(name) { fail Rejection.no_such_lathe }
  @lathes.remove(name)
}
