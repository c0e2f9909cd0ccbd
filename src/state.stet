// The stored data, and the rules that every change to it follows.
import server/saved_state { Tx }
import server/store
import ./allowance { Allowance }

pub type State {
  pub allowances: store.Table<Text, Allowance> = store.Table(),  // by the worker's id
}

pub State is store.Tables

pub const database = saved_state.Database<State>.new()

// A worker has no row until their first shift.
pub fn State.allowance(self, worker: Str) -> Allowance { @allowances.get(worker) else Allowance {} }

pub State is saved_state.Stored {
  keeps_members = true

  fn rules(_before: State, after: State, edit _tx: Tx) {
    // A new table won't compile until it's listed here.
    State { allowances: _ } = after
  }
}
