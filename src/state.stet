// The stored data, and the rules that every change to it follows.
import error
import server/saved_state { Tx }
import server/store
import ./access { Role }
import ./allowance { Allowance }
import ./policy { Policy }

pub type State {
  pub policies: store.Table<Text, Policy> = store.Table(),       // in the order that they were set
  pub allowances: store.Table<Text, Allowance> = store.Table(),  // by the worker's id
}

pub State is store.Tables

pub const database = saved_state.Database<State>.new()

// There's no default, since a shift would then earn an amount that nobody chose.
pub fn State.policy(self) -> Policy {
  @policies.all().reversed().limit(1).values().first()
    else fail error.conflict("A manager has to set the policy first.", code: "no_policy")
}

// A worker has no row until their first shift.
pub fn State.allowance(self, worker: Str) -> Allowance { @allowances.get(worker) else Allowance {} }

pub State is saved_state.Stored {
  keeps_members = true

  fn rules(before: State, after: State, edit tx: Tx) {
    // A new table won't compile until it's listed here.
    State { policies, allowances: _ } = after
    is_manager = tx.role >= Role.manager.rank

    policy_by_manager = policies.all_changes(before.policies, (_, _, _) => is_manager)
    tx.guard_rule("only a manager sets the policy", policy_by_manager)
  }
}
