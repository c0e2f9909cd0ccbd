// Proves that a worker's allowance, seasons and receipts are shown the same whatever another worker
// has done. Nothing calls this code. A proof can't compare two walks of a table that has changed,
// so scenes/privacy.tests tests the other lists, and purchases.stet only claims whose rows its two
// show.
import error
import ./access { Worker }
import ./allowance { Allowance }
import ./history { Transaction }
import ./paging { Wanted }
import ./purchases { PurchaseView }
import ./state { Purchase, Shift, State }
import ./workers { WorkerView }

// A row that's added, edited, or removed if it's none.
pub type Change =
  | allowance(worker: Text, row: Allowance?)
  | shift(id: Text, row: Shift?)
  | purchase(id: Text, row: Purchase?)
  | transaction(key: (Text, Text), row: Transaction?)

fn make(edit state: State, change: Change) {
  match change {
    :allowance(worker, some(row)) => state.allowances.put(worker, row)
    :allowance(worker, none) => state.allowances.remove(worker)
    :shift(id, some(row)) => state.shifts.put(id, row)
    :shift(id, none) => state.shifts.remove(id)
    :purchase(id, some(row)) => state.purchases.put(id, row)
    :purchase(id, none) => state.purchases.remove(id)
    :transaction(key, some(row)) => state.transactions.put(key, row)
    :transaction(key, none) => state.transactions.remove(key)
  }
}

// These replies don't depend on any shift or history, even the worker's own.
fn is_own(state: State, worker: Worker, change: Change) -> Bool {
  match change {
    :allowance(owner, _) => owner == worker.id
    :purchase(id, row) => state.purchases.get(id)?.worker == worker.id or row?.worker == worker.id
    :shift(_, _) | :transaction(_, _) => false
  }
}

type Outcome = shown(PurchaseView) | refused(error.Error)

fn replies(state: State, worker: Worker, id: Str) -> (WorkerView, Outcome) {
  allowance = workers.view(state, worker)
  purchase = purchases.view(state, worker, id) catch refusal {
    return (allowance, :refused(refusal))
  }

  (allowance, :shown(purchase))
}

// The worker may ask for any receipt's id, including the one that changed.
pub fn others_change_no_reply(
  edit state: State,
  worker: Worker,
  id: Str,
  change: Change,
) -> ProofOnly<Bool> fails nothing {
  claim result

  if is_own(state, worker, change) { return proof_only(true) }
  before = replies(state, worker, id)
  make(edit state, change)
  after = replies(state, worker, id)
  proof_only(identical(before, after))
}

pub fn others_change_no_statement(
  edit state: State,
  worker: Worker,
  wanted: Wanted,
  change: Change,
) -> ProofOnly<Bool> fails nothing {
  claim result

  if is_own(state, worker, change) { return proof_only(true) }
  before = workers.statement(state, worker, wanted)
  make(edit state, change)
  after = workers.statement(state, worker, wanted)
  proof_only(identical(before, after))
}
