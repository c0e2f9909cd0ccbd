// The stored data, and the rules that every change to it follows.
part rules/receipts, rules/roles, rules/seasons, rules/totals

import error
import server/saved_state { Tx }
import server/store
import ./access { Role }
import ./allowance { Allowance, Amounts, Row, Season }
import ./basket
import ./history { Transaction }
import ./policy { Policy, Rates }
import ./receipt { Receipt }

// `earned` is what the policy gave for a shift when this one was recorded, and `season` is the one
// that was open then.
pub data Shift { worker: Text, start: Moment, end: Moment, earned: Amounts, season: Season = 1 }

pub data ShiftIndexes { start: store.Index<(Text, Moment)> }

pub ShiftIndexes is store.Indexes<Text, Shift> {
  fn add_keys(edit self, _id: Text, shift: Shift) { @start.add((shift.worker, shift.start)) }
}

pub data Purchase { worker: Text, at: Moment, receipt: Receipt }

pub data PurchaseIndexes { worker: store.Index<Text> }

pub PurchaseIndexes is store.Indexes<Text, Purchase> {
  fn add_keys(edit self, _id: Text, purchase: Purchase) { @worker.add(purchase.worker) }
}

// `leavers` are the ids of the workers who were disabled at the close.
pub data ClosedSeason { closed_at: Moment, carry_over: Amounts, leavers: Set<Text> }

pub type State {
  pub policies: store.Table<Text, Policy> = store.Table(),       // in the order that they were set
  pub allowances: store.Table<Text, Allowance> = store.Table(),  // by the worker's id
  pub shifts: store.Table<Text, Shift, store.InMemory, ShiftIndexes> = store.Table(),
  pub purchases: store.Table<Text, Purchase, store.InMemory, PurchaseIndexes> = store.Table(),

  // By the purchase's id, and then in the order that they happened.
  pub transactions: store.Table<(Text, Text), Transaction> = store.Table(),

  // By number. The open season has no row.
  pub seasons: store.Table<Int, ClosedSeason> = store.Table(),
}

pub State is store.Tables

pub const database = saved_state.Database<State>.new()

fn State.latest_policy(self) -> Policy? { @policies.all().reversed().limit(1).values().first() }

// There's no default, since a shift would then earn an amount that nobody chose.
pub fn State.policy(self) -> Policy {
  claim if succeeds { result == @latest_policy() }

  @latest_policy()
    else fail error.conflict("A manager has to set the policy first.", code: "no_policy")
}

pub fn State.open_season(self) -> Season { @seasons.size() + 1 }

type Seasons = store.Table<Int, ClosedSeason>

spec fn is_carry_over(amounts: Amounts, seasons: Seasons, worker: Str, season: Int) -> Bool {
  seasons.row(season) is some(closed)
    and amounts == if closed.leavers.has(worker) { Amounts {} } else { closed.carry_over }
}

// The most that this worker could carry on from a season that has closed.
fn carry_over(seasons: Seasons, worker: Str, season: Season) -> Amounts {
  claim is_carry_over(result, seasons, worker, season)

  seasons.read(season, closed => if closed.leavers.has(worker) {
    Amounts {}
  } else {
    closed.carry_over
  }) else panic("seasons are closed in order")
}

// A close rewrites nobody's allowance, so this applies the ones that have come since it was saved.
fn caught_up(saved: Allowance, seasons: Seasons, worker: Str) -> Allowance {
  require saved.closes.size <= seasons.size()
  claim result.closes.size == seasons.size() and result.continues(saved)
  claim every at in saved.closes.size..result.closes.size {
    is_carry_over(result.closes[at].carry_over, seasons, worker, at + 1)
  }

  var allowance = saved
  for season in saved.open_season()..seasons.size() + 1 {
    invariant allowance.open_season() == season and allowance.continues(saved)

    allowance.close(carry_over(seasons, worker, season))
  }

  allowance
}

// A worker has no row until their first shift.
pub fn State.allowance(self, worker: Str) -> Allowance {
  caught_up(@allowances.get(worker) else Allowance.empty(), @seasons, worker)
}

// The same as `allowance(worker).row(season)`, but it stops once the worker has nothing to carry
// on. A close adds up everyone who ever worked here, and most of them left many seasons ago.
pub fn State.row(self, worker: Str, season: Season) -> Row {
  var allowance = @allowances.get(worker) else return Row {}
  for missed in allowance.open_season()..min(season + 1, @open_season()) {
    if missed < season and allowance.remaining() == Amounts {} { return Row {} }
    allowance.close(carry_over(@seasons, worker, missed))
  }

  allowance.row(season)
}

// Every rule is checked on every change, and a change that breaks one saves nothing. Those with a
// `proved require` are also proved for every route. That only works in `rules` itself, since in a
// helper the prover would ask it of any two states. So the rules are listed here, and rules/ has
// what each one tests.
pub State is saved_state.Stored {
  keeps_members = true

  fn rules(before: State, after: State, edit tx: Tx) {
    // A new table won't compile until it's listed here.
    State { policies: _, allowances: _, shifts: _, purchases: _, transactions: _, seasons: _ } =
      after

    // Roles, which are only checked.
    guard_roles(before, after, edit tx)

    // Totals, which are proved.
    kept_earned = tx.keeps_rule(
      "a worker has earned just what their shifts add up to",
      earned_adds_up(before, after),
    )
    proved require kept_earned

    kept_used = tx.keeps_rule(
      "a worker has used just what their receipts add up to",
      used_adds_up(before, after),
    )
    proved require kept_used

    // Seasons, as far as they're proved.
    kept_closes = tx.keeps_rule(
      "only the open season is closed, and that's for good",
      closes_are_final(before, after),
    )
    proved require kept_closes

    // This proves `closes_apply`, and `closed_seasons_gain_nothing` for receipts, which are checked
    // at the end. It can't be beside them: each rule's facts are carried into the proofs of those
    // after it, and with the receipts' rules before it, no proof is found for the exchange route.
    // It never runs, so the `if` does what `keeps_rule` would, and leaves out the tests that break
    // a rule on purpose. package.stet lets no route skip it.
    if not tx.skips_proof {
      proved require respects_closes(before, after)
    }

    // Receipts and their history, which are proved.
    kept_record = tx.keeps_rule("each change to a receipt is recorded", is_recorded(before, after))
    proved require kept_record

    kept_history = tx.keeps_rule("history is never rewritten", history_is_fixed(before, after))
    proved require kept_history

    kept_price = tx.keeps_rule(
      "a worker never pays more than an ordinary customer",
      is_no_dearer(before, after),
    )
    proved require kept_price

    kept_items =
      tx.keeps_rule("a receipt keeps its worker and its items", loses_nothing(before, after))
    proved require kept_items

    kept_returns = tx.keeps_rule(
      "a return costs nothing, and can't use later shifts",
      returns_are_limited(before, after),
    )
    proved require kept_returns

    kept_limits =
      tx.keeps_rule("a line keeps the limit that it was bought with", limits_stay(before, after))
    proved require kept_limits

    kept_leavers = tx.keeps_rule(
      "a worker who has left draws no more allowance",
      leavers_draw_nothing(before, after, tx),
    )
    proved require kept_leavers

    kept_brands =
      tx.keeps_rule("an excluded brand gets no staff discount", keeps_exclusions(before, after))
    proved require kept_brands

    // Seasons, as they're checked. These come last, since they'd slow the proof of any later rule.
    tx.guard_rule(
      "each season has just its own shifts and use",
      closed_seasons_add_up(before, after),
    )
    tx.guard_rule(
      "a new shift or new use counts in the open season",
      closed_seasons_gain_nothing(before, after),
    )
    tx.guard_rule("what has expired is never spent", closes_apply(before, after))
  }
}
