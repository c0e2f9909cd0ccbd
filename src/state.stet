// The stored data, and the rules that every change to it follows.
import error
import server/saved_state { Tx }
import server/store
import ./access { Role }
import ./allowance { Allowance, Amounts, Row, Season }
import ./basket
import ./history { Transaction }
import ./policy { Policy, Rates }
import ./receipt { Receipt }

// `earned` is what the policy gave for a shift when this one was recorded, and `season` is the one
// that was open then.
pub data Shift { worker: Text, start: Moment, end: Moment, earned: Amounts, season: Season = 1 }

pub data ShiftIndexes { start: store.Index<(Text, Moment)> }

pub ShiftIndexes is store.Indexes<Text, Shift> {
  fn add_keys(edit self, _id: Text, shift: Shift) { @start.add((shift.worker, shift.start)) }
}

pub data Purchase { worker: Text, at: Moment, receipt: Receipt }

pub data PurchaseIndexes { worker: store.Index<Text> }

pub PurchaseIndexes is store.Indexes<Text, Purchase> {
  fn add_keys(edit self, _id: Text, purchase: Purchase) { @worker.add(purchase.worker) }
}

// `leavers` are the ids of the workers who were disabled at the close.
pub data ClosedSeason { closed_at: Moment, carry_over: Amounts, leavers: Set<Text> }

pub type State {
  pub policies: store.Table<Text, Policy> = store.Table(),       // in the order that they were set
  pub allowances: store.Table<Text, Allowance> = store.Table(),  // by the worker's id
  pub shifts: store.Table<Text, Shift, store.InMemory, ShiftIndexes> = store.Table(),
  pub purchases: store.Table<Text, Purchase, store.InMemory, PurchaseIndexes> = store.Table(),

  // By the purchase's id, and then in the order that they happened.
  pub transactions: store.Table<(Text, Text), Transaction> = store.Table(),

  // By number. The open season has no row.
  pub seasons: store.Table<Int, ClosedSeason> = store.Table(),
}

pub State is store.Tables

pub const database = saved_state.Database<State>.new()

fn State.latest_policy(self) -> Policy? { @policies.all().reversed().limit(1).values().first() }

// There's no default, since a shift would then earn an amount that nobody chose.
pub fn State.policy(self) -> Policy {
  claim if succeeds { result == @latest_policy() }

  @latest_policy()
    else fail error.conflict("A manager has to set the policy first.", code: "no_policy")
}

pub fn State.open_season(self) -> Season { @seasons.size() + 1 }

type Seasons = store.Table<Int, ClosedSeason>

spec fn is_carry_over(amounts: Amounts, seasons: Seasons, worker: Str, season: Int) -> Bool {
  seasons.row(season) is some(closed)
    and amounts == if closed.leavers.has(worker) { Amounts {} } else { closed.carry_over }
}

// The most that this worker could carry on from a season that has closed.
fn carry_over(seasons: Seasons, worker: Str, season: Season) -> Amounts {
  claim is_carry_over(result, seasons, worker, season)

  seasons.read(season, closed => if closed.leavers.has(worker) {
    Amounts {}
  } else {
    closed.carry_over
  }) else panic("seasons are closed in order")
}

// A close rewrites nobody's allowance, so this applies the ones that have come since it was saved.
fn caught_up(saved: Allowance, seasons: Seasons, worker: Str) -> Allowance {
  require saved.closes.size <= seasons.size()
  claim result.closes.size == seasons.size() and result.continues(saved)
  claim every at in saved.closes.size..result.closes.size {
    is_carry_over(result.closes[at].carry_over, seasons, worker, at + 1)
  }

  var allowance = saved
  for season in saved.open_season()..seasons.size() + 1 {
    invariant allowance.open_season() == season and allowance.continues(saved)

    allowance.close(carry_over(seasons, worker, season))
  }

  allowance
}

// A worker has no row until their first shift.
pub fn State.allowance(self, worker: Str) -> Allowance {
  caught_up(@allowances.get(worker) else Allowance.empty(), @seasons, worker)
}

// The same as `allowance(worker).row(season)`, but it stops once the worker has nothing to carry
// on. A close adds up everyone who ever worked here, and most of them left many seasons ago.
pub fn State.row(self, worker: Str, season: Season) -> Row {
  var allowance = @allowances.get(worker) else return Row {}
  for missed in allowance.open_season()..min(season + 1, @open_season()) {
    if missed < season and allowance.remaining() == Amounts {} { return Row {} }
    allowance.close(carry_over(@seasons, worker, missed))
  }

  allowance.row(season)
}

inline fn earned_matches(before: State, after: State, part: pure fn(Amounts) -> Int) -> Bool {
  after.shifts.totals_match(
    before.shifts,
    key: shift => shift.worker,
    amount: shift => part(shift.earned),
    totals: after.allowances,
    totals_before: before.allowances,
    total: allowance => part(allowance.earned),
  )
}

inline fn used_matches(before: State, after: State, part: pure fn(Amounts) -> Int) -> Bool {
  after.purchases.totals_match(
    before.purchases,
    key: purchase => purchase.worker,
    amount: purchase => part(purchase.receipt.used),
    totals: after.allowances,
    totals_before: before.allowances,
    total: allowance => part(allowance.used),
  )
}

// The same two, for just the seasons up to this one.
inline fn season_matches(
  before: State,
  after: State,
  season: Season,
  part: pure fn(Amounts) -> Int,
) -> Bool {
  after.shifts.totals_match(
    before.shifts,
    key: shift => shift.worker,
    amount: shift => if shift.season <= season { part(shift.earned) } else { 0 },
    totals: after.allowances,
    totals_before: before.allowances,
    total: allowance => part(allowance.through(season).earned),
  )
    and after.purchases.totals_match(
      before.purchases,
      key: purchase => purchase.worker,
      amount: purchase => part(purchase.receipt.used_through(season)),
      totals: after.allowances,
      totals_before: before.allowances,
      total: allowance => part(allowance.through(season).used),
    )
}

// An allowance has to know of every close, or it could spend what expired at the ones it missed.
fn State.has_every_close(self, worker: Str, earlier: Allowance?, later: Allowance) -> Bool {
  later.open_season() == @open_season() and every at, close in later.closes {
    close.carry_over
      == (earlier?.closes.get(at)?.carry_over else carry_over(@seasons, worker, at + 1))
  }
}

// Any allowance that's saved has every close, and no receipt draws more on a closed season. It's
// opaque so that the proofs of the other rules don't go through the seasons too.
spec fn respects_closes(before: State, after: State) -> Bool {
  opaque
  (every worker: Text {
    (was, now) = (before.allowances.row(worker), after.allowances.row(worker))
    now == was or (now is some(later) and knows_closes(later, was, before.seasons, worker))
  })
    and every id: Text {
      every season in 1..before.open_season() {
        had = before.purchases.row(id)?.receipt.used_through(season) else Amounts {}
        had.covers(after.purchases.row(id)?.receipt.used_through(season) else Amounts {})
      }
    }
}

spec fn knows_closes(later: Allowance, earlier: Allowance?, seasons: Seasons, worker: Str) -> Bool {
  later.closes.size == seasons.size() and every at, close in later.closes {
    match earlier?.closes.get(at) {
      some(known) => close.carry_over == known.carry_over
      none => is_carry_over(close.carry_over, seasons, worker, at + 1)
    }
  }
}

// Each item is still on the receipt, on the same terms, and the list of returns only grows.
fn keeps_items(earlier: Receipt, later: Receipt) -> Bool {
  kept = later.kept_items()
  earlier.kept.all(line => kept.has(line.item) or later.returned.has(line.item))
    and later.returned.first_items(earlier.returned.size) == earlier.returned
}

// Lines that were there before keep the rates that they were sold with, so only new ones count. A
// line with no rate can't have a staff discount, then or after any return or exchange.
inline fn keeps_exclusions(before: State, after: State) -> Bool {
  if after.purchases.all_changes(before.purchases, (_, _, _) => false) { return true }
  rates = before.latest_policy()?.rates() else return true
  after.purchases.all_changes(before.purchases, (_, was, now) => {
    (purchase, lines_before) = (now else return true, was?.receipt.line_count() else 0)
    new_lines_respect(purchase.receipt, lines_before, rates)
  })
}

fn new_lines_respect(receipt: Receipt, lines_before: Int, rates: Rates) -> Bool {
  claim if receipt.kept.size + receipt.returned.size <= lines_before { result }
  claim result
    == every line in receipt.kept { line.item.line <= lines_before or line.item.respects(rates) }

  for line in receipt.kept {
    if line.item.line > lines_before and not line.item.respects(rates) { return false }
  }

  true
}

pub State is saved_state.Stored {
  keeps_members = true

  fn rules(before: State, after: State, edit tx: Tx) {
    // A new table won't compile until it's listed here.
    State { policies, allowances, shifts, purchases, transactions, seasons } = after
    is_manager = tx.role >= Role.manager.rank

    policy_by_manager = policies.all_changes(before.policies, (_, _, _) => is_manager)
    tx.guard_rule("only a manager sets the policy", policy_by_manager)

    shifts_by_manager = shifts.all_changes(before.shifts, (_, _, _) => is_manager)
    tx.guard_rule("only a manager records shifts", shifts_by_manager)

    closed_by_manager = seasons.all_changes(before.seasons, (_, _, _) => is_manager)
    tx.guard_rule("only a manager closes a season", closed_by_manager)

    closes_are_final = seasons.all_changes(before.seasons, (number, was, _) => {
      was is none and number == before.open_season()
    })

    kept_closes_are_final =
      tx.keeps_rule("only the open season is closed, and that's for good", closes_are_final)
    proved require kept_closes_are_final

    earned_adds_up = earned_matches(before, after, amounts => amounts.general)
      and earned_matches(before, after, amounts => amounts.workwear)
    kept_earned_adds_up =
      tx.keeps_rule("a worker has earned just what their shifts add up to", earned_adds_up)
    proved require kept_earned_adds_up

    is_register = tx.role >= Role.register.rank
    sold_by_register = purchases.all_changes(before.purchases, (_, _, _) => is_register)
    tx.guard_rule("a worker can't change a receipt", sold_by_register)

    used_adds_up = used_matches(before, after, amounts => amounts.general)
      and used_matches(before, after, amounts => amounts.workwear)
    kept_used_adds_up =
      tx.keeps_rule("a worker has used just what their receipts add up to", used_adds_up)
    proved require kept_used_adds_up

    if not tx.skips_proof {
      proved require respects_closes(before, after)
    }

    is_recorded = purchases.all_changes(before.purchases, (id, _, _) => {
      transactions.count_under(id) > before.transactions.count_under(id)
    })

    kept_is_recorded = tx.keeps_rule("each change to a receipt is recorded", is_recorded)
    proved require kept_is_recorded

    history_is_fixed = transactions.all_old_rows(before.transactions, _ => false)
    kept_history_is_fixed = tx.keeps_rule("history is never rewritten", history_is_fixed)
    proved require kept_history_is_fixed

    is_no_dearer = purchases.all_changes(before.purchases, (_, _, now) => {
      purchase = now else return true
      purchase.receipt.paid() <= basket.ordinary_price(purchase.receipt.kept_items())
    })

    kept_is_no_dearer =
      tx.keeps_rule("a worker never pays more than an ordinary customer", is_no_dearer)
    proved require kept_is_no_dearer

    loses_nothing = purchases.all_changes(before.purchases, (_, was, now) => {
      earlier = was else return true
      now is some(later)
        and later.worker == earlier.worker
        and keeps_items(earlier.receipt, later.receipt)
    })

    kept_loses_nothing = tx.keeps_rule("a receipt keeps its worker and its items", loses_nothing)
    proved require kept_loses_nothing

    returns_are_limited = purchases.all_changes(before.purchases, (_, was, now) => {
      (earlier, later) = (was?.receipt else return true, now?.receipt else return true)
      later.line_count() > earlier.line_count()
        or (later.paid() <= earlier.paid()
          and later.latest_limit_amounts == earlier.latest_limit_amounts)
    })

    kept_returns_are_limited =
      tx.keeps_rule("a return costs nothing, and can't use later shifts", returns_are_limited)
    proved require kept_returns_are_limited

    limits_stay = purchases.all_changes(before.purchases, (_, was, now) => {
      (earlier, later) = (was?.receipt else return true, now?.receipt else return true)
      if later.line_count() == earlier.line_count() {
        return later.earlier_limits == earlier.earlier_limits
      }

      later.earlier_limits == earlier.earlier_limits + [earlier.latest_limit()]
    })

    kept_limits_stay = tx.keeps_rule("a line keeps the limit that it was bought with", limits_stay)
    proved require kept_limits_stay

    leavers_draw_nothing = purchases.all_changes(before.purchases, (_, was, now) => {
      purchase = now else return true
      tx.members.get(purchase.worker)?.disabled != true
        or (was?.receipt.used else Amounts {}).covers(purchase.receipt.used)
    })

    kept_leavers_draw_nothing =
      tx.keeps_rule("a worker who has left draws no more allowance", leavers_draw_nothing)
    proved require kept_leavers_draw_nothing

    brands_are_excluded = keeps_exclusions(before, after)
    kept_brands_are_excluded =
      tx.keeps_rule("an excluded brand gets no staff discount", brands_are_excluded)
    proved require kept_brands_are_excluded

    // These come last, since they would slow the proof of any rule that followed them.
    open_season = before.open_season()
    seasons_add_up = every season in 1..open_season {
      season_matches(before, after, season, amounts => amounts.general)
        and season_matches(before, after, season, amounts => amounts.workwear)
    }

    tx.guard_rule("each season has just its own shifts and use", seasons_add_up)

    closed_gain_nothing = shifts.all_new_values(
      before.shifts,
      shift => shift.season,
      season => season == open_season,
    )
      and purchases.all_changes(before.purchases, (_, was, now) => {
        later = now?.receipt else return true
        every season in 1..open_season {
          (was?.receipt.used_through(season) else Amounts {}).covers(later.used_through(season))
        }
      })

    tx.guard_rule("a new shift or new use counts in the open season", closed_gain_nothing)

    closes_apply = allowances.all_changes(before.allowances, (worker, was, now) => {
      now is some(later) and before.has_every_close(worker, was, later)
    })

    tx.guard_rule("what has expired is never spent", closes_apply)
  }
}
