// These tests break each rule in `State.rules` on purpose. The routes never do, so nothing else
// would notice if a rule were weakened or removed.
import server/members
import ./history
import ./policy { Terms }
import ./receipt
import ./samples { excluded, item, numbered, workwear }

// Returns the name of the rule that stops someone in `role` from making this edit, if any does.
fn refusal(role: Role, make_edit: fn(edit State), before: State = State {}) -> Text? {
  var after = copy before, tx = saved_state.fake_tx("someone", Moment.epoch(), role.rank)
  make_edit(edit after)
  saved_state.run_rules(before, after, edit tx)
  tx.broken_rule.map(broken => "{broken.text()}")
}

const some_amounts = [Amounts { general: 5 }, Amounts { workwear: 5 }]

fn earning(earned: Amounts) -> Allowance { Allowance.empty().with_shift(earned) }

fn add_shift(edit state: State, earned: Amounts) {
  start = Moment.epoch()
  state.shifts.put("s", Shift { worker: "ann", start, end: start + 8h, earned })
  state.allowances.put("ann", earning(earned))
}

test "only a manager sets the policy" {
  terms = Terms { percent: 100, per_shift: 1 }
  policy = Policy { general: terms, workwear: terms, excluded_brands: [] }
  expect refusal(:manager, state => state.policies.put("p", policy)) is none
  expect refusal(:register, state => state.policies.put("p", policy))
    == "only a manager sets the policy"
}

test "allowance comes only from shifts that a manager records" {
  earned = each(some_amounts)
  expect refusal(:manager, state => add_shift(edit state, earned)) is none
  expect refusal(:register, state => add_shift(edit state, earned))
    == "only a manager records shifts"
  expect refusal(:manager, state => state.allowances.put("ann", earning(earned)))
    == "a worker has earned just what their shifts add up to"
}

fn closed(carry_over: Amounts = Amounts {}) -> ClosedSeason {
  ClosedSeason { closed_at: Moment.epoch(), carry_over, leavers: Set() }
}

test "only a manager closes a season, and only the open one" {
  var before = State {}
  before.seasons.put(1, closed())
  expect refusal(:manager, state => state.seasons.put(2, closed()), before) is none
  expect refusal(:register, state => state.seasons.put(2, closed()), before)
    == "only a manager closes a season"

  broken = "only the open season is closed, and that's for good"
  other_terms = closed(Amounts { general: 5 })
  expect refusal(:owner, state => state.seasons.put(each(0, 1, 3), other_terms), before) == broken
  expect refusal(:owner, state => state.seasons.remove(1), before) == broken
}

// Returns the allowance that's left, without saving it.
fn add_purchase(edit state: State, earned: Amounts, worker: Str = "ann") -> Allowance {
  var allowance = earning(earned)
  sold = receipt.sell(numbered([item(100), workwear(100)]), edit allowance)
  state.purchases.put("p", Purchase { worker, at: Moment.epoch(), receipt: sold })
  state.transactions.put(
    ("p", "t"),
    history.transaction(:sale, Moment.epoch(), "till", Receipt.empty(), sold, Amounts {}),
  )
  allowance
}

test "a worker can't change a receipt" {
  expect refusal(:register, state => { _ = add_purchase(edit state, Amounts {}) }) is none
  expect refusal(:worker, state => { _ = add_purchase(edit state, Amounts {}) })
    == "a worker can't change a receipt"
}

test "a discount has to be taken from the allowance" {
  (earned, is_taken) = (each(some_amounts), each(true, false))
  broken = refusal(:manager, state => {
    add_shift(edit state, earned)
    left = add_purchase(edit state, earned)
    if is_taken { state.allowances.put("ann", left) }
  })

  expect broken
    == if is_taken { none } else { some("a worker has used just what their receipts add up to") }
}

// Ann has a receipt for two items, which she bought with no allowance, and has since worked a
// shift.
fn after_a_shift() -> State {
  var state = State {}
  _ = add_purchase(edit state, Amounts {})
  add_shift(edit state, Amounts { general: 500, workwear: 500 })
  state
}

// Changes her receipt as a route would, with its allowance and its history.
fn revise(edit state: State, change: fn(edit Purchase, edit Allowance) fails receipt.NotKept) {
  before = state.purchases.get("p") else panic("she has a receipt")
  var purchase = copy before, allowance = state.allowance("ann")
  change(edit purchase, edit allowance) catch _ { panic("she has that line") }
  made = history.transaction(
    :exchange,
    Moment.epoch(),
    "till",
    before.receipt,
    purchase.receipt,
    Amounts {},
  )
  state.purchases.put("p", purchase)
  state.allowances.put("ann", allowance)
  state.transactions.put(("p", "u"), made)
}

fn refusal_of(change: fn(edit Purchase, edit Allowance) fails receipt.NotKept) -> Text? {
  refusal(:register, state => revise(edit state, change), after_a_shift())
}

test "a receipt keeps its worker and its items" {
  broken = "a receipt keeps its worker and its items"
  expect refusal_of((purchase, left) => purchase.receipt.take_back([1], edit left, false)) is none
  expect refusal_of((purchase, _) => purchase.worker = "bo") == broken

  second = each(none, some(workwear(99)), some(item(100)))
  items = numbered(if second is some(other) { [item(100), other] } else { [item(100)] })
  expect refusal_of((purchase, left) => purchase.receipt = receipt.sell(items, edit left)) == broken
}

test "only an exchange can use shifts that were worked after the sale" {
  expect refusal_of(
    (purchase, left) => purchase.receipt.exchange([1], numbered([item(100)], 3), edit left)
  ) is none
  expect refusal_of((purchase, left) => purchase.receipt.exchange([1], [], edit left))
    == "a return costs nothing, and can't use later shifts"
}

test "a worker who has left draws no more allowance" {
  (earned, has_left) = (each(some_amounts), each(true, false))
  var tx = saved_state.fake_tx("someone", Moment.epoch(), Role.register.rank)
  worker = members.add_account(edit tx, "ann", members.no_password(), database).id
  if has_left {
    members.disable(edit tx, worker, members.allowed_by_app(), database)
  }

  var before = State {}
  before.allowances.put(worker, earning(earned))
  var after = copy before
  after.allowances.put(worker, add_purchase(edit after, earned, worker))
  saved_state.run_rules(before, after, edit tx)
  expect tx.broken_rule.map(broken => "{broken.text()}")
    == if has_left { some("a worker who has left draws no more allowance") } else { none }
}

test "an excluded brand gets no staff discount" {
  (brand, terms) = (each("ACME", "Lux"), Terms { percent: 30, per_shift: 0 })
  policy = Policy { general: terms, workwear: terms, excluded_brands: [brand] }
  broken = if brand == "ACME" { some("an excluded brand gets no staff discount") } else { none }
  var empty = State {}, with_receipt = after_a_shift()
  empty.policies.put("p", policy)
  with_receipt.policies.put("p", policy)

  expect refusal(:register, state => { _ = add_purchase(edit state, Amounts {}) }, empty) == broken
  for added in [item(100), excluded(100)] {
    found = refusal(
      :register,
      state => revise(edit state, (purchase, left) => {
        purchase.receipt.exchange([1], numbered([added], 3), edit left)
      }),
      with_receipt,
    )

    expect found == if added.staff_rate is none { none } else { broken }
  }
}

// Ann earned some allowance, and season 1 has closed with this carry-over.
fn after_a_close(earned: Amounts, carry_over: Amounts) -> State {
  var state = State {}
  add_shift(edit state, earned)
  state.seasons.put(1, closed(carry_over))
  state
}

test "a new shift counts in the open season" {
  (earned, season) = (each(some_amounts), each(1, 2, 3))
  broken = refusal(:manager, state => {
    start = Moment.epoch()
    state.shifts.put("t", Shift { worker: "ann", start, end: start + 8h, earned, season })
    state.allowances.put("ann", state.allowance("ann").with_shift(earned))
  }, after_a_close(earned, earned))

  expect broken == match season {
    1 => some("each season has just its own shifts and use")
    2 => none
    else => some("a new shift or new use counts in the open season")
  }
}

test "a sale can't be counted in a closed season" {
  (earned, is_backdated) = (each(some_amounts), each(true, false))
  broken = refusal(:register, state => {
    // The receipt is sold as if season 1 were still open.
    var allowance = add_purchase(edit state, earned)
    allowance.close(earned)
    if not is_backdated { allowance = state.allowance("ann").spend(earned) }
    state.allowances.put("ann", allowance)
  }, after_a_close(earned, earned))

  expect broken
    == if is_backdated {
      "a new shift or new use counts in the open season"
    } else {
      "each season has just its own shifts and use"
    }
}

test "an allowance can't be saved without a close, or with another carry-over" {
  (earned, carry_over) = (each(some_amounts), Amounts { general: 1, workwear: 1 })
  terms = each(none, some(carry_over), some(earned))
  broken = refusal(:manager, state => {
    var allowance = earning(earned)
    if terms is some(most) { allowance.close(most) }
    start = Moment.epoch()
    state.shifts.put("t", Shift { worker: "ann", start, end: start + 8h, earned, season: 2 })
    state.allowances.put("ann", allowance.with_shift(earned))
  }, after_a_close(earned, carry_over))

  expect broken == match terms {
    none => some("each season has just its own shifts and use")
    some(most) => if most == carry_over { none } else { some("what has expired is never spent") }
  }
}

test "a receipt's history is complete, and is never rewritten" {
  var before = State {}
  _ = add_purchase(edit before, Amounts {})
  expect refusal(:owner, state => state.purchases.remove("p"), before)
    == "each change to a receipt is recorded"
  expect refusal(:owner, state => state.transactions.remove(("p", "t")), before)
    == "history is never rewritten"
}

// What Ann earns and then spends in one season, and how it closes.
data Spell { earned: (u8, u8)?, spent: u8, carry_over: (u8, u8), has_left: Bool }
type Spells = List<Spell> where it.size <= 8

test "a season's row is the same as in the worker's own statement" (spells: Spells) {
  var state = State {}
  for spell in spells {
    if spell.earned is some((general, workwear)) {
      allowance = state.allowance("ann").with_shift(Amounts { general, workwear })
      spent = allowance.remaining().at_most(Amounts { general: spell.spent, workwear: spell.spent })
      state.allowances.put("ann", allowance.spend(spent))
    }

    state.seasons.put(state.open_season(), ClosedSeason {
      ..closed(Amounts { general: spell.carry_over.0, workwear: spell.carry_over.1 }),
      leavers: if spell.has_left { Set.of(["ann"]) } else { Set() },
    })
  }

  for season in 1..=state.open_season() {
    expect state.row("ann", season) == state.allowance("ann").row(season)
  }
}
