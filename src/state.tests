// These tests break each rule in `State.rules` on purpose. The routes never do, so nothing else
// would notice if a rule were weakened or removed.
import ./policy { Terms }

// Returns the name of the rule that stops someone in `role` from making this edit, if any does.
fn refusal(role: Role, make_edit: fn(edit State)) -> Text? {
  before = State {}
  var after = copy before, tx = saved_state.fake_tx("someone", Moment.epoch(), role.rank)
  make_edit(edit after)
  saved_state.run_rules(before, after, edit tx)
  tx.broken_rule.map(broken => "{broken.text()}")
}

const some_amounts = [Amounts { general: 5 }, Amounts { workwear: 5 }]

fn add_shift(edit state: State, earned: Amounts) {
  start = Moment.epoch()
  state.shifts.put("s", Shift { worker: "ann", start, end: start + 8h, earned })
  state.allowances.put("ann", Allowance { earned })
}

test "only a manager sets the policy" {
  terms = Terms { percent: 100, per_shift: 1 }
  policy = Policy { general: terms, workwear: terms, excluded_brands: [] }
  expect refusal(:manager, state => state.policies.put("p", policy)) is none
  expect refusal(:register, state => state.policies.put("p", policy))
    == "only a manager sets the policy"
}

test "allowance comes only from shifts that a manager records" {
  earned = each(some_amounts)
  expect refusal(:manager, state => add_shift(edit state, earned)) is none
  expect refusal(:register, state => add_shift(edit state, earned))
    == "only a manager records shifts"
  expect refusal(:manager, state => state.allowances.put("ann", Allowance { earned }))
    == "a worker has earned just what their shifts add up to"
}
