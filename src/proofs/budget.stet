// Lemmas for claims about budgets.
part of budget

pub proof fn spends_in_turn(
  budget: Budget,
  left: Budget,
  then: Budget,
  first: [Line],
  second: [Line],
) {
  require left.is_left_of(budget, first), then.is_left_of(left, second)
  claim then.is_left_of(budget, first + second)

  prove every at in 0..budget.limits.size {
    every pot: Pot {
      left.limits[at].drawn(second, pot) == budget.limits[at].drawn(second, pot)
    }
  }
}

// What remains of a budget allows just the lines that would have fitted in with the first.
pub proof fn allows_in_turn(budget: Budget, left: Budget, first: [Line], second: [Line]) {
  require left.is_left_of(budget, first)
  claim left.allows(second) == budget.allows(first + second)

  prove every at in 0..budget.limits.size {
    left.limits[at].allows(second) == budget.limits[at].allows(first + second)
  }
}

pub proof fn allows_any_order(budget: Budget, lines: [Line], reordered: [Line]) {
  require is_permutation(reordered, lines)
  claim budget.allows(lines) == budget.allows(reordered)
}

pub proof fn allows_either(budget: Budget, first: [Line], second: [Line]) {
  require budget.allows(first + second)
  claim budget.allows(first) and budget.allows(second) and budget.allows(second + first)
}
