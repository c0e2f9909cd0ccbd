// Lemmas for the claims in pricing.stet.
part of pricing

// No line takes more of an allowance than its item needs.
proof fn draws_at_most_its_need(lines: [Line], items: [Item], pot: Pot) {
  require is_permutation(items_of(lines), items)
  claim lines.sum(line => line.drawn(pot)) <= needs(items, pot)

  sum_le(lines, line => line.drawn(pot), line => need(line.item, pot))
  permutation_sum(items_of(lines), items, item => need(item, pot))
}

// The same goes for the lines that a limit applies to.
proof fn draws_at_most_its_need_under(limit: Limit, lines: [Line], items: [Item], pot: Pot) {
  require is_permutation(items_of(lines), items)
  claim limit.drawn(lines, pot) <= needs_under(limit, items, pot)

  sum_le(
    lines,
    line => if limit.applies_to(line.item) { line.drawn(pot) } else { 0 },
    line => if limit.applies_to(line.item) { need(line.item, pot) } else { 0 },
  )
  permutation_sum(items_of(lines), items, item => if limit.applies_to(item) {
    need(item, pot)
  } else {
    0
  })
}

pub proof fn enough_in_any_order(budget: Budget, items: [Item], reordered: [Item]) {
  require is_permutation(reordered, items)
  claim is_enough(budget, items) == is_enough(budget, reordered)
}

pub proof fn enough_for_first(budget: Budget, first: [Item], rest: [Item]) {
  claim if is_enough(budget, first + rest) { is_enough(budget, first) }
}

pub proof fn enough_for_one(budget: Budget, item: Item, rest: [Item]) {
  claim if is_enough(budget, [item] + rest) {
    need(item, :general) <= budget.available(item).general
      and need(item, :workwear) <= budget.available(item).workwear
  }

  enough_for_first(budget, [item], rest)
}

// A budget that was enough for all of the items is enough for the rest once the first are priced.
pub proof fn enough_for_rest(
  budget: Budget,
  left: Budget,
  lines: [Line],
  first: [Item],
  rest: [Item],
) {
  require is_permutation(items_of(lines), first), left.is_left_of(budget, lines)
  claim if is_enough(budget, first + rest) { is_enough(left, rest) }

  draws_at_most_its_need(lines, first, :general)
  draws_at_most_its_need(lines, first, :workwear)
  if is_enough(budget, first + rest) {
    prove every at in 0..left.limits.size {
      needs_under(left.limits[at], rest, :general) <= left.limits[at].amounts.general
        and needs_under(left.limits[at], rest, :workwear) <= left.limits[at].amounts.workwear
    } by {
      draws_at_most_its_need_under(budget.limits[at], lines, first, :general)
      draws_at_most_its_need_under(budget.limits[at], lines, first, :workwear)
    }
  }
}
