// Terms and lemmas for the claims in repricing.stet.
part of repricing

spec fn cost(lines: [Line]) -> Int { lines.sum(line => line.paid()) }

spec fn drawn(lines: [Line], pot: Pot) -> Int { lines.sum(line => line.drawn(pot)) }

spec fn inside(pool: Pool, lines: [Line]) -> [Line] { lines.filter(line => pool.has(line.item)) }

spec fn outside(pool: Pool, lines: [Line]) -> [Line] {
  lines.filter(line => not pool.has(line.item))
}

// The lines use no more allowance than `had` did, in total or under any of the limits.
spec fn draw_no_more(lines: [Line], had: [Line], budget: Budget) -> Bool {
  drawn(lines, :general) <= drawn(had, :general)
    and drawn(lines, :workwear) <= drawn(had, :workwear)
    and every limit in budget.limits {
      limit.drawn(lines, :general) <= limit.drawn(had, :general)
        and limit.drawn(lines, :workwear) <= limit.drawn(had, :workwear)
    }
}

// The lines are cheaper than `other`, or else cost the same and use no more allowance.
spec fn are_no_worse(lines: [Line], other: [Line]) -> Bool {
  cost(lines) < cost(other)
    or (cost(lines) == cost(other)
      and drawn(lines, :general) <= drawn(other, :general)
      and drawn(lines, :workwear) <= drawn(other, :workwear))
}

spec fn waive_nothing_new(lines: [Line], before: [Line]) -> Bool {
  every line in lines { line.waived == 0 or before.has(line) }
}

// The pool is an offer that has lost an item or had a waiver, or else a returned line that had one.
spec fn is_unsettled(pool: Pool, had: [Line], numbers: [Int]) -> Bool {
  match pool {
    :in_offer(offer) => any line in had {
      line.item.offer == offer and (line.waived > 0 or numbers.has(line.item.line))
    }
    :loose(_, _) => (any line in had { pool.has(line.item) and line.waived > 0 })
      and every line in had { not pool.has(line.item) or numbers.has(line.item.line) }
  }
}

proof fn splits_lines(pool: Pool, lines: [Line]) {
  claim is_permutation(inside(pool, lines) + outside(pool, lines), lines)
  claim cost(lines) == cost(inside(pool, lines)) + cost(outside(pool, lines))
  claim every pot: Pot {
    drawn(lines, pot) == drawn(inside(pool, lines), pot) + drawn(outside(pool, lines), pot)
  }

  claim items_of(inside(pool, lines)) == items_of(lines).filter(item => pool.has(item))
  claim items_of(outside(pool, lines)) == items_of(lines).filter(item => not pool.has(item))

  permutation_partition(lines, line => pool.has(line.item), line => not pool.has(line.item))
}

proof fn splits_items(pool: Pool, items: [Item]) {
  spec own = items.filter(item => pool.has(item))
  spec others = items.filter(item => not pool.has(item))
  claim is_permutation(own + others, items)
  claim basket.customer_price(items) == basket.customer_price(own) + basket.customer_price(others)
  claim if basket.in_line_order(items) { basket.in_line_order(others) }

  permutation_partition(items, item => pool.has(item), item => not pool.has(item))
  basket.priced_apart(items, item => pool.has(item), item => not pool.has(item))
}

proof fn splits_change(pool: Pool, had: [Line], numbers: [Int], added: [Item]) {
  claim is_permutation(
    after(inside(pool, had), numbers, added.filter(item => pool.has(item)))
      + after(outside(pool, had), numbers, added.filter(item => not pool.has(item))),
    after(had, numbers, added),
  )

  all = after(had, numbers, added)
  splits_lines(pool, had)
  basket.filters_commute(items_of(had), item => pool.has(item), item => not numbers.has(item.line))
  basket.filters_commute(
    items_of(had),
    item => not pool.has(item),
    item => not numbers.has(item.line),
  )
  prove after(inside(pool, had), numbers, added.filter(item => pool.has(item)))
    == all.filter(item => pool.has(item))
  prove after(outside(pool, had), numbers, added.filter(item => not pool.has(item)))
    == all.filter(item => not pool.has(item))
  permutation_partition(all, item => pool.has(item), item => not pool.has(item))
}

proof fn splits_refunds(pool: Pool, had: [Line], numbers: [Int]) {
  claim full_refunds(had, numbers)
    == full_refunds(inside(pool, had), numbers) + full_refunds(outside(pool, had), numbers)

  (own, others) = (inside(pool, had), outside(pool, had))
  prove every line in own {
    is_refunded_in_full(line, own, numbers) == is_refunded_in_full(line, had, numbers)
  }

  prove every line in others {
    is_refunded_in_full(line, others, numbers) == is_refunded_in_full(line, had, numbers)
  }

  sum_same(own, line => full_refund(line, own, numbers), line => full_refund(line, had, numbers))
  sum_same(
    others,
    line => full_refund(line, others, numbers),
    line => full_refund(line, had, numbers),
  )
  filter_sum(had, line => pool.has(line.item), line => full_refund(line, had, numbers))
}

proof fn splits_draws(pool: Pool, had: [Line], first: [Line], second: [Line], budget: Budget) {
  require draw_no_more(first, inside(pool, had), budget)
  require draw_no_more(second, outside(pool, had), budget)
  claim draw_no_more(first + second, had, budget)

  splits_lines(pool, had)
  prove every limit in budget.limits {
    limit.drawn(first + second, :general) <= limit.drawn(had, :general)
      and limit.drawn(first + second, :workwear) <= limit.drawn(had, :workwear)
  } by {
    filter_sum(
      had,
      line => pool.has(line.item),
      line => if limit.applies_to(line.item) { line.drawn(:general) } else { 0 },
    )
    filter_sum(
      had,
      line => pool.has(line.item),
      line => if limit.applies_to(line.item) { line.drawn(:workwear) } else { 0 },
    )
  }
}

// A pool's lines are refunded in full only if they all come back.
proof fn refunds_all_or_none(pool: Pool, had: [Line], numbers: [Int], added: [Item]) {
  require is_unsettled(pool, had, numbers)

  spec own = inside(pool, had)
  claim full_refunds(own, numbers) == 0 or after(own, numbers, added) == added

  if own.all(line => numbers.has(line.item.line)) {
    filter_none(items_of(own), item => not numbers.has(item.line))
  } else {
    prove every line in own { not is_refunded_in_full(line, own, numbers) }
  }
}

proof fn items_add_up(
  pool: Pool,
  had: [Line],
  numbers: [Int],
  added: [Item],
  first: [Line],
  second: [Line],
) {
  spec own = after(inside(pool, had), numbers, added.filter(item => pool.has(item)))
  spec others = after(outside(pool, had), numbers, added.filter(item => not pool.has(item)))

  require is_permutation(items_of(first), own), is_permutation(items_of(second), others)

  claim is_permutation(items_of(first + second), after(had, numbers, added))

  splits_change(pool, had, numbers, added)
  prove items_of(first + second) == items_of(first) + items_of(second)
  prove is_permutation(items_of(first) + items_of(second), own + others)
}

proof fn costs_add_up(
  pool: Pool,
  had: [Line],
  numbers: [Int],
  added: [Item],
  first: Int,
  second: Int,
) {
  spec own = inside(pool, had)
  spec others = outside(pool, had)
  spec joining = added.filter(item => pool.has(item))
  spec rest = added.filter(item => not pool.has(item))

  require is_unsettled(pool, had, numbers)
  require first <= cost(own) + basket.customer_price(joining)
  require first <= basket.customer_price(after(own, numbers, joining))
  require second <= cost(others) - full_refunds(others, numbers) + basket.customer_price(rest)

  claim first + second <= cost(had) - full_refunds(had, numbers) + basket.customer_price(added)

  splits_lines(pool, had)
  splits_items(pool, added)
  splits_refunds(pool, had, numbers)
  refunds_all_or_none(pool, had, numbers, joining)
}

proof fn waivers_add_up(
  pool: Pool,
  had: [Line],
  numbers: [Int],
  added: [Item],
  first: [Line],
  second: [Line],
) {
  spec own = after(inside(pool, had), numbers, added.filter(item => pool.has(item)))

  require is_unsettled(pool, had, numbers), is_permutation(items_of(first), own)
  require waives_only_for_losses(second, outside(pool, had), numbers)

  claim waives_only_for_losses(first + second, had, numbers)

  prove every item in own { pool.has(item) }
  prove every item in items_of(first) { pool.has(item) }
  prove every line in first { pool.has(line.item) }
  prove waives_only_for_losses(first, had, numbers)
  prove waives_only_for_losses(second, had, numbers)
}

proof fn within_what_is_held(budget: Budget, held: Budget, had: [Line], lines: [Line]) {
  require held.is_held_by(budget, had), held.allows(lines)
  claim draw_no_more(lines, had, budget)

  prove every at in 0..budget.limits.size {
    budget.limits[at].drawn(lines, :general) <= budget.limits[at].drawn(had, :general)
      and budget.limits[at].drawn(lines, :workwear) <= budget.limits[at].drawn(had, :workwear)
  } by {
    prove held.limits[at].allows(lines)
    prove held.limits[at].drawn(lines, :general) == budget.limits[at].drawn(lines, :general)
    prove held.limits[at].drawn(lines, :workwear) == budget.limits[at].drawn(lines, :workwear)
  }
}

// Waiving changes neither the items nor their staff discounts.
proof fn waiving_draws_nothing(lines: [Line], waived: [Line], had: [Line], budget: Budget) {
  require waived.size == lines.size, draw_no_more(lines, had, budget)
  require every at, line in lines {
    waived[at].item == line.item and waived[at].staff_discount == line.staff_discount
  }

  claim draw_no_more(waived, had, budget)

  prove every limit in budget.limits {
    limit.drawn(waived, :general) == limit.drawn(lines, :general)
      and limit.drawn(waived, :workwear) == limit.drawn(lines, :workwear)
  } by {
    same_draws(limit, lines, waived, :general)
    same_draws(limit, lines, waived, :workwear)
  }
}

proof fn same_draws(limit: Limit, lines: [Line], others: [Line], pot: Pot) {
  require others.size == lines.size
  require every at, line in lines {
    others[at].item == line.item and others[at].staff_discount == line.staff_discount
  }

  claim limit.drawn(others, pot) == limit.drawn(lines, pot)
}

proof fn adding_draws_nothing(kept: [Line], new: [Line], had: [Line], budget: Budget) {
  require draw_no_more(kept, had, budget), drawn(new, :general) <= 0, drawn(new, :workwear) <= 0
  claim draw_no_more(kept + new, had, budget)

  prove every limit in budget.limits {
    limit.drawn(kept + new, :general) == limit.drawn(kept, :general)
      and limit.drawn(kept + new, :workwear) == limit.drawn(kept, :workwear)
  } by {
    prove limit.drawn(new, :general) == 0 and limit.drawn(new, :workwear) == 0
  }
}

proof fn same_in_any_order(lines: [Line], reordered: [Line]) {
  require is_permutation(reordered, lines)
  claim cost(reordered) == cost(lines) and waive_nothing_new(reordered, lines)
  claim drawn(reordered, :general) == drawn(lines, :general)
  claim drawn(reordered, :workwear) == drawn(lines, :workwear)
}
