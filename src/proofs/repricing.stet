// Lemmas for the claims in repricing.stet and pools.stet.
part of repricing

spec fn inside(pool: Pool, lines: [Line]) -> [Line] { lines.filter(line => pool.has(line.item)) }

spec fn outside(pool: Pool, lines: [Line]) -> [Line] {
  lines.filter(line => not pool.has(line.item))
}

// The pool is an offer that has lost an item or had a waiver, or else a returned line that had one.
spec fn is_unsettled(pool: Pool, had: [Line], numbers: [Int]) -> Bool {
  match pool {
    :in_offer(offer) => any line in had {
      line.item.offer == offer and (line.waived > 0 or numbers.has(line.item.line))
    }
    :old_waiver(_) => (any line in had { pool.has(line.item) and line.waived > 0 })
      and every line in had { not pool.has(line.item) or numbers.has(line.item.line) }
  }
}

proof fn splits_lines(pool: Pool, lines: [Line]) {
  claim is_permutation(inside(pool, lines) + outside(pool, lines), lines)
  claim cost(lines) == cost(inside(pool, lines)) + cost(outside(pool, lines))
  claim every pot: Pot {
    drawn(lines, pot) == drawn(inside(pool, lines), pot) + drawn(outside(pool, lines), pot)
  }

  claim items_of(inside(pool, lines)) == items_of(lines).filter(item => pool.has(item))
  claim items_of(outside(pool, lines)) == items_of(lines).filter(item => not pool.has(item))

  permutation_partition(lines, line => pool.has(line.item), line => not pool.has(line.item))
}

proof fn splits_items(pool: Pool, items: [Item]) {
  spec own = items.filter(item => pool.has(item))
  spec others = items.filter(item => not pool.has(item))
  claim is_permutation(own + others, items)
  claim basket.customer_price(items) == basket.customer_price(own) + basket.customer_price(others)
  claim if basket.in_line_order(items) { basket.in_line_order(others) }

  permutation_partition(items, item => pool.has(item), item => not pool.has(item))
  basket.priced_apart(items, item => pool.has(item), item => not pool.has(item))
}

proof fn splits_change(pool: Pool, had: [Line], numbers: [Int], added: [Item]) {
  claim is_permutation(
    after(inside(pool, had), numbers, added.filter(item => pool.has(item)))
      + after(outside(pool, had), numbers, added.filter(item => not pool.has(item))),
    after(had, numbers, added),
  )

  splits_lines(pool, had)
}

proof fn splits_refunds(pool: Pool, had: [Line], numbers: [Int]) {
  claim full_refunds(had, numbers)
    == full_refunds(inside(pool, had), numbers) + full_refunds(outside(pool, had), numbers)

  (own, others) = (inside(pool, had), outside(pool, had))

  sum_same(own, line => full_refund(line, own, numbers), line => full_refund(line, had, numbers))
  sum_same(
    others,
    line => full_refund(line, others, numbers),
    line => full_refund(line, had, numbers),
  )
  filter_sum(had, line => pool.has(line.item), line => full_refund(line, had, numbers))
}

proof fn splits_draws(pool: Pool, had: [Line], first: [Line], second: [Line], budget: Budget) {
  require draw_no_more(first, inside(pool, had), budget)
  require draw_no_more(second, outside(pool, had), budget)
  claim draw_no_more(first + second, had, budget)

  splits_lines(pool, had)
  prove every limit in budget.limits {
    limit.drawn(first + second, :general) <= limit.drawn(had, :general)
      and limit.drawn(first + second, :workwear) <= limit.drawn(had, :workwear)
  } by {
    filter_sum(
      had,
      line => pool.has(line.item),
      line => if limit.applies_to(line.item) { line.drawn(:general) } else { 0 },
    )
    filter_sum(
      had,
      line => pool.has(line.item),
      line => if limit.applies_to(line.item) { line.drawn(:workwear) } else { 0 },
    )
  }
}

// A pool's lines are refunded in full only if they all come back.
proof fn refunds_all_or_none(pool: Pool, had: [Line], numbers: [Int], added: [Item]) {
  require is_unsettled(pool, had, numbers)

  spec own = inside(pool, had)
  claim full_refunds(own, numbers) == 0 or after(own, numbers, added) == added

  if own.any(line => not numbers.has(line.item.line)) {
    prove every line in own { not is_refunded_in_full(line, own, numbers) }
  }
}

proof fn items_add_up(
  pool: Pool,
  had: [Line],
  numbers: [Int],
  added: [Item],
  first: [Line],
  second: [Line],
) {
  spec own = after(inside(pool, had), numbers, added.filter(item => pool.has(item)))
  spec others = after(outside(pool, had), numbers, added.filter(item => not pool.has(item)))

  require is_permutation(items_of(first), own), is_permutation(items_of(second), others)

  claim is_permutation(items_of(first + second), after(had, numbers, added))

  splits_change(pool, had, numbers, added)
}

proof fn costs_add_up(
  pool: Pool,
  had: [Line],
  numbers: [Int],
  added: [Item],
  first: Int,
  second: Int,
) {
  spec own = inside(pool, had)
  spec others = outside(pool, had)
  spec joining = added.filter(item => pool.has(item))
  spec rest = added.filter(item => not pool.has(item))

  require is_unsettled(pool, had, numbers)
  require first <= cost(own) + basket.customer_price(joining)
  require first <= basket.customer_price(after(own, numbers, joining))
  require second <= cost(others) - full_refunds(others, numbers) + basket.customer_price(rest)

  claim first + second <= cost(had) - full_refunds(had, numbers) + basket.customer_price(added)

  splits_lines(pool, had)
  splits_items(pool, added)
  splits_refunds(pool, had, numbers)
  refunds_all_or_none(pool, had, numbers, joining)
}

proof fn waivers_add_up(
  pool: Pool,
  had: [Line],
  numbers: [Int],
  added: [Item],
  first: [Line],
  second: [Line],
) {
  spec own = after(inside(pool, had), numbers, added.filter(item => pool.has(item)))

  require is_unsettled(pool, had, numbers), is_permutation(items_of(first), own)
  require waives_only_for_losses(second, outside(pool, had), numbers)

  claim waives_only_for_losses(first + second, had, numbers)

  prove every item in items_of(first) { pool.has(item) }
}

proof fn within_what_is_held(budget: Budget, held: Budget, had: [Line], lines: [Line]) {
  require held.is_held_by(budget, had), held.allows(lines)
  claim draw_no_more(lines, had, budget)
}

// Waiving changes neither the items nor their staff discounts.
proof fn waiving_draws_nothing(lines: [Line], waived: [Line], had: [Line], budget: Budget) {
  require waived.size == lines.size, draw_no_more(lines, had, budget)
  require every at, line in lines {
    waived[at].item == line.item and waived[at].staff_discount == line.staff_discount
  }

  claim draw_no_more(waived, had, budget)
}

proof fn adding_draws_nothing(kept: [Line], new: [Line], had: [Line], budget: Budget) {
  require draw_no_more(kept, had, budget), drawn(new, :general) <= 0, drawn(new, :workwear) <= 0
  claim draw_no_more(kept + new, had, budget)

  prove every limit in budget.limits {
    limit.drawn(kept + new, :general) == limit.drawn(kept, :general)
      and limit.drawn(kept + new, :workwear) == limit.drawn(kept, :workwear)
  } by {
    prove limit.drawn(new, :general) == 0 and limit.drawn(new, :workwear) == 0
  }
}

proof fn same_in_any_order(lines: [Line], reordered: [Line]) {
  require is_permutation(reordered, lines)
  claim cost(reordered) == cost(lines) and waive_nothing_new(reordered, lines)
  claim drawn(reordered, :general) == drawn(lines, :general)
  claim drawn(reordered, :workwear) == drawn(lines, :workwear)
}

// A budget that's enough for all of the lines is enough for the others beside what the pool holds,
// and then for the pool beside what the others take.
proof fn best_prices_add_up(
  pool: Pool,
  lines: [Line],
  first: [Line],
  second: [Line],
  budget: Budget,
  for_others: Budget,
  left: Budget,
) {
  spec items = items_of(lines)
  spec own = items_of(inside(pool, lines))
  spec others = items_of(outside(pool, lines))

  require for_others.is_left_of(budget, inside(pool, lines)), left.is_left_of(budget, first)
  require items_of(first) == others
  require gets_best_prices(first, others, for_others), gets_best_prices(second, own, left)

  claim gets_best_prices(first + second, items, budget)

  if pricing.is_enough(budget, items) and basket.have_own_lines(items) {
    splits_lines(pool, lines)
    pricing.enough_in_any_order(budget, items, own + others)
    pricing.enough_in_any_order(budget, items, others + own)
    pricing.enough_for_rest(budget, for_others, inside(pool, lines), own, others)
    pricing.enough_for_rest(budget, left, first, others, own)
    prove basket.have_own_lines(own) and basket.have_own_lines(others)
    basket.best_priced_apart(items, item => pool.has(item), item => not pool.has(item))
  }
}
