// What a return or an exchange owes the worker, written out from NOTES.md for claims to use.
part of repricing

spec fn cost(lines: [Line]) -> Int { lines.sum(line => line.paid()) }

spec fn drawn(lines: [Line], pot: Pot) -> Int { lines.sum(line => line.drawn(pot)) }

pub spec fn after(had: [Line], numbers: [Int], added: [Item]) -> [Item] {
  items_of(had).filter(item => not numbers.has(item.line)) + added
}

// The line is returned, and leaves nothing of its offer behind.
spec fn is_refunded_in_full(line: Line, had: [Line], numbers: [Int]) -> Bool {
  numbers.has(line.item.line)
    and (line.item.offer is none or every other in had {
      other.item.offer != line.item.offer or numbers.has(other.item.line)
    })
}

spec fn full_refund(line: Line, had: [Line], numbers: [Int]) -> Int {
  if is_refunded_in_full(line, had, numbers) { line.paid() } else { 0 }
}

// What was paid for the returned items that are in no offer, and for each offer that's all
// returned.
pub spec fn full_refunds(had: [Line], numbers: [Int]) -> Int {
  claim 0 <= result <= cost(had)

  had.sum(line => full_refund(line, had, numbers))
}

// Something is only waived for an offer that's losing an item, or where something was already.
pub spec fn waives_only_for_losses(lines: [Line], had: [Line], numbers: [Int]) -> Bool {
  every line in lines {
    line.waived == 0 or any earlier in had {
      earlier.item.offer == line.item.offer
        and (earlier.waived > 0 or (line.item.offer is not none and numbers.has(earlier.item.line)))
    }
  }
}

// No new item has the number of a line that's there already.
pub spec fn are_new(added: [Item], had: [Line]) -> Bool {
  every item in added {
    every line in had { item.line != line.item.line }
  }
}

spec fn unchanged_price(item: Item, discounts: Discounts) -> Int {
  min(
    item.sale_price,
    item.price - min(pricing.full_discount(item), discounts.get(item.line) else 0),
  )
}

// What the items that already have a staff discount cost, if they keep it.
spec fn discounted_price(items: [Item], discounts: Discounts) -> Int {
  items.filter(item => discounts.has(item.line)).sum(item => unchanged_price(item, discounts))
}

// What the items cost with enough allowance, afresh or with their discounts left in place.
pub spec fn cheaper_price(items: [Item], discounts: Discounts) -> Int {
  others = items.filter(item => not discounts.has(item.line))
  min(
    pricing.best_price(basket.groups(items)),
    discounted_price(items, discounts) + pricing.best_price(basket.groups(others)),
  )
}

// With enough allowance, the lines cost at most the better price of each group of the items.
pub spec fn gets_best_prices(lines: [Line], items: [Item], budget: Budget) -> Bool {
  opaque
  if pricing.is_enough(budget, items) and basket.have_own_lines(items) {
    cost(lines) <= basket.best_total(items)
  } else {
    true
  }
}

// The lines use no more allowance than `had` did, in total or under any of the limits.
spec fn draw_no_more(lines: [Line], had: [Line], budget: Budget) -> Bool {
  drawn(lines, :general) <= drawn(had, :general)
    and drawn(lines, :workwear) <= drawn(had, :workwear)
    and every limit in budget.limits {
      limit.drawn(lines, :general) <= limit.drawn(had, :general)
        and limit.drawn(lines, :workwear) <= limit.drawn(had, :workwear)
    }
}

// The lines are cheaper than `other`, or else cost the same and use no more allowance.
spec fn are_no_worse(lines: [Line], other: [Line]) -> Bool {
  cost(lines) < cost(other)
    or (cost(lines) == cost(other)
      and drawn(lines, :general) <= drawn(other, :general)
      and drawn(lines, :workwear) <= drawn(other, :workwear))
}

spec fn waive_nothing_new(lines: [Line], before: [Line]) -> Bool {
  every line in lines { line.waived == 0 or before.has(line) }
}
