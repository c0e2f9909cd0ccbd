// The discount that a worker is owed, written out from NOTES.md for claims to use.
part of pricing

// The item's rate, with half a cent going to the worker, or the gap to its floor if that's smaller.
pub spec fn full_discount(item: Item) -> Int {
  claim 0 <= result <= item.price

  min((item.price * (item.staff_rate?.percent else 0) + 50) / 100, item.price - item.floor_price)
}

// What the item would take from one allowance, if it got all of its staff discount.
pub spec fn need(item: Item, pot: Pot) -> Int {
  claim result >= 0

  if item.staff_rate?.pot == pot { full_discount(item) } else { 0 }
}

pub spec fn needs(items: [Item], pot: Pot) -> Int {
  claim result >= 0

  items.sum(item => need(item, pot))
}

spec fn needs_under(limit: Limit, items: [Item], pot: Pot) -> Int {
  claim result >= 0

  items.sum(item => if limit.applies_to(item) { need(item, pot) } else { 0 })
}

// The budget would let every item have all of its staff discount.
pub spec fn is_enough(budget: Budget, items: [Item]) -> Bool {
  needs(items, :general) <= budget.total.general
    and needs(items, :workwear) <= budget.total.workwear
    and every limit in budget.limits {
      needs_under(limit, items, :general) <= limit.amounts.general
        and needs_under(limit, items, :workwear) <= limit.amounts.workwear
    }
}

pub spec fn best_alone(item: Item) -> Int { min(item.sale_price, item.price - full_discount(item)) }

pub spec fn best_for(group: Group) -> Int {
  min(group.customer_price(), group.items.sum(item => best_alone(item)))
}

// What a worker pays if each group gets the better of its public price and the staff discount.
pub spec fn best_price(groups: [Group]) -> Int { groups.sum(group => best_for(group)) }

// The line has as much off as its staff discount would give, unless these amounts, which are what's
// still unused, couldn't make up the difference.
pub spec fn has_its_due(line: Line, general_left: Int, workwear_left: Int) -> Bool {
  left = if line.item.staff_rate?.pot == :workwear { workwear_left } else { general_left }
  line.discount() >= min(full_discount(line.item), line.staff_discount + left)
}
