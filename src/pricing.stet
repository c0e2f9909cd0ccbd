// What a worker pays. Each group of items gets the better of its public price and the staff
// discount, for as long as the allowance lasts.
part staff_price, proofs/pricing

import server/store
import ./allowance { Amounts, Cents }
import ./basket { Group, Item }
import ./budget as budgets { Budget, Limit }
import ./policy { Pot }
import ./values { Price }

// An item and its discounts. The staff discount comes off the regular price. `waived` is what the
// store forgoes when a return would otherwise have raised the price of the rest.
pub type Line {
  pub readonly item: Item,
  pub readonly sale_discount: Price = 0,
  pub readonly offer_discount: Price = 0,
  pub readonly staff_discount: Price = 0,
  pub readonly waived: Price = 0,
}
  // No line costs less than nothing.
  claim @sale_discount + @offer_discount + @staff_discount + @waived <= @item.price
  // The staff discount is never added to a public one.
  claim @staff_discount == 0 or @sale_discount + @offer_discount == 0
  // It's never more than the item's rate, to the nearest cent, so an excluded brand gets none.
  claim 100 * @staff_discount <= @item.price * (@item.staff_rate?.percent else 0) + 50
  // It never takes the item below its floor price.
  claim @item.price - @staff_discount >= @item.floor_price

pub Line is store.Row

pub fn Line.discount(self) -> Int { @sale_discount + @offer_discount + @staff_discount + @waived }

pub fn Line.paid(self) -> Int { @item.price - @discount() }

// How much of one allowance this line uses.
pub fn Line.drawn(self, pot: Pot) -> Price {
  if @item.staff_rate?.pot == pot { @staff_discount } else { 0 }
}

pub fn Line.waiving(self, amount: Int) -> Line {
  proved require 0 <= amount <= @paid()

  Line { ..self, waived: @waived + amount }
}

pub spec fn Line.differs_only_in_waived(self, other: Line) -> Bool {
  self == Line { ..other, waived: @waived }
}

pub spec fn items_of(lines: [Line]) -> [Item] { lines.map(line => line.item) }

pub spec fn waives_nothing(lines: [Line]) -> Bool { lines.all(line => line.waived == 0) }

pub fn total(lines: [Line]) -> Int { lines.sum(line => line.paid()) }

pub fn allowance_used(lines: [Line]) -> Amounts {
  // Every cent of staff discount is counted against one of the allowances.
  claim result.general + result.workwear == lines.sum(line => line.staff_discount)
  claim result.general == lines.sum(line => line.drawn(:general))
  claim result.workwear == lines.sum(line => line.drawn(:workwear))

  Amounts {
    general: lines.sum(line => Int(line.drawn(:general))),
    workwear: lines.sum(line => Int(line.drawn(:workwear))),
  }
}

type WholeCents = Decimal(0)

// The share is less than a cent away from `weight / whole` of the amount.
pub spec fn is_fair(share: Int, amount: Int, weight: Int, whole: Int) -> Bool {
  if whole == 0 { share == 0 } else { -whole < share * whole - amount * weight < whole }
}

// Splits an amount in proportion to the weights, with no cent lost.
pub fn split(amount: Cents, weights: [Int]) -> List<Int> {
  require weights.all(weight => weight >= 0) and amount <= weights.sum()
  claim result.size == weights.size and result.sum() == amount
  claim every at in 0..weights.size { 0 <= result[at] <= weights[at] }
  claim every at in 0..weights.size { is_fair(result[at], amount, weights[at], weights.sum()) }

  if amount == 0 { return weights.map(_ => 0) }
  shares = WholeCents.units(amount).split_by_weights(weights) else panic("a weight is positive")
  shares.map(share => share.units)
}

// The group as any customer gets it, with the offer's saving shared among its lines.
fn public_lines(group: Group) -> List<Line> {
  claim result.sum(line => line.offer_discount) == group.offer_saving
  claim result.sum(line => line.paid()) == group.customer_price()
  claim items_of(result) == group.items
  claim every line in result { line.staff_discount == 0 and line.waived == 0 }
  claim every line in result {
    line.sale_discount == line.item.price - line.item.sale_price
      and is_fair(
        line.offer_discount,
        group.offer_saving,
        line.item.sale_price,
        group.items.sum(item => item.sale_price),
      )
  }

  shares = split(group.offer_saving, group.items.map(item => Int(item.sale_price)))
  var lines = List<Line>()
  for at, item in group.items {
    lines.push(Line {
      item,
      sale_discount: item.price - item.sale_price,
      offer_discount: shares[at],
    })
  }

  lines
}

// One item outside any offer. A tie goes to its sale price, which uses no allowance.
pub fn staff_line(item: Item, left: Amounts) -> Line {
  claim result.item == item and result.waived == 0 and result.paid() <= item.sale_price
  claim result.drawn(:general) <= left.general and result.drawn(:workwear) <= left.workwear
  claim result.staff_discount <= full_discount(item) and result.paid() >= best_alone(item)
  claim has_its_due(
    result,
    left.general - result.drawn(:general),
    left.workwear - result.drawn(:workwear),
  )
  claim if need(item, :general) <= left.general and need(item, :workwear) <= left.workwear {
    result.paid() == best_alone(item)
  }

  sale_discount = item.price - item.sale_price
  if item.staff_rate is some(rate) {
    available = match rate.pot {
      :general => left.general
      :workwear => left.workwear
    }

    staff_discount = min(item.most_staff_discount(), available)
    if staff_discount > sale_discount { return Line { item, staff_discount } }
  }

  Line { item, sale_discount }
}

type Priority = (Int, Int, Int, List<(Int, Int, Int)>, List<Price>, Int)

// The allowance goes first where the public saving is the smallest share of the price, since it
// gains the worker most there, and then to the dearest. The line only decides between groups that
// are alike, so that the order of scanning can't change the price. A sale has one rate for each
// allowance, so that needn't be compared.
fn priority(items: [Item], public_price: Int) -> Priority {
  price = items.sum(item => Int(item.price))
  basis_points = if price == 0 { 0 } else { (price - public_price) * 10_000 / price }
  terms = items.map(item => (-item.sale_price, -item.price, item.pot_rank()))
  lost_to_floors = items.map(item => item.lost_to_floor())
  (basis_points, -price, -public_price, terms, lost_to_floors, items[0].line)
}

fn staff_lines(items: [Item], budget: Budget) -> List<Line> {
  claim is_permutation(items_of(result), items)
  claim budget.allows(result) and waives_nothing(result)
  claim result.sum(line => line.paid()) >= items.sum(item => best_alone(item))
  claim if is_enough(budget, items) {
    result.sum(line => line.paid()) == items.sum(item => best_alone(item))
  }

  claim if items.size == 1 {
    result[0] == staff_line(items[0], budget.available(items[0]))
  }

  var lines = List<Line>(), left = budget
  in_turn = items.sorted_by(item => priority([item], item.sale_price))
  proof enough_in_any_order(budget, items, in_turn)
  for at, item in in_turn {
    invariant items_of(lines) == in_turn[..at]
    invariant left.is_left_of(budget, lines) and waives_nothing(lines)
    invariant lines.sum(line => line.paid()) >= in_turn[..at].sum(done => best_alone(done))
    invariant if is_enough(budget, in_turn) {
      is_enough(left, in_turn[at..])
        and lines.sum(line => line.paid()) == in_turn[..at].sum(done => best_alone(done))
    }

    invariant if at == 0 {
      left == budget
    } else {
      lines[0] == staff_line(in_turn[0], budget.available(in_turn[0]))
    }

    prove in_turn[at..] == [item] + in_turn[at + 1..]
    proof enough_for_one(left, item, in_turn[at + 1..])
    line = staff_line(item, left.available(item))
    spec before = left
    left = left.minus([line])
    proof budgets.spends_in_turn(budget, before, left, lines, [line])
    proof enough_for_rest(before, left, [line], [item], in_turn[at + 1..])
    lines.push(line)
  }

  lines
}

// This leaves out items that have an offer, since a bundle gets its discount as a whole or not at
// all.
pub spec fn loose_items_have_their_due(lines: [Line], available: Amounts) -> Bool {
  general_left = available.general - lines.sum(line => line.drawn(:general))
  workwear_left = available.workwear - lines.sum(line => line.drawn(:workwear))
  every line in lines {
    if line.item.offer is none { has_its_due(line, general_left, workwear_left) }
  }
}

fn price_group(group: Group, budget: Budget) -> List<Line> {
  claim result.sum(line => line.paid()) <= group.customer_price()
  claim is_permutation(items_of(result), group.items)
  claim budget.allows(result) and waives_nothing(result)

  claim result.sum(line => line.paid()) >= best_for(group)
  claim if is_enough(budget, group.items) { result.sum(line => line.paid()) == best_for(group) }
  claim if budget.limits.is_empty() { loose_items_have_their_due(result, budget.total) }

  // Allowance is only used where it makes the group cheaper.
  claim result.sum(line => line.paid()) < group.customer_price()
    or result.all(line => line.staff_discount == 0)

  staff = staff_lines(group.items, budget)
  if total(staff) < group.ordinary_price() { staff } else { public_lines(group) }
}

// Puts the lines for these items back in order.
pub fn sort_lines(edit lines: List<Line>, items: ProofOnly<List<Item>>) {
  proved require is_permutation(items_of(lines), items)
  claim is_permutation(lines, old lines) and is_permutation(items_of(lines), items)
  claim if basket.in_line_order(items) { items_of(lines) == items }
  claim lines.sum(line => line.paid()) == (old lines).sum(line => line.paid())
  claim every budget: Budget { budget.allows(lines) == budget.allows(old lines) }

  lines.sort_by(line => line.item.line)
  prove if basket.in_line_order(items) { items_of(lines) == items } by {
    permutation_sorted(items_of(lines), items, (a, b) => a.line < b.line)
  }

  prove every budget: Budget { budget.allows(lines) == budget.allows(old lines) } by {
    budgets.allows_any_order(budget, old lines, lines)
  }
}

// Prices a basket for a worker who may use as much of their allowance as `budget` allows.
pub fn price(items: [Item], budget: Budget) -> List<Line> {
  claim result.sum(line => line.paid()) <= basket.customer_price(items)
  claim budget.allows(result) and waives_nothing(result)

  // Each group gets the better of its two prices if there's allowance for all of them, and a
  // basket never costs less than that.
  claim result.sum(line => line.paid()) >= best_price(basket.groups(items))
  claim if is_enough(budget, items) {
    result.sum(line => line.paid()) == best_price(basket.groups(items))
  }

  claim if is_enough(budget, items) and basket.have_own_lines(items) {
    result.sum(line => line.paid()) == basket.best_total(items)
  }

  // With any budget, the discount only stops where the allowance runs out.
  claim if budget.limits.is_empty() { loose_items_have_their_due(result, budget.total) }

  // Each item comes back once, just as it was given.
  claim is_permutation(items_of(result), items)
  claim if basket.in_line_order(items) { items_of(result) == items }

  groups = basket.groups(items).sorted_by(group => priority(group.items, group.ordinary_price()))
  prove every item: Item { basket.count_in(groups, item) == items.count_of(item) } by {
    permutation_sum(groups, basket.groups(items), group => group.items.count_of(item))
  }

  proof basket.groups_joined(groups, items)
  proof enough_in_any_order(budget, items, groups.flat_map(group => group.items))
  var lines = List<Line>(), left = budget
  for at, group in groups {
    invariant lines.sum(line => line.paid()) >= groups[..at].sum(done => best_for(done))
    invariant if is_enough(budget, items) {
      lines.sum(line => line.paid()) == groups[..at].sum(done => best_for(done))
        and is_enough(left, groups[at..].flat_map(next => next.items))
    }

    invariant every line in lines {
      if line.item.offer is none and budget.limits.is_empty() {
        has_its_due(line, left.total.general, left.total.workwear)
      }
    }

    invariant lines.sum(line => line.paid()) <= groups[..at].sum(done => done.customer_price())
    invariant every item: Item {
      items_of(lines).count_of(item) == basket.count_in(groups[..at], item)
    }

    invariant left.is_left_of(budget, lines) and waives_nothing(lines)

    spec later = groups[at + 1..].flat_map(next => next.items)
    prove groups[at..] == [group] + groups[at + 1..]
    prove groups[at..].flat_map(next => next.items) == group.items + later
    proof enough_for_first(left, group.items, later)
    priced = price_group(group, left)
    prove every item: Item {
      items_of(priced).count_of(item) == group.items.count_of(item)
    } by {
      permutation_count_of(items_of(priced), group.items, item)
    }

    prove items_of(lines + priced) == items_of(lines) + items_of(priced)
    spec before = left
    left = left.minus(priced)
    proof budgets.spends_in_turn(budget, before, left, lines, priced)
    proof enough_for_rest(before, left, priced, group.items, later)
    lines.append(priced)
  }

  prove every item: Item { items_of(lines).count_of(item) == items.count_of(item) }
  prove is_permutation(items_of(lines), items)
  prove budget.allows(lines)
  sort_lines(edit lines, proof_only(items))
  lines
}
