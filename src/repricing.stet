// What the lines of a receipt cost after a return or an exchange. Throughout, `had` is the lines
// that it had, `numbers` are those that are returned, and `added` is the new items.
part kept_discounts, pools, refund_rules, proofs/repricing

import ./allowance { Amounts, Cents }
import ./basket { Item, Offer }
import ./budget as budgets { Budget, Limit }
import ./policy { Pot }
import ./pricing { items_of, Line, total }
import ./values { Price }

pub fn items_after(had: [Line], numbers: [Int], added: [Item]) -> List<Item> {
  claim result == after(had, numbers, added)

  had.map(line => line.item).filter(item => not numbers.has(item.line)) + added
}

// A tie goes to `offered`, unless it would use more allowance for nothing.
fn better_of(take standing: List<Line>, take offered: List<Line>) -> List<Line> {
  claim result == old standing or result == old offered
  claim cost(result) == min(cost(old standing), cost(old offered))
  claim are_no_worse(result, old standing)

  uses_no_more = pricing.allowance_used(standing).covers(pricing.allowance_used(offered))
  saving = total(standing) - total(offered)
  if saving > 0 or (saving == 0 and uses_no_more) { offered } else { standing }
}

// Pricing isn't a search for the cheapest basket, so starting afresh can move the allowance to
// where it saves less. The worker then keeps the discounts that they have.
fn cheaper_lines(items: [Item], discounts: Discounts, budget: Budget) -> List<Line> {
  claim cost(result) <= basket.customer_price(items)
  claim budget.allows(result) and pricing.waives_nothing(result)
  claim is_permutation(items_of(result), items)
  claim if basket.in_line_order(items) { items_of(result) == items }
  claim if pricing.is_enough(budget, items) { cost(result) == cheaper_price(items, discounts) }
  claim gets_best_prices(result, items, budget)

  better_of(price_around(items, discounts, budget), pricing.price(items, budget))
}

// Lowers the lines' total to `ceiling` if it's more than that, in proportion to what each costs.
pub fn waive_above(lines: [Line], ceiling: Cents) -> List<Line> {
  claim result.sum(line => line.paid()) == min(lines.sum(line => line.paid()), ceiling)
  claim items_of(result) == items_of(lines)
  claim result.sum(line => line.drawn(:general)) == lines.sum(line => line.drawn(:general))
  claim result.sum(line => line.drawn(:workwear)) == lines.sum(line => line.drawn(:workwear))

  // Only `waived` changes, and each line gets its share of that.
  claim result.size == lines.size
  claim every at, line in lines { result[at].differs_only_in_waived(line) }
  claim every at, line in lines {
    spec whole = lines.sum(other => other.paid())
    pricing.is_fair(result[at].waived - line.waived, max(whole - ceiling, 0), line.paid(), whole)
  }

  shares = pricing.split(max(total(lines) - ceiling, 0), lines.map(line => line.paid()))
  var lowered = List<Line>()
  for at, line in lines { lowered.push(line.waiving(shares[at])) }

  lowered
}

// Prices one pool with only the allowance that its own lines held, so that a waiver never stands
// in for allowance that has gone elsewhere. It's waived down to what was paid for those lines, plus
// the ordinary price of what's new.
fn settle_pool(had: [Line], numbers: [Int], added: [Item], budget: Budget) -> List<Line> {
  claim is_permutation(items_of(result), after(had, numbers, added))
  claim draw_no_more(result, had, budget)
  claim cost(result) <= cost(had) + basket.customer_price(added)
  claim cost(result) <= basket.customer_price(after(had, numbers, added))

  (discounts, extras) = pass_on(had, numbers, added)
  most_due = min(basket.ordinary_price(added), basket.ordinary_price(extras))
  held = budget.held_by(had)
  lines = cheaper_lines(items_after(had, numbers, added), discounts, held)
  waived = waive_above(lines, total(had) + most_due)
  proof within_what_is_held(budget, held, had, lines)
  proof waiving_draws_nothing(lines, waived, had, budget)
  waived
}

// The most that the worker can be asked to pay. Each offer that has lost an item is settled on its
// own, the other lines stay as they are, and the other new items cost their ordinary price.
pub fn settle(had: [Line], numbers: [Int], added: [Item], budget: Budget) -> List<Line> {
  proved require are_new(added, had)
  claim is_permutation(items_of(result), after(had, numbers, added))
  claim draw_no_more(result, had, budget)
  claim cost(result) <= cost(had) - full_refunds(had, numbers) + basket.customer_price(added)
  claim waives_only_for_losses(result, had, numbers)

  pool = unsettled_pool(had, numbers, added)
    else return left_alone(had, numbers, added, proof_only(budget))
  (own, others) =
    (had.filter(line => pool.has(line.item)), had.filter(line => not pool.has(line.item)))
  (joining, rest) = (added.filter(item => pool.has(item)), added.filter(item => not pool.has(item)))
  first = settle_pool(own, numbers, joining, budget)

  // allow(may-not-terminate): each call has one pool fewer, out of at most 500 lines
  second = settle(others, numbers, rest, budget)

  // What holds of the pool and of the other lines holds of them together.
  proof items_add_up(pool, had, numbers, added, first, second)
  proof splits_draws(pool, had, first, second, budget)
  proof costs_add_up(pool, had, numbers, added, cost(first), cost(second))
  proof waivers_add_up(pool, had, numbers, added, first, second)
  first + second
}

// The kept lines as they stand, and the new items at their ordinary price.
fn left_alone(had: [Line], numbers: [Int], added: [Item], budget: ProofOnly<Budget>) -> List<Line> {
  claim is_permutation(items_of(result), after(had, numbers, added))
  claim draw_no_more(result, had, budget)
  claim cost(result) <= cost(had) - full_refunds(had, numbers) + basket.customer_price(added)
  claim waives_only_for_losses(result, had, numbers)

  kept = had.filter(line => not numbers.has(line.item.line))
  new = pricing.price(added, Budget {})
  prove items_of(kept) == items_of(had).filter(item => not numbers.has(item.line))
  prove items_of(kept + new) == items_of(kept) + items_of(new)
  prove cost(kept) <= cost(had) - full_refunds(had, numbers)
  proof adding_draws_nothing(kept, new, had, budget)
  kept + new
}

// Spends the rest of the budget wherever that lowers the price. The lines with nothing waived are
// priced first, as one basket. Then each pool with a waiver takes its turn, and keeps that waiver
// unless what's left of the budget makes it cheaper without.
fn improve(lines: [Line], discounts: Discounts, budget: Budget) -> List<Line> {
  proved require budget.allows(lines) and basket.in_line_order(items_of(lines))
  claim items_of(result) == items_of(lines) and budget.allows(result)
  claim cost(result) <= basket.customer_price(items_of(lines))
  claim are_no_worse(result, lines) and waive_nothing_new(result, lines)
  claim gets_best_prices(result, items_of(lines), budget)

  items = lines.map(line => line.item)
  last = lines.last_where(line => line.waived > 0)
    else return better_of(lines, cheaper_lines(items, discounts, budget))

  pool = pool_of(last.item)
  (own, others) =
    (lines.filter(line => pool.has(line.item)), lines.filter(line => not pool.has(line.item)))

  // The pool's allowance is set aside, and the other lines still fit in what's left.
  proof splits_lines(pool, lines)
  proof splits_items(pool, items)
  proof budgets.allows_any_order(budget, lines, own + others)
  proof budgets.allows_either(budget, own, others)
  for_others = budget.minus(own)
  proof budgets.allows_in_turn(budget, for_others, own, others)

  // allow(may-not-terminate): each call has one pool fewer, out of at most 500 lines
  first = improve(others, discounts, for_others)

  // So the pool still fits in what they leave.
  proof budgets.allows_in_turn(budget, for_others, own, first)
  proof budgets.allows_either(budget, own, first)
  left = budget.minus(first)
  proof budgets.allows_in_turn(budget, left, first, own)
  own_items = own.map(line => line.item)
  prove own_items == items_of(inside(pool, lines))
  second = better_of(own, cheaper_lines(own_items, discounts, left))
  prove is_permutation(items_of(second), own_items)

  // What holds of each part holds of them together.
  proof budgets.allows_in_turn(budget, left, first, second)
  prove is_permutation(items_of(second), items_of(inside(pool, lines)))
  prove items_of(first + second) == items_of(others) + items_of(second)
  prove is_permutation(items_of(first + second), items)
  prove waive_nothing_new(first + second, lines)
  prove are_no_worse(first + second, lines)
  prove cost(first + second) <= basket.customer_price(items)
  proof best_prices_add_up(pool, lines, first, second, budget, for_others, left)
  var improved = first + second
  spec unsorted = improved
  pricing.sort_lines(edit improved, proof_only(items))
  proof same_in_any_order(unsorted, improved)
  improved
}

// What the worker is owed for the returned lines, whatever happens to the rest.
fn credit(had: [Line], numbers: [Int]) -> Int {
  claim result == full_refunds(had, numbers)

  offers_left = Set.of(items_after(had, numbers, []).map(item => item.offer))
  in_full = had.filter(
    line => numbers.has(line.item.line)
      and (line.item.offer is none or not offers_left.has(line.item.offer))
  )

  prove every line in had {
    offers_left.has(line.item.offer) == any other in had {
      other.item.offer == line.item.offer and not numbers.has(other.item.line)
    }
  }

  total(in_full)
}

// It's all priced as one basket, unless that would cost the worker their credit or a waiver.
pub fn reprice(had: [Line], numbers: [Int], added: [Item], budget: Budget) -> List<Line> {
  spec most = cost(had) - full_refunds(had, numbers) + basket.customer_price(added)
  proved require budget.allows(had) and are_new(added, had)
  proved require basket.in_line_order(after(had, numbers, added))
  claim items_of(result) == after(had, numbers, added) and budget.allows(result)
  claim cost(result) <= basket.customer_price(after(had, numbers, added))
  claim cost(result) <= most
  claim if cost(result) == most {
    drawn(result, :general) <= drawn(had, :general)
      and drawn(result, :workwear) <= drawn(had, :workwear)
  }

  claim waives_only_for_losses(result, had, numbers)
  claim gets_best_prices(result, after(had, numbers, added), budget)
  claim if pricing.is_enough(budget, after(had, numbers, added))
      and pricing.waives_nothing(settle(had, numbers, added, budget)) {
    spec cheaper = cheaper_price(after(had, numbers, added), pass_on(had, numbers, added).0)
    cost(result)
      == if cheaper < most {
        cheaper
      } else {
        min(cheaper, cost(settle(had, numbers, added, budget)))
      }
  }

  (discounts, _) = pass_on(had, numbers, added)
  items = items_after(had, numbers, added)
  together = cheaper_lines(items, discounts, budget)
  var settled = settle(had, numbers, added, budget)
  spec unsorted = settled
  prove budget.allows(settled)
  pricing.sort_lines(edit settled, proof_only(items))
  prove waives_only_for_losses(settled, had, numbers)
  proof same_in_any_order(unsorted, settled)

  pools = Set.of(settled.filter(line => line.waived > 0).map(line => pool_of(line.item)))
  prove if pricing.waives_nothing(unsorted) { pools.is_empty() }
  if pools.is_empty() {
    ceiling = total(had) - credit(had, numbers) + basket.ordinary_price(added)
    return if total(together) < ceiling { together } else { better_of(settled, together) }
  }

  // The allowance may do the work of every waiver, if no pool then costs more than it did with one.
  apart = improve(settled, discounts, budget)
  needs_no_waiver = pools.all(pool => pool.cost(together) <= pool.cost(settled))
  if needs_no_waiver { better_of(apart, together) } else { apart }
}
