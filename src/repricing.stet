// What the lines of a receipt cost after a return or an exchange. Throughout, `had` is the lines
// that it had, `numbers` are those that are returned, and `added` is the new items.
import ./basket { Item, Offer }
import ./budget { Budget }
import ./pricing { Discounts, items_of, Line, total }

pub fn items_after(had: [Line], numbers: [Int], added: [Item]) -> List<Item> {
  had.map(line => line.item).filter(item => not numbers.has(item.line)) + added
}

// The line is returned, and leaves nothing of its offer behind.
spec fn is_refunded_in_full(line: Line, had: [Line], numbers: [Int]) -> Bool {
  numbers.has(line.item.line)
    and (line.item.offer is none or every other in had {
      other.item.offer != line.item.offer or numbers.has(other.item.line)
    })
}

// What was paid for the returned items that are in no offer, and for each offer that's all
// returned.
pub spec fn full_refunds(had: [Line], numbers: [Int]) -> Int {
  claim result >= 0

  had.sum(line => if is_refunded_in_full(line, had, numbers) { line.paid() } else { 0 })
}

// Something is only waived for an offer that's losing an item, or where something was already.
pub spec fn waives_only_for_losses(lines: [Line], had: [Line], numbers: [Int]) -> Bool {
  every line in lines {
    line.waived == 0 or any earlier in had {
      earlier.item.offer == line.item.offer
        and (earlier.waived > 0 or (line.item.offer is not none and numbers.has(earlier.item.line)))
    }
  }
}

pub fn staff_discounts(lines: [Line]) -> Discounts {
  discounted = lines.filter(line => line.staff_discount > 0)
  Map.of(discounted, line => (line.item.line, line.staff_discount))
}

// A new item that replaces a returned one on the same terms, as another size does, takes over its
// staff discount. Returns the discounts, and the new items that replace nothing.
fn pass_on(had: [Line], numbers: [Int], added: [Item]) -> (Discounts, List<Item>) {
  var discounts = staff_discounts(had), extras = List<Item>()
  var returned = had.filter(line => numbers.has(line.item.line))
  for item in added {
    match returned.find_where(line => line.item.has_same_terms(item)) {
      some(at) => {
        replaced = returned.remove(at)
        if replaced.staff_discount > 0 { discounts[item.line] = replaced.staff_discount }
      }
      none => extras.push(item)
    }
  }

  (discounts, extras)
}

// A tie goes to `offered`, unless it would use more allowance for nothing.
fn better_of(take standing: List<Line>, take offered: List<Line>) -> List<Line> {
  uses_no_more = pricing.allowance_used(standing).covers(pricing.allowance_used(offered))
  saving = total(standing) - total(offered)
  if saving > 0 or (saving == 0 and uses_no_more) { offered } else { standing }
}

// Pricing isn't a search for the cheapest basket, so starting afresh can move the allowance to
// where it saves less. The worker then keeps the discounts that they have.
fn cheaper_lines(items: [Item], discounts: Discounts, budget: Budget) -> List<Line> {
  better_of(pricing.price_around(items, discounts, budget), pricing.price(items, budget))
}

// The lines that share what's waived, which are those of one offer. An earlier version also waived
// on lines in no offer. Each of those is on its own, or with the item that it's swapped for.
type Pool = in_offer(Offer) | loose(line: Int, swapped_for: Int?)

fn Pool.has(self, item: Item) -> Bool {
  match self {
    :in_offer(offer) => item.offer == offer
    :loose(line, swapped_for) =>
      item.offer is none and (item.line == line or item.line == swapped_for)
  }
}

fn pool_of(item: Item) -> Pool {
  if item.offer is some(offer) { :in_offer(offer) } else { :loose(item.line, none) }
}

// Finds lines that may need something waived, or need what's waived shared out again.
fn unsettled_pool(had: [Line], numbers: [Int], added: [Item]) -> Pool? {
  for line in had {
    is_returned = numbers.has(line.item.line)
    if line.item.offer is some(offer) {
      if is_returned or (line.waived > 0 and added.any(item => item.offer == offer)) {
        return :in_offer(offer)
      }
    } else if is_returned and line.waived > 0 {
      if added.first_where(item => item.has_same_terms(line.item)) is some(item) {
        return :loose(line.item.line, item.line)
      }
    }
  }

  none
}

// Prices one pool with only the allowance that its own lines held, so that a waiver never stands
// in for allowance that has gone elsewhere. It's waived down to what was paid for those lines, plus
// the ordinary price of what's new.
fn settle_pool(had: [Line], numbers: [Int], added: [Item], budget: Budget) -> List<Line> {
  (discounts, extras) = pass_on(had, numbers, added)
  most_due = min(basket.ordinary_price(added), basket.ordinary_price(extras))
  lines = cheaper_lines(items_after(had, numbers, added), discounts, budget.held_by(had))
  pricing.waive_above(lines, total(had) + most_due)
}

// The most that the worker can be asked to pay. Each offer that has lost an item is settled on its
// own, the other lines stay as they are, and the other new items cost their ordinary price.
pub fn settle(had: [Line], numbers: [Int], added: [Item], budget: Budget) -> List<Line> {
  pool = unsettled_pool(had, numbers, added)
    else return had.filter(line => not numbers.has(line.item.line))
      + pricing.price(added, Budget {})

  (own, others) =
    (had.filter(line => pool.has(line.item)), had.filter(line => not pool.has(line.item)))
  (joining, rest) = (added.filter(item => pool.has(item)), added.filter(item => not pool.has(item)))
  settle_pool(own, numbers, joining, budget) + settle(others, numbers, rest, budget)
}

// Spends the rest of the budget wherever that lowers the price. The lines with nothing waived are
// priced first, as one basket. Then each pool with a waiver takes its turn, and keeps that waiver
// unless what's left of the budget makes it cheaper without.
fn improve(lines: [Line], discounts: Discounts, budget: Budget) -> List<Line> {
  last = lines.last_where(line => line.waived > 0)
    else return better_of(lines, cheaper_lines(lines.map(line => line.item), discounts, budget))

  pool = pool_of(last.item)
  own = lines.filter(line => pool.has(line.item))
  others = improve(lines.filter(line => not pool.has(line.item)), discounts, budget.minus(own))
  unwaived = cheaper_lines(own.map(line => line.item), discounts, budget.minus(others))
  (others + better_of(own, unwaived)).sorted_by(line => line.item.line)
}

fn Pool.cost(self, lines: [Line]) -> Int {
  lines.sum(line => if @has(line.item) { line.paid() } else { 0 })
}

// What the worker is owed for the returned lines, whatever happens to the rest.
fn credit(had: [Line], numbers: [Int]) -> Int {
  claim result == full_refunds(had, numbers)

  offers_left = Set.of(items_after(had, numbers, []).map(item => item.offer))
  returned = had.filter(line => numbers.has(line.item.line))
  total(returned.filter(line => line.item.offer is none or not offers_left.has(line.item.offer)))
}

// It's all priced as one basket, unless that would cost the worker their credit or a waiver.
pub fn reprice(had: [Line], numbers: [Int], added: [Item], budget: Budget) -> List<Line> {
  (discounts, _) = pass_on(had, numbers, added)
  together = cheaper_lines(items_after(had, numbers, added), discounts, budget)
  settled = settle(had, numbers, added, budget).sorted_by(line => line.item.line)
  pools = Set.of(settled.filter(line => line.waived > 0).map(line => pool_of(line.item)))
  if pools.is_empty() {
    ceiling = total(had) - credit(had, numbers) + basket.ordinary_price(added)
    return if total(together) < ceiling { together } else { better_of(settled, together) }
  }

  apart = improve(settled, discounts, budget)
  needs_no_waiver = pools.all(pool => pool.cost(together) <= pool.cost(settled))
  if needs_no_waiver { better_of(apart, together) } else { apart }
}
