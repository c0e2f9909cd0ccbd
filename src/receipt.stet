// A receipt: what a worker has bought, what they've paid for it and how much allowance it uses.
import server/store
import ./allowance { Allowance, Amounts, Cents }
import ./basket { Item }
import ./pricing { Line }

// `budget` is the allowance that the worker had at the sale. A return can't use more than that, so
// bringing back one item doesn't spend later shifts on an old receipt.
pub type Receipt {
  pub readonly kept: List<Line>,
  pub readonly returned: List<Item> = [],
  pub readonly charged: Cents,
  pub readonly refunded: Cents = 0,
  pub readonly used: Amounts,
  budget: Amounts,
}
  claim @refunded <= @charged
  // The lines account for every cent that was paid, and for all the allowance that's used.
  claim @charged - @refunded == @kept.sum(line => line.paid())
  claim @used.general == @kept.sum(line => line.drawn(:general))
  claim @used.workwear == @kept.sum(line => line.drawn(:workwear))

pub Receipt is store.Row

pub fn Receipt.empty() -> Receipt {
  Receipt { kept: [], charged: 0, used: Amounts {}, budget: Amounts {} }
}

pub fn Receipt.paid(self) -> Cents { @charged - @refunded }

pub fn Receipt.kept_items(self) -> List<Item> { @kept.map(line => line.item) }

// The items that would be left if these lines were returned.
pub fn Receipt.items_without(self, numbers: [Int]) -> List<Item> {
  @kept_items().filter(item => not numbers.has(item.line))
}

pub fn sell(items: [Item], edit allowance: Allowance) -> Receipt {
  claim result.charged <= basket.ordinary_price(items) and result.refunded == 0
  claim allowance.earned == old allowance.earned
  claim allowance.used == (old allowance).used.plus(result.used)

  budget = allowance.remaining()
  kept = pricing.price(items, budget)
  used = pricing.allowance_used(kept)
  allowance = Allowance { earned: allowance.earned, used: allowance.used.plus(used) }
  Receipt { charged: pricing.total(kept), kept, used, budget }
}

// A line that isn't on the receipt, or has been returned already.
pub data NotKept { line: Int }

fn Receipt.check_kept(self, numbers: [Int]) {
  claim succeeds == numbers.all(number => @kept.any(line => line.item.line == number))

  for number in numbers {
    if not @kept.any(line => line.item.line == number) { fail NotKept { line: number } }
  }
}

// Prices the items as a new basket, but at no more than `ceiling`. If the whole budget can't get
// them under that, more allowance would gain the worker nothing, so only what's `held` is used.
fn reprice(items: [Item], budget: Amounts, held: Amounts, ceiling: Cents) -> List<Line> {
  claim result.sum(line => line.paid()) <= min(basket.ordinary_price(items), ceiling)
  claim result.sum(line => line.item.price) == items.sum(item => item.price)
  claim pricing.stays_within(result, held)
    or (pricing.stays_within(result, budget) and result.sum(line => line.paid()) < ceiling)

  lines = pricing.price(items, budget)
  if pricing.total(lines) < ceiling { return lines }
  pricing.waive_above(pricing.price(items, held), ceiling)
}

// Returns these lines, and refunds what that takes off the price of the receipt. A worker who has
// left can't draw any more allowance than the receipt already uses.
pub fn Receipt.take_back(edit self, numbers: [Int], edit allowance: Allowance, has_left: Bool) {
  require allowance.used.covers(@used)
  claim succeeds == numbers.all(number => (old @kept).any(line => line.item.line == number))
  claim if fails { identical(self, old self) and allowance == old allowance }
  claim if succeeds {
    @paid() <= basket.ordinary_price((old self).items_without(numbers))
  }

  // A return never costs money, and one that refunds nothing costs no allowance either.
  claim @charged == old @charged and @refunded >= old @refunded
  claim if @refunded == old @refunded or has_left { (old @used).covers(@used) }

  // The allowance moves by just as much as the receipt's use of it.
  claim allowance.earned == old allowance.earned
  claim allowance.used.general - @used.general == old (allowance.used.general - @used.general)
  claim allowance.used.workwear - @used.workwear == old (allowance.used.workwear - @used.workwear)

  // Returning everything gives back all of the money and all of the allowance.
  claim if succeeds and (old @kept).all(line => numbers.has(line.item.line)) {
    @refunded == @charged and @used == Amounts {}
  }

  @check_kept(numbers)
  budget = if has_left { @used } else { allowance.remaining().plus(@used).at_most(@budget) }
  kept = reprice(@items_without(numbers), budget, held: @used, ceiling: @paid())
  used = pricing.allowance_used(kept)
  prove kept.sum(line => line.staff_discount) <= kept.sum(line => line.item.price)
  allowance = Allowance { earned: allowance.earned, used: allowance.used.minus(@used).plus(used) }
  self = Receipt {
    ..self,
    returned: @returned + @kept_items().filter(item => numbers.has(item.line)),
    refunded: @charged - pricing.total(kept),
    kept,
    used,
  }
}
