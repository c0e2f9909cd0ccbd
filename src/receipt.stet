// A receipt: what a worker has bought, what they've paid for it and how much allowance it uses.
part draws

import server/store
import ./allowance { Allowance, Amounts, Cents, Season }
import ./basket { Item }
import ./budget { Budget, Limit }
import ./pricing { items_of, Line }
import ./repricing

// The sale and each exchange set a limit, for the lines that they add. A return stays within the
// latest one, so bringing back one item doesn't spend later shifts on an old receipt. `season` is
// that of the sale, and draws.stet says how `used_by_close` follows later ones.
pub type Receipt {
  pub readonly kept: List<Line>,
  pub readonly returned: List<Item> = [],
  pub readonly charged: Cents,
  pub readonly refunded: Cents = 0,
  pub readonly used: Amounts,
  pub readonly latest_limit_amounts: Amounts,
  pub readonly earlier_limits: List<Limit> = [],
  pub readonly season: Season = 1,
  pub readonly used_by_close: List<Amounts> = [],
}
  claim @refunded <= @charged
  // The lines account for every cent that was paid, and for all the allowance that's used.
  claim @charged - @refunded == @kept.sum(line => line.paid())
  claim @used.general == @kept.sum(line => line.drawn(:general))
  claim @used.workwear == @kept.sum(line => line.drawn(:workwear))
  claim @used.general <= @latest_limit_amounts.general
    and @used.workwear <= @latest_limit_amounts.workwear
  // allow(slow-guard): a receipt has at most 500 lines, and no more limits than that
  claim every limit in @earlier_limits { limit.allows(@kept) }
  // No number is on two of the lines that are kept, and the next to be given out is on none.
  claim every at in 1..@kept.size { @kept[at - 1].item.line < @kept[at].item.line }
  claim every line in @kept { 1 <= line.item.line <= @kept.size + @returned.size }
  // It has drawn no less than nothing on each season.
  claim every at in 1..@used_by_close.size { @used_by_close[at].covers(@used_by_close[at - 1]) }
  claim every amounts in @used_by_close { @used.covers(amounts) }

// A receipt first had just one limit, which was saved as "budget" with no range of lines. So that
// every version's receipts still open, the latest limit keeps that name and shape on the disk, and
// `latest_limit` adds its range. An exchange then moves it to the list that's saved as "limits".
pub Receipt is store.Row {
  latest_limit_amounts as "budget"
  earlier_limits as "limits"
}

pub fn Receipt.empty() -> Receipt {
  Receipt { kept: [], charged: 0, used: Amounts {}, latest_limit_amounts: Amounts {} }
}

pub fn Receipt.paid(self) -> Cents { @charged - @refunded }

pub fn Receipt.kept_items(self) -> List<Item> { @kept.map(line => line.item) }

fn Receipt.items_on(self, numbers: [Int]) -> List<Item> {
  @kept_items().filter(item => numbers.has(item.line))
}

// Lines keep their numbers once they're returned.
pub fn Receipt.line_count(self) -> Int { @kept.size + @returned.size }

// This is for the lines of the sale, or of the latest exchange. On a receipt that was saved when
// there was only one limit, that's all of them.
pub fn Receipt.latest_limit(self) -> Limit {
  claim result.amounts == @latest_limit_amounts
  claim every line in @kept {
    result.applies_to(line.item) or @earlier_limits.any(limit => line.item.line <= limit.last)
  }

  Limit {
    first: (@earlier_limits.last()?.last else 0) + 1,
    last: @line_count(),
    amounts: @latest_limit_amounts,
  }
}

// These items' numbers follow on from a receipt that has `lines_before` lines.
pub spec fn are_next(items: [Item], lines_before: Int) -> Bool {
  every at, item in items { item.line == lines_before + at + 1 }
}

pub fn sell(items: [Item], edit allowance: Allowance) -> Receipt {
  proved require are_next(items, 0)
  claim items_of(result.kept) == items and result.returned.is_empty()
  claim pricing.waives_nothing(result.kept)
  claim result.charged <= basket.customer_price(items) and result.refunded == 0
  claim allowance.earned == old allowance.earned
  claim allowance.used == (old allowance).used.plus(result.used)
  claim result.latest_limit_amounts == (old allowance).remaining()
    and result.earlier_limits.is_empty()

  // All that it uses counts in the open season.
  claim allowance.closes == old allowance.closes
  claim result.season == allowance.open_season() and result.used_by_close.is_empty()

  // The worker gets the staff discount, until their allowance runs out.
  claim if pricing.is_enough(Budget { total: (old allowance).remaining() }, items) {
    result.charged == pricing.best_price(basket.groups(items))
  }

  claim pricing.loose_items_have_their_due(result.kept, (old allowance).remaining())

  budget = Budget { total: allowance.remaining() }
  kept = pricing.price(items, budget)
  used = pricing.allowance_used(kept)
  allowance = allowance.spend(used)
  Receipt {
    charged: pricing.total(kept),
    kept,
    used,
    latest_limit_amounts: budget.total,
    season: allowance.open_season(),
  }
}

// A line that isn't on the receipt, or has been returned already.
pub data NotKept { line: Int }

fn Receipt.check_kept(self, numbers: [Int]) {
  claim succeeds == numbers.all(number => @kept.any(line => line.item.line == number))

  for number in numbers {
    if not @kept.any(line => line.item.line == number) { fail NotKept { line: number } }
  }
}

// This receipt has the items of `before`, with the lines in `numbers` moved to `returned`, and
// with `added` at the end.
pub spec fn Receipt.follows(self, before: Receipt, numbers: [Int], added: [Item]) -> Bool {
  had = items_of(before.kept)
  items_of(@kept) == had.filter(item => not numbers.has(item.line)) + added
    and @returned == before.returned + had.filter(item => numbers.has(item.line))
}

// A return or an exchange keeps the lines in order, and gives out no number twice.
proof fn stays_in_order(receipt: Receipt, numbers: [Int], added: [Item]) {
  spec count = receipt.kept.size + receipt.returned.size
  spec had = items_of(receipt.kept)
  spec staying = had.filter(item => not numbers.has(item.line))

  require are_next(added, count)

  claim basket.in_line_order(staying + added) and basket.have_own_lines(staying + added)
  claim every item in staying + added { 1 <= item.line <= count + added.size }
  claim staying.size + had.filter(item => numbers.has(item.line)).size == had.size

  basket.in_order_by_neighbors(had)
  prove basket.in_line_order(staying)
}

// Returns these lines, and refunds what that takes off the price of the receipt. A worker who has
// left can't draw any more allowance than the receipt already uses.
pub fn Receipt.take_back(edit self, numbers: [Int], edit allowance: Allowance, has_left: Bool) {
  require allowance.used.covers(@used)
  claim succeeds == numbers.all(number => (old @kept).any(line => line.item.line == number))
  claim if fails { identical(self, old self) and allowance == old allowance }
  claim if succeeds {
    @paid() <= basket.customer_price(repricing.after(old @kept, numbers, []))
  }

  // Just those lines are returned, and the rest stay on the terms that they were sold with.
  claim if succeeds { @follows(old self, numbers, []) }
  claim @line_count() == (old self).line_count()

  // An item in no offer refunds at least what it cost, and so does all that's left of an offer.
  claim if succeeds {
    @paid() <= old @paid() - repricing.full_refunds(old @kept, numbers)
  }

  claim repricing.waives_only_for_losses(@kept, old @kept, numbers)

  // With enough allowance, what's kept costs at most each group's better price, waiver or not.
  claim if succeeds {
    spec rest = repricing.after(old @kept, numbers, [])
    spec most = (old allowance).remaining().plus(old @used).at_most(old @latest_limit_amounts)
    spec budget = Budget {
      total: if has_left { old @used } else { most },
      limits: old @earlier_limits,
    }

    if pricing.is_enough(budget, rest) { @paid() <= pricing.best_price(basket.groups(rest)) }
  }

  // Unless an offer needs a waiver, what's kept gets the staff discount, afresh or as it had it,
  // whichever is cheaper. The worker is refunded whatever they'd paid over that.
  claim if succeeds and not has_left {
    spec rest = repricing.after(old @kept, numbers, [])
    spec total = (old allowance).remaining().plus(old @used).at_most(old @latest_limit_amounts)
    spec budget = Budget { total, limits: old @earlier_limits }
    spec settled = repricing.settle(old @kept, numbers, [], budget)
    spec cheaper = repricing.cheaper_price(rest, repricing.staff_discounts(old @kept))
    if pricing.is_enough(budget, rest) and pricing.waives_nothing(settled) {
      @paid()
        == if cheaper < old @paid() - repricing.full_refunds(old @kept, numbers) {
          cheaper
        } else {
          min(cheaper, settled.sum(line => line.paid()))
        }
    }
  }

  // A return never costs money, and one that refunds nothing costs no allowance either.
  claim @charged == old @charged and @refunded >= old @refunded
  claim if @refunded == old @refunded or has_left { (old @used).covers(@used) }

  // It uses no more allowance than the worker had at the sale or the latest exchange.
  claim @latest_limit_amounts == old @latest_limit_amounts
    and (old @latest_limit_amounts).covers(@used)
    and @earlier_limits == old @earlier_limits

  // The allowance moves by just as much as the receipt's use of it.
  claim allowance.earned == old allowance.earned
  claim allowance.used.general - @used.general == old (allowance.used.general - @used.general)
  claim allowance.used.workwear - @used.workwear == old (allowance.used.workwear - @used.workwear)
  claim if succeeds { is_redrawn(old self, self, old allowance, allowance) }
  claim allowance.expired().covers((old allowance).expired())

  // Returning everything gives back all of the money and all of the allowance.
  claim if succeeds and (old @kept).all(line => numbers.has(line.item.line)) {
    @refunded == @charged
      and @used == Amounts {}
      and every season: Season { @used_through(season) == Amounts {} }
  }

  @check_kept(numbers)
  proof stays_in_order(self, numbers, [])
  total = if has_left {
    @used
  } else {
    allowance.remaining().plus(@used).at_most(@latest_limit_amounts)
  }

  kept = repricing.reprice(@kept, numbers, [], Budget { total, limits: @earlier_limits })
  used = pricing.allowance_used(kept)
  used_by_close = @redraw(used, edit allowance)
  self = Receipt {
    ..self,
    returned: @returned + @items_on(numbers),
    refunded: @charged - pricing.total(kept),
    kept,
    used,
    used_by_close,
  }
}

// Returns these lines and adds new ones, and prices them together with what's kept, so that a new
// item can take a returned one's place in a bundle. The worker pays or is refunded the difference.
pub fn Receipt.exchange(edit self, numbers: [Int], added: [Item], edit allowance: Allowance) {
  require allowance.used.covers(@used)
  proved require are_next(added, @kept.size + @returned.size)
  claim succeeds == numbers.all(number => (old @kept).any(line => line.item.line == number))
  claim if fails { identical(self, old self) and allowance == old allowance }
  claim if succeeds {
    @paid() <= basket.customer_price(repricing.after(old @kept, numbers, added))
  }

  // Just those lines are returned, and the rest stay on the terms that they were sold with.
  claim if succeeds { @follows(old self, numbers, added) }
  claim if succeeds { @line_count() == (old self).line_count() + added.size }
  claim every line in @kept {
    line.item.line <= (old self).line_count() or added.has(line.item)
  }

  // With enough allowance, it all costs at most each group's better price, waiver or not.
  claim if succeeds {
    spec items = repricing.after(old @kept, numbers, added)
    if pricing.is_enough(Budget { total: @latest_limit_amounts, limits: @earlier_limits }, items) {
      @paid() <= pricing.best_price(basket.groups(items))
    }
  }

  // It never costs more than an ordinary customer would pay for just the new items. An item in no
  // offer counts toward that with all that it cost, and so does all that's left of an offer.
  claim if succeeds {
    @paid()
      <= old @paid() + basket.customer_price(added) - repricing.full_refunds(old @kept, numbers)
  }

  claim repricing.waives_only_for_losses(@kept, old @kept, numbers)
  claim @charged >= old @charged and @refunded >= old @refunded

  // Later returns are limited to what the worker has today, counting what this receipt uses.
  claim if succeeds {
    @latest_limit_amounts == (old allowance).remaining().plus(old @used)
  }

  // The lines that were there already stay within what the worker had when they were bought.
  claim if succeeds {
    @earlier_limits == old @earlier_limits + [(old self).latest_limit()]
  }

  // The allowance moves by just as much as the receipt's use of it.
  claim allowance.earned == old allowance.earned
  claim allowance.used.general - @used.general == old (allowance.used.general - @used.general)
  claim allowance.used.workwear - @used.workwear == old (allowance.used.workwear - @used.workwear)
  claim if succeeds { is_redrawn(old self, self, old allowance, allowance) }
  claim allowance.expired().covers((old allowance).expired())

  @check_kept(numbers)
  proof stays_in_order(self, numbers, added)
  returned = @items_on(numbers)
  budget = Budget {
    total: allowance.remaining().plus(@used),
    limits: @earlier_limits + [@latest_limit()],
  }

  kept = repricing.reprice(@kept, numbers, added, budget)

  // Repricing changes the discounts, and not the items.
  prove items_of(kept) == items_of(@kept).filter(item => not numbers.has(item.line)) + added

  // The rest of the items are the returned ones.
  prove returned == items_of(@kept).filter(item => numbers.has(item.line))

  difference = pricing.total(kept) - @paid()
  used = pricing.allowance_used(kept)
  used_by_close = @redraw(used, edit allowance)
  self = Receipt {
    ..self,
    kept,
    returned: @returned + returned,
    charged: @charged + max(difference, 0),
    refunded: @refunded + max(-difference, 0),
    used,
    latest_limit_amounts: budget.total,
    earlier_limits: budget.limits,
    used_by_close,
  }
}
