// How much allowance the lines of a receipt may use. A limit is what the worker had at a sale or an
// exchange, and the receipt keeps it. A budget is what one round of pricing may spend, and is never
// saved.
part proofs/budget

import ./allowance { Amounts }
import ./basket { Item }
import ./policy { Pot }
import ./pricing { Line }

// The lines from `first` to `last` were bought at one time, when the worker had these amounts.
pub data Limit { first: Int, last: Int, amounts: Amounts }

pub fn Limit.applies_to(self, item: Item) -> Bool { @first <= item.line <= @last }

// How much of one allowance is used by those of the lines that this applies to.
pub spec fn Limit.drawn(self, lines: [Line], pot: Pot) -> Int {
  claim 0 <= result <= lines.sum(line => line.drawn(pot))

  lines.sum(line => if @applies_to(line.item) { line.drawn(pot) } else { 0 })
}

pub spec fn Limit.allows(self, lines: [Line]) -> Bool {
  @drawn(lines, :general) <= @amounts.general and @drawn(lines, :workwear) <= @amounts.workwear
}

fn Limit.used_by(self, lines: [Line]) -> Amounts {
  claim result.general == @drawn(lines, :general) and result.workwear == @drawn(lines, :workwear)

  Amounts {
    general: lines.sum(line => if @applies_to(line.item) { Int(line.drawn(:general)) } else { 0 }),
    workwear: lines.sum(line => if @applies_to(line.item) {
      Int(line.drawn(:workwear))
    } else {
      0
    }),
  }
}

// `total` is for all of the lines together, and some of them may have a limit of their own too.
pub data Budget { total: Amounts = Amounts {}, limits: List<Limit> = [] }

pub spec fn Budget.allows(self, lines: [Line]) -> Bool {
  lines.sum(line => line.drawn(:general)) <= @total.general
    and lines.sum(line => line.drawn(:workwear)) <= @total.workwear
    and every limit in @limits { limit.allows(lines) }
}

// The most that this item may use.
pub fn Budget.available(self, item: Item) -> Amounts {
  claim @total.covers(result)
  claim every limit in @limits {
    if limit.applies_to(item) { limit.amounts.covers(result) }
  }

  claim result.general == @total.general
    or @limits.any(limit => limit.applies_to(item) and result.general == limit.amounts.general)
  claim result.workwear == @total.workwear
    or @limits.any(limit => limit.applies_to(item) and result.workwear == limit.amounts.workwear)

  var least = @total
  for limit in @limits {
    if limit.applies_to(item) { least = least.at_most(limit.amounts) }
  }

  least
}

// This is what remains of `budget` once the lines have taken their staff discounts.
pub spec fn Budget.is_left_of(self, budget: Budget, lines: [Line]) -> Bool {
  @total.general + lines.sum(line => line.drawn(:general)) == budget.total.general
    and @total.workwear + lines.sum(line => line.drawn(:workwear)) == budget.total.workwear
    and @limits.size == budget.limits.size
    and every at in 0..@limits.size {
      (left, limit) = (@limits[at], budget.limits[at])
      left.first == limit.first
        and left.last == limit.last
        and left.amounts.general + limit.drawn(lines, :general) == limit.amounts.general
        and left.amounts.workwear + limit.drawn(lines, :workwear) == limit.amounts.workwear
    }
}

pub fn Budget.minus(self, lines: [Line]) -> Budget {
  proved require @allows(lines)
  claim result.is_left_of(self, lines)

  Budget {
    total: @total.minus(pricing.allowance_used(lines)),
    limits: @limits.map(limit => Limit {
      ..limit,
      amounts: limit.amounts.minus(limit.used_by(lines)),
    }),
  }
}

pub spec fn Budget.is_held_by(self, budget: Budget, lines: [Line]) -> Bool {
  @total.general == lines.sum(line => line.drawn(:general))
    and @total.workwear == lines.sum(line => line.drawn(:workwear))
    and @limits.size == budget.limits.size
    and every at in 0..@limits.size {
      (held, limit) = (@limits[at], budget.limits[at])
      held.first == limit.first
        and held.last == limit.last
        and held.amounts.general == limit.drawn(lines, :general)
        and held.amounts.workwear == limit.drawn(lines, :workwear)
    }
}

// Lets other lines use just what these ones do, in total and under each limit.
pub fn Budget.held_by(self, lines: [Line]) -> Budget {
  claim result.is_held_by(self, lines)

  Budget {
    total: pricing.allowance_used(lines),
    limits: @limits.map(limit => Limit { ..limit, amounts: limit.used_by(lines) }),
  }
}
