// A worker's allowance: how much staff discount they have earned, how much of it they've used, and
// how much expired as each season closed.
part season_rules

import json { Json }
import server/store
import ./policy { Pot }

// An amount of money, in cents.
pub type Cents = Int where 0 <= it

// An amount for each of the two allowances. Workwear is clothing that's worn at work.
pub data Amounts is Json { general: Cents = 0, workwear: Cents = 0 }

pub fn Amounts.plus(self, other: Amounts) -> Amounts {
  Amounts { general: @general + other.general, workwear: @workwear + other.workwear }
}

pub fn Amounts.minus(self, other: Amounts) -> Amounts {
  require @covers(other)

  Amounts { general: @general - other.general, workwear: @workwear - other.workwear }
}

pub fn Amounts.at_most(self, limit: Amounts) -> Amounts {
  Amounts { general: min(@general, limit.general), workwear: min(@workwear, limit.workwear) }
}

pub fn Amounts.covers(self, other: Amounts) -> Bool {
  other.general <= @general and other.workwear <= @workwear
}

pub type Season = Int where 1 <= it

// These add up every season from the first to some later one. So a season in which nothing happened
// has the same `earned` and `used` as the one before it.
pub data Totals {
  earned: Amounts = Amounts {},
  used: Amounts = Amounts {},
  expired: Amounts = Amounts {},
}

// `carry_over` is the most that this worker could carry on from the season.
pub data Close { totals: Totals, carry_over: Amounts }

// The totals after this many closes. Allowance's claims call this, so it mustn't be able to panic.
fn totals_after(closes: [Close], count: Size) -> Totals {
  closes.get(count - 1)?.totals else Totals {}
}

// `earned` and `used` cover all seasons. The season after the last of `closes` is open.
pub type Allowance {
  pub readonly earned: Amounts = Amounts {},
  pub readonly used: Amounts = Amounts {},
  pub readonly closes: List<Close> = [],
}
  // allow(slow-guard): it's a few comparisons for each season
  claim every at in 0..@closes.size { @closes[at].follows(totals_after(@closes, at)) }
  claim totals_after(@closes, @closes.size).can_reach(@earned, @used)

pub Allowance is store.Row

pub fn Allowance.empty() -> Allowance { Allowance {} }

pub fn Allowance.open_season(self) -> Season { @closes.size + 1 }

pub fn Allowance.expired(self) -> Amounts { totals_after(@closes, @closes.size).expired }

pub fn Allowance.remaining(self) -> Amounts { @earned.minus(@used).minus(@expired()) }

// The totals up to the end of this season, or up to now if it hasn't closed.
pub fn Allowance.through(self, season: Season) -> Totals {
  if season <= @closes.size { return @closes[season - 1].totals }
  Totals { earned: @earned, used: @used, expired: @expired() }
}

pub fn Allowance.spend(take self, amounts: Amounts) -> Allowance {
  proved require @remaining().covers(amounts)

  Allowance { ..self, used: @used.plus(amounts) }
}

pub fn Allowance.with_shift(take self, earned: Amounts) -> Allowance {
  Allowance { ..self, earned: @earned.plus(earned) }
}

// Closes the open season. What remains is carried on, up to `carry_over`, and the rest expires.
pub fn Allowance.close(edit self, carry_over: Amounts) {
  claim @earned == old @earned and @used == old @used
  claim @closes == old @closes + [Close { totals: @through(old @open_season()), carry_over }]
  claim @remaining() == (old self).remaining().at_most(carry_over)

  expired = @earned.minus(@used).minus(@remaining().at_most(carry_over))
  @closes.push(Close { totals: Totals { earned: @earned, used: @used, expired }, carry_over })
}

// Moves on to these totals in the open season, or returns false if that would overdraw it.
fn Allowance.advance(edit self, earned: Amounts, used: Amounts) -> Bool {
  require earned.covers(@earned) and used.covers(@used)

  if not earned.covers(used.plus(@expired())) { return false }
  @earned = earned
  @used = used
  true
}

// Works out again what expired at each of these closes. Returns none if some season would have used
// more than it carried in and earned.
fn reworked(closes: [Close], earned: Amounts, used: Amounts) -> Allowance? {
  claim if result is some(made) {
    made.earned == earned
      and made.used == used
      and made.closes.size == closes.size
      and every at in 0..closes.size { made.closes[at].is_rework_of(closes[at]) }
  }

  var allowance = Allowance {}
  for close in closes {
    if not allowance.advance(close.totals.earned, close.totals.used) { return none }
    allowance.close(close.carry_over)
  }

  if allowance.advance(earned, used) { allowance } else { none }
}

// Takes back what a shift earned in this season. Returns none if it's already used.
pub fn Allowance.without_shift(self, season: Season, earned: Amounts) -> Allowance? {
  require season <= @open_season()
  claim if result is some(made) { made.is_without_shift(self, season, earned) }

  closes = List.filled_by(@closes.size, at => {
    var close = @closes[at]
    if at + 1 >= season { close.totals.earned = close.totals.earned.minus(earned) }
    close
  })

  reworked(closes, @earned.minus(earned), @used)
}

// Changes one receipt's use from `before` to `after`. `by_close` is how much of `before` counts in
// the seasons up to each close. A fall comes off the latest of them first, so none keeps more than
// `after`, and a rise counts in the open season.
pub fn Allowance.redraw(self, before: Amounts, by_close: [Amounts], after: Amounts) -> Allowance {
  require by_close.size == @closes.size
  claim result.earned == @earned and result.has_same_closes(self)
  claim every pot: Pot {
    result.used.of(pot) == @used.of(pot) - before.of(pot) + after.of(pot)
  }

  claim every at in 0..@closes.size {
    (was, now) = (@closes[at].totals, result.closes[at].totals)
    now.earned == was.earned and every pot: Pot {
      now.used.of(pot) == was.used.of(pot) - max(by_close[at].of(pot) - after.of(pot), 0)
    }
  }

  // Nothing that had expired comes back.
  claim result.expired().covers(@expired())

  closes = List.filled_by(@closes.size, at => {
    var close = @closes[at]
    close.totals.used = close.totals.used.minus(by_close[at]).plus(by_close[at].at_most(after))
    close
  })

  reworked(closes, @earned, @used.minus(before).plus(after))
    else panic("a receipt rises by no more than what remains")
}

// One season of an allowance. `left` is what's carried on, or what remains if the season is open.
pub data Row is Json {
  carried_in: Amounts = Amounts {},
  earned: Amounts = Amounts {},
  used: Amounts = Amounts {},
  expired: Amounts = Amounts {},
  left: Amounts = Amounts {},
}

pub fn Row.plus(self, other: Row) -> Row {
  Row {
    carried_in: @carried_in.plus(other.carried_in),
    earned: @earned.plus(other.earned),
    used: @used.plus(other.used),
    expired: @expired.plus(other.expired),
    left: @left.plus(other.left),
  }
}

fn Totals.left(self) -> Amounts { @earned.minus(@used).minus(@expired) }

pub fn Allowance.row(self, season: Season) -> Row {
  require season <= @open_season()
  claim result.balances(:general) and result.balances(:workwear)

  // It starts with what the season before it had left.
  claim every pot: Pot {
    result.carried_in.of(pot) == if season == 1 { 0 } else { @left_after(season - 1, pot) }
      and result.left.of(pot) == @left_after(season, pot)
  }

  // A closed season carries on all that it can, and nothing expires while a season is open.
  claim if season < @open_season() {
    result.left == result.left.plus(result.expired).at_most(@closes[season - 1].carry_over)
  } else {
    result.expired == Amounts {} and result.left == @remaining()
  }

  (before, after) = (totals_after(@closes, season - 1), @through(season))
  Row {
    carried_in: before.left(),
    earned: after.earned.minus(before.earned),
    used: after.used.minus(before.used),
    expired: after.expired.minus(before.expired),
    left: after.left(),
  }
}
