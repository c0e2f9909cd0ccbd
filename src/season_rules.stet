// The rules for seasons, written out from NOTES.md for claims to use.
part of allowance

pub spec fn Amounts.of(self, pot: Pot) -> Int {
  match pot {
    :general => @general
    :workwear => @workwear
  }
}

// A season that starts from these totals can end with this much earned and used in all. It earns
// and uses no less than nothing, and doesn't spend what had expired.
spec fn Totals.can_reach(self, earned: Amounts, used: Amounts) -> Bool {
  earned.covers(@earned)
    and used.covers(@used)
    and used.general + @expired.general <= earned.general
    and used.workwear + @expired.workwear <= earned.workwear
}

// What a season had left over its carry-over has expired, and nothing else has since `before`.
spec fn Close.expires_excess(self, before: Totals, pot: Pot) -> Bool {
  had_left = @totals.earned.of(pot) - @totals.used.of(pot) - before.expired.of(pot)
  @totals.expired.of(pot) == before.expired.of(pot) + max(had_left - @carry_over.of(pot), 0)
}

spec fn Close.follows(self, before: Totals) -> Bool {
  before.can_reach(@totals.earned, @totals.used)
    and @expires_excess(before, :general)
    and @expires_excess(before, :workwear)
}

// They differ at most in what expired.
spec fn Close.is_rework_of(self, other: Close) -> Bool {
  @totals.earned == other.totals.earned
    and @totals.used == other.totals.used
    and @carry_over == other.carry_over
}

// The same seasons are closed, with the same carry-overs.
pub spec fn Allowance.has_same_closes(self, other: Allowance) -> Bool {
  @closes.size == other.closes.size
    and every at in 0..@closes.size { @closes[at].carry_over == other.closes[at].carry_over }
}

// More seasons may have closed since `earlier`, but nothing has been earned or used.
pub spec fn Allowance.continues(self, earlier: Allowance) -> Bool {
  @earned == earlier.earned
    and @used == earlier.used
    and @closes.size >= earlier.closes.size
    and every at, close in @closes {
      if at < earlier.closes.size {
        close == earlier.closes[at]
      } else {
        close.totals.earned == @earned and close.totals.used == @used
      }
    }
}

// The shift's season has earned that much less, and each season has used what it had.
spec fn Allowance.is_without_shift(self, before: Allowance, from: Season, earned: Amounts) -> Bool {
  @has_same_closes(before) and every season: Season {
    (was, now) = (before.through(season), @through(season))
    now.used == was.used and every pot: Pot {
      now.earned.of(pot) == was.earned.of(pot) - if season >= from { earned.of(pot) } else { 0 }
    }
  }
}

pub spec fn Row.balances(self, pot: Pot) -> Bool {
  @carried_in.of(pot) + @earned.of(pot) == @used.of(pot) + @expired.of(pot) + @left.of(pot)
}

spec fn Allowance.left_after(self, season: Season, pot: Pot) -> Int {
  totals = @through(season)
  totals.earned.of(pot) - totals.used.of(pot) - totals.expired.of(pot)
}

// An allowance depends only on what each season has earned and used, and on the carry-overs. So a
// receipt that no longer uses anything has left no trace, whatever it used at the time of a close.
pub proof fn has_no_memory(one: Allowance, other: Allowance) {
  require one.earned == other.earned, one.used == other.used, one.closes.size == other.closes.size
  require every at in 0..one.closes.size { one.closes[at].is_rework_of(other.closes[at]) }
  claim one == other

  prove every count in 0..=one.closes.size {
    totals_after(one.closes, count) == totals_after(other.closes, count)
  }
}
