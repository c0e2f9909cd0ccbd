// A worker's allowance matches their shifts and receipts, in all and in each closed season.
part of state

inline fn earned_adds_up(before: State, after: State) -> Bool {
  earned_matches(before, after, none, amounts => amounts.general)
    and earned_matches(before, after, none, amounts => amounts.workwear)
}

inline fn used_adds_up(before: State, after: State) -> Bool {
  used_matches(before, after, none, amounts => amounts.general)
    and used_matches(before, after, none, amounts => amounts.workwear)
}

inline fn closed_seasons_add_up(before: State, after: State) -> Bool {
  every season in 1..before.open_season() {
    earned_matches(before, after, season, amounts => amounts.general)
      and used_matches(before, after, season, amounts => amounts.general)
      and earned_matches(before, after, season, amounts => amounts.workwear)
      and used_matches(before, after, season, amounts => amounts.workwear)
  }
}

// These two compare the seasons up to `last`, or all of them if it's none. `part` picks one of the
// two allowances.
inline fn earned_matches(
  before: State,
  after: State,
  last: Season?,
  part: pure fn(Amounts) -> Int,
) -> Bool {
  after.shifts.totals_match(
    before.shifts,
    key: shift => shift.worker,
    amount: shift => if last is some(season) and shift.season > season {
      0
    } else {
      part(shift.earned)
    },
    totals: after.allowances,
    totals_before: before.allowances,
    total: allowance => match last {
      some(season) => part(allowance.through(season).earned)
      none => part(allowance.earned)
    },
  )
}

inline fn used_matches(
  before: State,
  after: State,
  last: Season?,
  part: pure fn(Amounts) -> Int,
) -> Bool {
  after.purchases.totals_match(
    before.purchases,
    key: purchase => purchase.worker,
    amount: purchase => match last {
      some(season) => part(purchase.receipt.used_through(season))
      none => part(purchase.receipt.used)
    },
    totals: after.allowances,
    totals_before: before.allowances,
    total: allowance => match last {
      some(season) => part(allowance.through(season).used)
      none => part(allowance.used)
    },
  )
}
