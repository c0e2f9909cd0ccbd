// Which seasons a receipt's use of allowance counts in.
part of receipt

// How much of what it uses counts in this season and those before it. `used_by_close` has that for
// each season from the sale's on, if it had closed by the time that the receipt last changed.
pub fn Receipt.used_through(self, season: Season) -> Amounts {
  if season < @season { return Amounts {} }
  @used_by_close.get(season - @season) else @used
}

// Each closed season keeps what the receipt drew on it, unless the later ones have given back all
// of theirs. The allowance's use in each season has moved by just as much as the receipt's.
pub spec fn is_redrawn(before: Receipt, after: Receipt, had: Allowance, has: Allowance) -> Bool {
  has.has_same_closes(had) and every season in 1..had.open_season() {
    (drew, draws) = (before.used_through(season), after.used_through(season))
    (was, now) = (had.through(season), has.through(season))
    draws == drew.at_most(after.used)
      and now.earned == was.earned
      and now.used.general - draws.general == was.used.general - drew.general
      and now.used.workwear - draws.workwear == was.used.workwear - drew.workwear
  }
}

// Moves the allowance to match the receipt's new use of it, and returns its new `used_by_close`.
fn Receipt.redraw(self, used: Amounts, edit allowance: Allowance) -> List<Amounts> {
  require @season <= allowance.open_season()

  by_close = List.filled_by(allowance.closes.size, at => @used_through(at + 1))
  allowance = allowance.redraw(@used, by_close, used)
  by_close[@season - 1..].map(amounts => amounts.at_most(used))
}
