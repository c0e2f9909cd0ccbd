// A close is final, and what expired at it is never spent.
part of state

inline fn closes_are_final(before: State, after: State) -> Bool {
  after.seasons.all_changes(before.seasons, (number, was, _) => {
    was is none and number == before.open_season()
  })
}

inline fn closed_seasons_gain_nothing(before: State, after: State) -> Bool {
  open_season = before.open_season()
  after.shifts.all_new_values(before.shifts, shift => shift.season, season => season == open_season)
    and after.purchases.all_changes(before.purchases, (_, was, now) => {
      later = now?.receipt else return true
      every season in 1..open_season {
        (was?.receipt.used_through(season) else Amounts {}).covers(later.used_through(season))
      }
    })
}

inline fn closes_apply(before: State, after: State) -> Bool {
  after.allowances.all_changes(before.allowances, (worker, was, now) => {
    now is some(later) and before.has_every_close(worker, was, later)
  })
}

// An allowance has to know of every close, or it could spend what expired at the ones it missed.
fn State.has_every_close(self, worker: Str, earlier: Allowance?, later: Allowance) -> Bool {
  later.open_season() == @open_season() and every at, close in later.closes {
    close.carry_over
      == (earlier?.closes.get(at)?.carry_over else carry_over(@seasons, worker, at + 1))
  }
}

// Any allowance that's saved has every close, and no receipt draws more on a closed season. It's
// opaque so that the proofs of the other rules don't go through the seasons too.
spec fn respects_closes(before: State, after: State) -> Bool {
  opaque
  (every worker: Text {
    (was, now) = (before.allowances.row(worker), after.allowances.row(worker))
    now == was or (now is some(later) and knows_closes(later, was, before.seasons, worker))
  })
    and every id: Text {
      every season in 1..before.open_season() {
        had = before.purchases.row(id)?.receipt.used_through(season) else Amounts {}
        had.covers(after.purchases.row(id)?.receipt.used_through(season) else Amounts {})
      }
    }
}

spec fn knows_closes(later: Allowance, earlier: Allowance?, seasons: Seasons, worker: Str) -> Bool {
  later.closes.size == seasons.size() and every at, close in later.closes {
    match earlier?.closes.get(at) {
      some(known) => close.carry_over == known.carry_over
      none => is_carry_over(close.carry_over, seasons, worker, at + 1)
    }
  }
}
