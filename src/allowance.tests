fn general(cents: Cents) -> Amounts { Amounts { general: cents } }

fn earning(cents: Cents) -> Allowance { Allowance.empty().with_shift(general(cents)) }

// Each season's general row, oldest first.
fn Allowance.rows(self) -> List<(Int, Int, Int, Int, Int)> {
  List.filled_by(@open_season(), at => {
    Row { carried_in, earned, used, expired, left } = @row(at + 1)
    (carried_in.general, earned.general, used.general, expired.general, left.general)
  })
}

test "each allowance has its own remainder" {
  allowance = Allowance {
    earned: Amounts { general: 500, workwear: 300 },
    used: Amounts { general: 500, workwear: 100 },
  }

  expect allowance.remaining() == Amounts { general: 0, workwear: 200 }
}

test "a close carries on what's left, up to the carry-over, and the rest expires" {
  (carry_over, left) = each((0, 0), (69, 69), (70, 70), (71, 70))
  var allowance = earning(100).spend(general(30))
  allowance.close(general(carry_over))
  expect allowance.rows() == [(0, 100, 30, 70 - left, left), (left, 0, 0, 0, left)]
  expect allowance.remaining() == general(left) and allowance.expired() == general(70 - left)
}

test "each allowance has its own carry-over" {
  var allowance = Allowance.empty().with_shift(Amounts { general: 10, workwear: 50 })
  allowance.close(Amounts { general: 40, workwear: 20 })
  expect allowance.remaining() == Amounts { general: 10, workwear: 20 }
}

test "a larger carry-over doesn't bring back what has expired" {
  var allowance = earning(100)
  for carry_over in [10, 500] { allowance.close(general(carry_over)) }
  expect allowance.rows() == [(0, 100, 0, 90, 10), (10, 0, 0, 0, 10), (10, 0, 0, 0, 10)]
}

test "a shift that's withdrawn comes out of what expired, and then of what was carried on" {
  var allowance = earning(60)
  allowance.close(general(30))
  allowance = allowance.spend(general(25))
  expect allowance.without_shift(1, general(20))?.rows() == [(0, 40, 0, 10, 30), (30, 0, 25, 0, 5)]
  expect allowance.without_shift(1, general(35))?.rows() == [(0, 25, 0, 0, 25), (25, 0, 25, 0, 0)]
  expect allowance.without_shift(1, general(36)) is none
}

test "a later season's shifts can't make up for one that's withdrawn" {
  var allowance = earning(20).spend(general(15))
  allowance.close(general(30))
  allowance = allowance.with_shift(general(40))
  expect allowance.without_shift(1, general(20)) is none
  expect allowance.without_shift(2, general(40))?.rows() == [(0, 20, 15, 0, 5), (5, 0, 0, 0, 5)]
}
