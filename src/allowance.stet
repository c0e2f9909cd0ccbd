// A worker's allowance: how much staff discount they have earned, and how much of it they've used.
import json { Json }

// An amount of money, in cents.
pub type Cents = Int where 0 <= it

// An amount for each of the two allowances. Workwear is clothing that's worn at work.
pub data Amounts is Json { general: Cents = 0, workwear: Cents = 0 }

pub fn Amounts.plus(self, other: Amounts) -> Amounts {
  Amounts { general: @general + other.general, workwear: @workwear + other.workwear }
}

pub fn Amounts.minus(self, other: Amounts) -> Amounts {
  require @covers(other)

  Amounts { general: @general - other.general, workwear: @workwear - other.workwear }
}

pub fn Amounts.at_most(self, limit: Amounts) -> Amounts {
  Amounts { general: min(@general, limit.general), workwear: min(@workwear, limit.workwear) }
}

pub fn Amounts.covers(self, other: Amounts) -> Bool {
  other.general <= @general and other.workwear <= @workwear
}

pub data Allowance { earned: Amounts = Amounts {}, used: Amounts = Amounts {} }
  where used.general <= earned.general and used.workwear <= earned.workwear

pub fn Allowance.remaining(self) -> Amounts { @earned.minus(@used) }

pub fn Allowance.spend(self, amounts: Amounts) -> Allowance {
  Allowance { earned: @earned, used: @used.plus(amounts) }
}

pub fn Allowance.release(self, amounts: Amounts) -> Allowance {
  Allowance { earned: @earned, used: @used.minus(amounts) }
}

pub fn Allowance.with_shift(self, earned: Amounts) -> Allowance {
  Allowance { earned: @earned.plus(earned), used: @used }
}

// Returns none if the worker has used more than their other shifts earned.
pub fn Allowance.without_shift(self, earned: Amounts) -> Allowance? {
  if not @remaining().covers(earned) { return none }
  Allowance { earned: @earned.minus(earned), used: @used }
}

test "each allowance has its own remainder" {
  allowance = Allowance {
    earned: Amounts { general: 500, workwear: 300 },
    used: Amounts { general: 500, workwear: 100 },
  }

  expect allowance.remaining() == Amounts { general: 0, workwear: 200 }
}
