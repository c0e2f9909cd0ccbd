// The store's terms: what a shift earns, how large the discount is, and which brands it leaves out.
import json { Json }
import ./brands { brand_key }
import ./values { Label, Percent, Price }

pub data Terms { percent: Percent, per_shift: Price }

pub data Policy is Json { general: Terms, workwear: Terms, excluded_brands: List<Label> }

// Which of a worker's two allowances an item draws on.
pub type Pot = general | workwear

pub data StaffRate is Json { pot: Pot, percent: Percent }

// A policy that's ready for looking up many items.
pub type Rates { general: Percent, workwear: Percent, excluded: Set<Text> }

pub fn Policy.rates(self) -> Rates {
  Rates {
    general: @general.percent,
    workwear: @workwear.percent,
    excluded: Set.of(@excluded_brands.map(brand => brand_key(brand))),
  }
}

pub fn Rates.excludes(self, brand: Str) -> Bool { @excluded.has(brand_key(brand)) }

// Returns none if the brand is excluded.
pub fn Rates.for_item(self, brand: Str, is_workwear: Bool) -> StaffRate? {
  if @excludes(brand) { return none }
  if is_workwear { return StaffRate { pot: :workwear, percent: @workwear } }
  StaffRate { pot: :general, percent: @general }
}

// An item has no rate just when the policy lists its brand, in any spelling that has the same key.
// Otherwise it has the policy's percentage for its own allowance.
pub proof fn rates_follow_the_policy(policy: Policy, brand: Label, is_workwear: Bool) {
  spec rate = policy.rates().for_item(brand, is_workwear)
  claim (rate is none) == policy.rates().excludes(brand)
  claim if policy.excluded_brands.has(brand) { rate is none }
  claim (rate is none)
    == policy.excluded_brands.any(listed => brand_key(listed) == brand_key(brand))
  claim if rate is some(found) {
    found
      == if is_workwear {
        StaffRate { pot: :workwear, percent: policy.workwear.percent }
      } else {
        StaffRate { pot: :general, percent: policy.general.percent }
      }
  }
}

test "an item's rate depends on its brand and on whether it's workwear" {
  rates = Policy {
    general: Terms { percent: 30, per_shift: 0 },
    workwear: Terms { percent: 50, per_shift: 0 },
    excluded_brands: ["Hermès Paris"],
  }.rates()

  expect rates.for_item("Acme", false) == StaffRate { pot: :general, percent: 30 }
  expect rates.for_item("Acme", true) == StaffRate { pot: :workwear, percent: 50 }
  spelling = each("Hermès Paris", "HERMÈS PARIS", " hermès  paris ", "Herme\u{300}s Paris")
  expect rates.for_item(spelling, each(false, true)) is none
}
