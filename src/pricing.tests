import ./samples { excluded, in_offer, item, numbered, on_sale, three_for, three_for_two, workwear }

// Returns what each line costs, and how much of the general allowance they use.
fn outcome(items: [Item], general: Cents, for_workwear: Cents = 0) -> (List<Int>, Int) {
  lines = price(numbered(items), Amounts { general, workwear: for_workwear })
  (lines.map(line => line.paid()), allowance_used(lines).general)
}

test "an item gets the better of its sale price and the staff discount" {
  expect outcome([on_sale(1000, 701)], 5000) == ([700], 300)
  expect outcome([on_sale(1000, 700)], 5000) == ([700], 0)
  expect outcome([on_sale(1000, 600)], 5000) == ([600], 0)
}

test "the discount stops where the allowance runs out" {
  expect outcome([item(1000), item(1000), item(1000)], 400) == ([700, 900, 1000], 400)
  expect outcome([on_sale(1000, 800)], 150) == ([800], 0)
}

test "the allowance goes first where there's no public saving, in any order of scanning" {
  expect outcome([on_sale(1000, 750), item(1000)], 300) == ([750, 700], 300)
  expect outcome([item(1000), on_sale(1000, 750)], 300) == ([700, 750], 300)
}

test "neither allowance makes up for the other" {
  expect outcome([workwear(1000), item(1000)], 5000, for_workwear: 200) == ([800, 700], 300)
  expect outcome([workwear(1000), item(1000)], 0, for_workwear: 5000) == ([500, 1000], 0)
}

test "an excluded brand keeps its public offers" {
  expect outcome([excluded(1000), Item { ..excluded(1000), sale_price: 900 }], 5000)
    == ([1000, 900], 0)
  expect outcome(in_offer(three_for(2400), List.filled(3, excluded(1000))), 5000)
    == ([800, 800, 800], 0)
}

test "a bundle gets the better of its offer and the staff discount" {
  shirts = List.filled(3, item(1000))
  expect outcome(in_offer(three_for_two(), shirts), 5000) == ([666, 667, 667], 0)
  expect outcome(in_offer(three_for(2400), shirts), 5000) == ([700, 700, 700], 900)
  expect outcome(in_offer(three_for(2400), shirts), 600) == ([800, 800, 800], 0)
  expect outcome(in_offer(three_for(2400), shirts), 601) == ([700, 700, 999], 601)
}

test "inside a bundle too, the allowance goes first where there's no public saving" {
  items = [on_sale(2000, 1500), item(1000), item(1000)]
  expect outcome(in_offer(three_for(3300), items), 600) == ([1500, 700, 700], 600)
}

test "what's left over from a bundle is a group of its own" {
  expect outcome(in_offer(three_for_two(), List.filled(4, item(900))), 5000)
    == ([600, 600, 600, 630], 270)
}

test "free items and an empty basket cost nothing" {
  expect outcome(in_offer(three_for(0), List.filled(3, item(0))), 5000) == ([0, 0, 0], 0)
  expect outcome([], 5000) == ([], 0)
}

test "every item comes back on its own line" (items: List<Item>, budget: Amounts) {
  expect price(numbered(items), budget).map(line => line.item) == numbered(items)
}

test "an offer's saving is shared in proportion to what each line costs" {
  // The exact shares of 1001 are 500.5, 333.67 and 166.83, so the last two get the spare cents.
  items = [excluded(3000), Item { ..excluded(9000), sale_price: 2000 }, excluded(1000)]
  lines = price(numbered(in_offer(three_for(4999), items)), Amounts {})
  expect lines.map(line => Int(line.offer_discount)) == [500, 334, 167]
}

test "a waived amount is shared in proportion to what each line costs" {
  lines = price(numbered([item(0), on_sale(9000, 1000), item(3000)]), Amounts { general: 900 })
  expect waive_above(lines, 2100).map(line => Int(line.waived)) == [0, 323, 677]
}
