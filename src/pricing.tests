import random
import ./history
import ./policy
import ./products { FloorLevel, item_of, PriceTag, Product, Sort }
import ./samples {
  excluded, in_offer, item, numbered, on_sale, three_for, three_for_two, two_for, with_floor,
  workwear,
}
import ./values { Label, Percent, Price }

// Returns what each line costs, and how much of the general allowance they use.
fn outcome(items: [Item], general: Cents, for_workwear: Cents = 0) -> (List<Int>, Int) {
  lines = price(numbered(items), Budget { total: Amounts { general, workwear: for_workwear } })
  (lines.map(line => line.paid()), allowance_used(lines).general)
}

test "an item gets the better of its sale price and the staff discount" {
  expect outcome([on_sale(1000, 701)], 5000) == ([700], 300)
  expect outcome([on_sale(1000, 700)], 5000) == ([700], 0)
  expect outcome([on_sale(1000, 600)], 5000) == ([600], 0)
}

test "the discount stops where the allowance runs out" {
  expect outcome([item(1000), item(1000), item(1000)], 400) == ([700, 900, 1000], 400)
  expect outcome([on_sale(1000, 800)], 150) == ([800], 0)
}

test "the discount stops at an item's floor, and the rest of the allowance goes to other items" {
  expect outcome([with_floor(item(1000), 700)], 5000) == ([700], 300)
  expect outcome([with_floor(item(1000), 701)], 5000) == ([701], 299)
  expect outcome([with_floor(item(1000), 1000)], 5000) == ([1000], 0)
  expect outcome([with_floor(workwear(1000), 800)], 0, for_workwear: 5000) == ([800], 0)
  expect outcome([with_floor(item(3000), 2800), item(1000)], 400) == ([2800, 800], 400)
}

test "a sale price or an offer may go below a floor, and then uses no allowance" {
  expect outcome([with_floor(on_sale(1000, 750), 800)], 5000) == ([750], 0)
  pair = List.filled(2, with_floor(item(1000), 800))
  expect outcome(in_offer(two_for(1500), pair), 5000) == ([750, 750], 0)
}

test "the allowance goes first where there's no public saving, in any order of scanning" {
  expect outcome([on_sale(1000, 750), item(1000)], 300) == ([750, 700], 300)
  expect outcome([item(1000), on_sale(1000, 750)], 300) == ([700, 750], 300)
}

test "a tie for the allowance is settled by the items' terms, and by line only if they're alike" {
  pair = in_offer(two_for(1000), [item(500), item(500)])
  expect outcome(pair + [item(1000)], 300) == ([500, 500, 700], 300)
  expect outcome([on_sale(20_000, 15_999), on_sale(20_000, 16_000)], 6000)
    == ([15_999, 14_000], 6000)
  expect outcome(in_offer(two_for(1000), [item(900)]) + [item(900)], 270) == ([630, 900], 270)
}

test "public savings are compared in whole hundredths of a percent, rounded down" {
  jumper = on_sale(6000, 5400)
  expect outcome([on_sale(17_999, 16_199), jumper], 2000) == ([15_999, 5400], 2000)
  expect outcome([on_sale(17_999, 16_198), jumper], 2000) == ([15_999, 5400], 2000)
  expect outcome([on_sale(17_999, 16_197), jumper], 2000) == ([16_197, 4200], 1800)
}

test "of items that are otherwise alike, the one that its floor limits least goes first" {
  plain = on_sale(1000, 900)
  expect outcome([with_floor(plain, 850), plain], 300) == ([900, 700], 300)
  expect outcome([with_floor(plain, 700), plain], 300) == ([700, 900], 300)
}

// An exchange after a change of policy puts two rates on one receipt.
test "without floors, the earlier line goes first even if its rate is different" {
  later = Item { ..item(1000), staff_rate: policy.StaffRate { pot: :general, percent: 10 } }
  expect outcome([item(1000), later], 300) == ([700, 1000], 300)
  expect outcome([later, item(1000)], 300) == ([900, 800], 300)
}

test "neither allowance makes up for the other" {
  expect outcome([workwear(1000), item(1000)], 5000, for_workwear: 200) == ([800, 700], 300)
  expect outcome([workwear(1000), item(1000)], 0, for_workwear: 5000) == ([500, 1000], 0)
}

test "an excluded brand keeps its public offers" {
  expect outcome([excluded(1000), Item { ..excluded(1000), sale_price: 900 }], 5000)
    == ([1000, 900], 0)
  expect outcome(in_offer(three_for(2400), List.filled(3, excluded(1000))), 5000)
    == ([800, 800, 800], 0)
}

test "a bundle gets the better of its offer and the staff discount" {
  shirts = List.filled(3, item(1000))
  expect outcome(in_offer(three_for_two(), shirts), 5000) == ([666, 667, 667], 0)
  expect outcome(in_offer(three_for(2400), shirts), 5000) == ([700, 700, 700], 900)
  expect outcome(in_offer(three_for(2400), shirts), 600) == ([800, 800, 800], 0)
  expect outcome(in_offer(three_for(2400), shirts), 601) == ([700, 700, 999], 601)
}

test "inside a bundle too, the allowance goes first where there's no public saving" {
  items = [on_sale(2000, 1500), item(1000), item(1000)]
  expect outcome(in_offer(three_for(3300), items), 600) == ([1500, 700, 700], 600)
}

test "what's left over from a bundle is a group of its own" {
  expect outcome(in_offer(three_for_two(), List.filled(4, item(900))), 5000)
    == ([600, 600, 600, 630], 270)
}

test "free items and an empty basket cost nothing" {
  expect outcome(in_offer(three_for(0), List.filled(3, item(0))), 5000) == ([0, 0, 0], 0)
  expect outcome([], 5000) == ([], 0)
}

test "every item comes back on its own line" (items: List<Item>, budget: Budget) {
  expect price(numbered(items), budget).map(line => line.item) == numbered(items)
}

test "an offer's saving is shared in proportion to what each line costs" {
  // The exact shares of 1001 are 500.5, 333.67 and 166.83, so the last two get the spare cents.
  items = [excluded(3000), Item { ..excluded(9000), sale_price: 2000 }, excluded(1000)]
  lines = price(numbered(in_offer(three_for(4999), items)), Budget {})
  expect lines.map(line => Int(line.offer_discount)) == [500, 334, 167]
}

// These tie in every way that the order of the allowance can: an item with a bundle, a bundle with
// another, and two sale prices that are a cent apart.
table Tag | price: Int | sale_price: Int {
  small   | 5000       | 5000
  medium  | 10_000     | 10_000
  reduced | 10_000     | 8000
  large   | 20_000     | 20_000
  cleared | 20_000     | 16_000
  cut     | 20_000     | 15_999
}

Tag is PriceTag {
  fn terms(self) -> (Label, Price, Price) { (@name, @price, @sale_price) }
}

table Promotion | offer: basket.Offer? {
  no_offer      | none
  two_for_120   | two_for(12_000)
  two_for_160   | two_for(16_000)
  three_for_two | three_for_two()
}

// A floor, as a percentage of the price. The lower ones only limit the discount on workwear.
table Floor   | percent: Int {
  no_floor    | 0
  low         | 60
  middle      | 70
  high        | 85
  whole_price | 100
}

Floor is FloorLevel {
  fn percent_of_price(self) -> Percent { @percent }
}

type Drawn = Product<Tag, Promotion, Floor>
type Products = List<Drawn> where it.size <= 10

fn to_item(product: Drawn) -> Item { item_of(product, product.promotion.offer) }

fn expect_same_in_both_orders(items: [Item], reordered: [Item]) {
  for general in 0..=15_000 by 1500 {
    for for_workwear in 0..=15_000 by 5000 {
      budget = Budget { total: Amounts { general, workwear: for_workwear } }
      (one, other) = (price(numbered(items), budget), price(numbered(reordered), budget))
      expect total(one) == total(other) and allowance_used(one) == allowance_used(other)
    }
  }
}

test "the order of scanning changes neither a sale's total nor the allowance that it uses" (
  products: Products,
  seed: u64,
) {
  items = products.map(to_item)
  var shuffled = copy items, rng = random.new(seed)
  rng.shuffle(edit shuffled)
  expect_same_in_both_orders(items, shuffled)
  expect_same_in_both_orders(items, items.reversed())
}

// A drawn basket seldom has two groups that tie, so this tries a drawn pair beside every product.
test "nor does it matter whether a product is scanned before a bundle or after it" (
  first: Drawn,
  second: Drawn,
) {
  pair: List<Item> = [to_item(first), item_of(second, first.promotion.offer)]
  for tag in Tag.all {
    for sort in Sort.all {
      other: List<Item> = [item_of(Product { ..first, tag, sort }, none)]
      expect_same_in_both_orders(other + pair, pair + other)
    }
  }
}

test "nor does the order of items that differ only in their floors" (
  product: Drawn,
  floors: [Floor; 4],
) {
  items = floors.map(floor => to_item(Product { ..product, floor }))
  for at in 1..items.size { expect_same_in_both_orders(items, items[at..] + items[..at]) }
}

test "a floor that the discount doesn't reach changes no line" (products: Products, total: u16) {
  plain = products.map(product => Item { ..to_item(product), floor_price: 0 })
  floored = List.filled_by(plain.size, at => with_floor(plain[at], plain[at].price / (at + 2)))
  expect outcome(floored, total, total) == outcome(plain, total, total)
}

data StaffTerms { rate: policy.StaffRate?, floor: Percent }
type Offered = List<StaffTerms> where it.size <= 7

// This doesn't use the order of bundling, and tries what a worker might ask for instead.
test "with enough allowance, no other way to bundle items at one price would cost a worker less" (
  tag: Tag,
  offered: Offered,
) {
  offer = each(two_for(6000), two_for(16_000), three_for(20_000), three_for_two())
  items = numbered(in_offer(offer, offered.map(terms => Item {
    ..on_sale(tag.price, tag.sale_price),
    staff_rate: terms.rate,
    floor_price: tag.price * terms.floor / 100,
  })))

  enough = Budget { total: Amounts { general: 1_000_000, workwear: 1_000_000 } }
  size = if offer.code == "two" { 2 } else { 3 }
  for at in 0..items.size {
    turned = items[at..] + items[..at]
    bundled_otherwise = turned.chunks(size).list().flat_map(part => price(part, enough))
    expect total(price(items, enough)) <= total(bundled_otherwise)
  }
}

test "an offer that saves an ordinary customer nothing changes no line of a sale" (
  offered: Products,
  others: Products,
) {
  plain = offered.map(product => item_of(product, none))
  rest = others.map(to_item)
  quantity = each(2, 3)
  dearest = plain.map(loose => Int(loose.sale_price)).sorted().last_items(quantity).sum()
  deal: basket.Deal = each(
    :fixed_price(basket.FixedPrice { quantity, price: dearest }),
    :fixed_price(basket.FixedPrice { quantity, price: dearest + 1000 }),
    :cheapest_off(basket.CheapestOff { quantity, percent: 0 }),
  )

  with_offer = in_offer(basket.Offer { code: "useless", deal }, plain) + rest
  expect basket.ordinary_price(with_offer) == basket.ordinary_price(plain + rest)
  for amount in 0..=15_000 by 1500 {
    budget = Budget { total: Amounts { general: amount, workwear: amount } }
    expect price(numbered(with_offer), budget).map(history.figures)
      == price(numbered(plain + rest), budget).map(history.figures)
  }
}
