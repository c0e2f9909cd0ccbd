import ./samples {
  in_offer, item, numbered, on_sale, three_for, three_for_two, two_for, with_floor, workwear,
}
import ./values { Percent }

expect percent_of(105, 10) == 11 and percent_of(104, 10) == 10
expect ordinary_price([]) == 0
expect ordinary_price([item(1000), on_sale(1000, 600)]) == 1600

test "a fixed price covers each whole bundle, and the rest cost their own price" {
  (count, total) = each((2, 1200), (3, 1000), (4, 1600), (6, 2000))
  expect ordinary_price(in_offer(three_for(1000), List.filled(count, item(600)))) == total
}

test "an offer never raises the price" {
  expect ordinary_price(in_offer(three_for(1000), List.filled(3, on_sale(600, 300)))) == 900
}

test "the dearest items are bundled, and the cheapest of those is free" {
  items = [item(100), item(900), on_sale(2000, 500), item(700)]
  expect ordinary_price(in_offer(three_for_two(), items)) == 1700
}

test "of items that cost the same, the one with the best staff rate is left out of the bundle" {
  // Each of these joins a bundle before the next one.
  rates: List<StaffRate?> = [
    none,
    StaffRate { pot: :general, percent: 0 },
    StaffRate { pot: :workwear, percent: 10 },
    StaffRate { pot: :general, percent: 30 },
    StaffRate { pot: :workwear, percent: 30 },
  ]

  at = each(1..rates.size)
  scanned =
    [rates[at], rates[at - 1], rates[at - 1]].map(staff_rate => Item { ..item(100), staff_rate })
  found = groups(numbered(in_offer(two_for(120), scanned)))
  expect found.map(group => group.items.map(bundled => bundled.line)) == [[2, 3], [1]]
}

test "the one with the largest staff discount after its floor is left out, whatever its rate" {
  (items, bundled) = each(
    ([item(100), with_floor(item(100), 80), with_floor(item(100), 90)], [3, 2]),
    ([item(100), item(100), with_floor(item(100), 70)], [1, 2]),
    ([with_floor(workwear(100), 100), item(100), item(100)], [1, 2]),
    ([with_floor(workwear(100), 70), item(100), item(100)], [2, 3]),
  )

  found = groups(numbered(in_offer(two_for(120), items)))
  expect found[0].items.map(each_item => each_item.line) == bundled
}

test "items in different offers aren't bundled" {
  other = each(three_for(900), Offer { ..three_for(1000), code: "other" })
  items = in_offer(three_for(1000), [item(600), item(600)]) + in_offer(other, [item(600)])
  expect ordinary_price(items) == 1800
}

// The rule bundles the dearest first. This doesn't use it, and tries what a customer might instead.
test "no other way to bundle the items would cost a customer less" (
  prices: List<u16>,
  percent: Percent,
  bundle_price: u16,
) {
  quantity = each(2..=4)
  deal: Deal = each(
    :fixed_price(FixedPrice { quantity, price: bundle_price }),
    :cheapest_off(CheapestOff { quantity, percent }),
  )

  as_scanned = prices.chunks(quantity).map(bundle => {
    full = bundle.sum(price => Int(price))
    if bundle.size < quantity { return full }
    match deal {
      :fixed_price(_) => min(full, bundle_price)
      :cheapest_off(_) => full - percent_of(bundle.min() else panic("it has items"), percent)
    }
  })

  items = in_offer(Offer { code: "a", deal }, prices.map(price => item(price)))
  expect ordinary_price(items) <= as_scanned.sum()
}
