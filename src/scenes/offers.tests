// Which items an offer bundles, and what's waived when a bundle breaks.
import server/scenarios { TestClient }
import /src/main { with_server }
import ./replies { column, due, due_and_used, refund, remaining }
import ./requests { cheapest_off, exchange, fixed_price, give_back, Offer, Scan, scan, sell, work }
import ./shop { earn, open_shop, Shop, work_days }

with scenarios

test "an excluded brand joins the bundle, wherever it's scanned" {
  (at, paid) = each((0, [6000, 6000, 7000]), (1, [6000, 6000, 7000]), (2, [6000, 7000, 6000]))
  with_server(() => {
    Shop { manager, till, ann } = open_shop()
    earn(manager, 3000)
    offer = fixed_price(2, 12_000)
    var scans = List.filled(2, scan("bag", 10_000, offer: offer))
    scans.insert(at, scan("bag", 10_000, brand: "Lux", offer: offer))
    sale = sell(till, scans)
    expect due(sale) == 19_000 and remaining(ann).0 == 0
    expect column(sale, "amounts.paid") == paid
  })
}

fn two_shirts_and_boots(offer: Offer, floor_price: Int) -> List<Scan> {
  shirt = scan("shirt", 10_000, offer: offer)
  [shirt, shirt, scan("boots", 10_000, floor_price: floor_price, workwear: true, offer: offer)]
}

test "the item with the larger staff discount, after its floor, is left out of a bundle" {
  with_server(() => {
    Shop { manager, till, ann } = open_shop()
    _ = work_days(manager, "ann", 5)
    two_for_100 = fixed_price(2, 10_000)
    sale = sell(till, two_shirts_and_boots(two_for_100, 10_000), preview: false)
    expect column(sale, "amounts.paid") == [5000, 7000, 5000]
    expect due_and_used(sale) == (17_000, 3000, 0)
    expect refund(give_back(till, sale.text_at("id"), [2])) == 7000 and remaining(ann).0 == 10_000

    for (offer, floor_price, expected) in [
      (two_for_100, 8000, (17_000, 3000, 0)),
      (two_for_100, 7000, (17_000, 0, 3000)),
      (cheapest_off(2, 50), 10_000, (22_000, 3000, 0)),
    ] {
      preview = sell(till, two_shirts_and_boots(offer, floor_price), preview: true)
      expect due_and_used(preview) == expected
    }
  })
}

fn two_shirts_and_a_kettle(offer: Offer?) -> List<Scan> {
  [
    scan("shirt", 7000, offer: offer),
    scan("shirt", 7000, sale_price: 2500, offer: offer),
    scan("kettle", 10_000, sale_price: 8500),
  ]
}

test "an offer that saves nothing leaves the allowance where it would be without it" {
  with_server(() => {
    Shop { manager, till, .. } = open_shop()
    _ = work(manager, "ann", 1)
    for reply in [
      sell(till, two_shirts_and_a_kettle(fixed_price(2, 10_000)), preview: true),
      sell(till, two_shirts_and_a_kettle(fixed_price(2, 9500)), preview: true),
      sell(till, two_shirts_and_a_kettle(none)),
    ] {
      expect column(reply, "amounts.paid") == [5000, 2500, 8500]
      expect due_and_used(reply) == (16_000, 2000, 0)
    }

    _ = work(manager, "ann", 2)
    saving = sell(till, two_shirts_and_a_kettle(fixed_price(2, 9000)), preview: true)
    expect due_and_used(saving) == (17_000, 2000, 0)
    expect column(saving, "amounts.staff_discount") == [0, 0, 2000]
  })
}

fn three_shirts() -> List<Scan> {
  List.filled(3, scan("shirt", 9000, offer: fixed_price(3, 9000)))
}

// Returns the receipt's id. The kettle is line 1, and it uses all of Ann's $30.
fn sell_kettle_and_shirts(manager: TestClient, till: TestClient) -> Text {
  earn(manager, 3000)
  sale = sell(till, [scan("kettle", 10_000)] + three_shirts())
  expect due(sale) == 16_000 and remaining(till).0 == 0
  sale.text_at("id")
}

test "a broken multi-buy isn't set against an item that's returned later" {
  with_server(() => {
    Shop { manager, till, ann } = open_shop()
    id = sell_kettle_and_shirts(manager, till)
    first = give_back(till, id, [2])
    expect refund(first) == 0
    expect column(first, "amounts.paid") == [7000, 4500, 4500]
    expect column(first, "amounts.waived") == [0, 4500, 4500]

    second = give_back(till, id, [1])
    expect refund(second) == 7000 and remaining(ann).0 == 3000
    expect second.int_at("transaction.changes.size") == 1
  })
}

test "a broken multi-buy isn't set against an item that's returned with it" {
  with_server(() => {
    Shop { manager, till, ann } = open_shop()
    made = give_back(till, sell_kettle_and_shirts(manager, till), [1, 2])
    expect refund(made) == 7000 and remaining(ann).0 == 3000
    expect column(made, "amounts.paid") == [4500, 4500]
    expect column(made, "amounts.waived") == [4500, 4500]
  })
}

test "a broken multi-buy isn't set against an exchange of something else" {
  with_server(() => {
    Shop { manager, till, ann } = open_shop()
    id = sell_kettle_and_shirts(manager, till)
    _ = give_back(till, id, [2])
    made = exchange(till, id, [1], [scan("toaster", 5000)])
    expect refund(made) == 3500 and remaining(ann).0 == 1500
    expect column(made, "amounts.paid") == [4500, 4500, 3500]
    expect made.int_at("transaction.changes.size") == 2
  })
}

test "a broken multi-buy is set against its own items, and not against another offer's" {
  with_server(() => {
    till = open_shop().till
    sale =
      sell(till, three_shirts() + List.filled(2, scan("mug", 800, offer: fixed_price(2, 1000))))
    expect due(sale) == 10_000

    id = sale.text_at("id")
    first = give_back(till, id, [1])
    expect refund(first) == 0 and column(first, "amounts.paid") == [4500, 4500, 500, 500]
    expect refund(give_back(till, id, [4, 5])) == 1000
    expect refund(give_back(till, id, [2])) == 0
    expect refund(give_back(till, id, [3])) == 9000
  })
}

test "what's left of a broken multi-buy draws on the allowance if that earns a refund" {
  with_server(() => {
    Shop { manager, till, ann } = open_shop()
    earn(manager, 3000)
    sale = sell(till, List.filled(2, scan("bag", 10_000, offer: cheapest_off(2, 100))))
    expect due(sale) == 10_000 and remaining(ann).0 == 3000

    made = give_back(till, sale.text_at("id"), [2])
    expect refund(made) == 3000 and column(made, "amounts.staff_discount") == [3000]
    expect remaining(ann).0 == 0
  })
}
