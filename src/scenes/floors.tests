// The staff discount stops at an item's floor price.
import server/scenarios { power_loss, start }
import /src/main { with_server }
import ./replies { column, due, due_and_used, refund, remaining }
import ./requests { exchange, fixed_price, give_back, object_of, Scan, scan, sell }
import ./shop { buy_for, open_shop, Shop, work_days }

with scenarios

test "the staff discount stops at an item's floor price, which its line shows" {
  with_server(() => {
    Shop { manager, till, ann } = open_shop()
    _ = work_days(manager, "ann", 5)
    id = buy_for(till, [scan("console", 30_000, floor_price: 28_000)], 28_000)
    shown = ann.get("/workers/ann/receipts/{id}")
    expect column(shown, "floor_price") == [28_000]
    expect column(shown, "amounts.staff_discount") == [2000]
    expect remaining(ann).0 == 8000
    expect refund(give_back(till, id, [1])) == 28_000 and remaining(ann).0 == 10_000
  })
}

test "the smaller discount is what's used, and what's weighed against a sale price" {
  with_server(() => {
    Shop { manager, till, .. } = open_shop()
    _ = work_days(manager, "ann", 5)
    for (scanned, expected) in [
      (scan("kettle", 10_000, floor_price: 0), (7000, 3000, 0)),
      (scan("kettle", 10_000, floor_price: 6000), (7000, 3000, 0)),
      (scan("kettle", 10_000, floor_price: 7001), (7001, 2999, 0)),
      (scan("kettle", 10_000, floor_price: 10_000), (10_000, 0, 0)),
      (scan("boots", 8000, floor_price: 5500, workwear: true), (5500, 0, 2500)),
      (scan("kettle", 10_000, sale_price: 9000, floor_price: 8000), (8000, 2000, 0)),
      (scan("kettle", 10_000, sale_price: 8000, floor_price: 8000), (8000, 0, 0)),
    ] {
      expect due_and_used(sell(till, [scanned], preview: true)) == expected
    }
  })
}

test "what a floor leaves of the allowance is there for other items" {
  with_server(() => {
    Shop { manager, till, ann } = open_shop()
    _ = work_days(manager, "ann", 2)
    sale = sell(till, [scan("console", 30_000, floor_price: 28_000), scan("kettle", 10_000)])
    expect column(sale, "amounts.paid") == [28_000, 8000]
    expect column(sale, "floor_price") == [28_000, 0]
    expect remaining(ann).0 == 0

    made = give_back(till, sale.text_at("id"), [1])
    expect refund(made) == 29_000 and column(made, "amounts.paid") == [7000]
    expect remaining(ann).0 == 1000
  })
}

fn two_bags(floor_price: Int) -> Scan {
  scan("bag", 10_000, floor_price: floor_price, quantity: 2, offer: fixed_price(2, 17_000))
}

test "each unit's floor is weighed against an offer, and still holds when the bundle breaks" {
  with_server(() => {
    Shop { manager, till, ann } = open_shop()
    _ = work_days(manager, "ann", 5)
    expect due_and_used(sell(till, [two_bags(floor_price: 8000)], preview: true))
      == (16_000, 4000, 0)
    id = buy_for(till, [two_bags(floor_price: 8500)], 17_000)
    expect remaining(ann).0 == 10_000

    made = give_back(till, id, [2])
    expect refund(made) == 8500 and column(made, "amounts.staff_discount") == [1500]
    expect column(made, "floor_price") == [8500]
  })
}

test "a new item in an exchange has the floor that's sent with it" {
  with_server(() => {
    Shop { manager, till, ann } = open_shop()
    _ = work_days(manager, "ann", 5)
    id = buy_for(till, [scan("jumper", 10_000, floor_price: 8000)], 8000)
    power_loss()
    start([])
    expect column(ann.get("/workers/ann/receipts/{id}"), "floor_price") == [8000]

    even = exchange(till, id, [1], [scan("large jumper", 10_000, floor_price: 8000)])
    expect due(even) == 0 and refund(even) == 0
    dearer = exchange(till, id, [2], [scan("jumper", 10_000, floor_price: 9000)])
    expect due(dearer) == 1000 and remaining(ann).0 == 9000
    expect column(dearer, "floor_price") == [9000]
    cheaper = exchange(till, id, [3], [scan("jumper", 10_000)])
    expect refund(cheaper) == 2000 and remaining(ann).0 == 7000
    expect column(cheaper, "floor_price") == [0]
  })
}

test "a floor that isn't from 0 to the price is refused, and nothing is saved" {
  with_server(() => {
    Shop { manager, till, ann } = open_shop()
    _ = work_days(manager, "ann", 5)
    id = buy_for(till, [scan("kettle", 10_000)], 7000)

    // These are written out, since `scan` can only send a whole number.
    for floor_price in ["10001", "-1", "null", "80.5", `"80"`] {
      items =
        `"items":[{"sku":"jumper","brand":"Acme","price":10000,"floor_price":` + floor_price + `}]`
      for reply in [
        till.post("/workers/ann/receipts", object_of([items])),
        till.post("/workers/ann/receipts/{id}/exchanges", object_of([`"lines":[1]`, items])),
      ] {
        expect reply.status() == 400 and reply.text_at("field") == "items[0].floor_price"
      }
    }

    expect ann.get("/workers/ann/receipts").int_at("items.size") == 1
    expect ann.get("/workers/ann/receipts/{id}/history").int_at("items.size") == 1
    expect remaining(ann).0 == 7000
  })
}
