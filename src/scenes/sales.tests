// What a sale costs, and which sales are refused.
import server/scenarios
import /src/main { with_server }
import ./replies { column, due, remaining }
import ./requests { disable, scan, sell, withdraw, work }
import ./shop { earn, kettle, mixed_basket, open_shop, Shop }

with scenarios

test "a sale shows the discount on every line, and uses up the allowance" {
  with_server(() => {
    Shop { manager, till, ann } = open_shop()
    shift = work(manager, "ann", 1).text_at("id")
    sale = sell(till, mixed_basket)
    expect column(sale, "amounts.sale_discount") == [0, 1000, 0, 0, 0, 0, 0]
    expect column(sale, "amounts.offer_discount") == [0, 0, 167, 167, 166, 0, 0]
    expect column(sale, "amounts.staff_discount") == [1200, 0, 0, 0, 0, 0, 1000]
    expect column(sale, "amounts.paid") == [2800, 1000, 333, 333, 334, 6000, 2000]
    expect sale.int_at("receipt.discount") == 3700 and sale.int_at("receipt.paid") == 12_800
    expect sale.int_at("receipt.ordinary_price") == 15_000
    expect remaining(ann) == (800, 0)

    expect column(sell(till, [kettle]), "amounts.paid") == [3200]
    expect column(sell(till, [kettle]), "amounts.paid") == [4000]
    expect withdraw(manager, "ann", shift).text_at("error") == "already_used"
  })
}

test "a worker can't ring up their own sale, or get a discount once they've left" {
  with_server(() => {
    Shop { manager, till, ann } = open_shop()
    expect sell(ann, [kettle]).status() == 403
    _ = disable(manager, "ann")
    expect sell(till, [kettle]).text_at("error") == "worker_left"
  })
}

test "a basket that makes no sense is refused, with the reason" {
  with_server(() => {
    till = open_shop().till
    for (senseless, field) in [
      (scan("kettle", -1), "items[0].price"),
      (scan("kettle", 5, sale_price: 6), "items[0].sale_price"),
      (scan("kettle", 5, quantity: 0), "items[0].quantity"),
    ] {
      reply = sell(till, [senseless])
      expect reply.status() == 400 and reply.text_at("field") == field
    }

    without_its_deal = `{"items":[{"sku":"a","brand":"b","price":5,"offer":"unknown"}]}`
    unknown = till.post("/workers/ann/receipts", without_its_deal)
    expect unknown.status() == 400 and unknown.text_at("field") == "items[0].offer"

    expect sell(till, []).status() == 400
    too_many = mixed_basket + [scan("socks", 500, quantity: 494)]
    expect sell(till, too_many).text_at("error") == "too_many_lines"
  })
}

test "an offer that no item names changes nothing" {
  with_server(() => {
    body = """
      \{"offers":\{"pair":\{"type":"fixed_price","quantity":2,"price":1}},
      "items":[\{"sku":"mug","brand":"Acme","price":800,"quantity":2}]}
      """
    expect due(open_shop().till.post("/workers/ann/receipts", body)) == 1600
  })
}

test "a sale isn't a search for the cheapest basket, so one more cent can make it dearer" {
  (earned, paid) = each((2000, [18_000, 4200]), (2001, [17_999, 5100]))
  with_server(() => {
    Shop { manager, till, .. } = open_shop()
    earn(manager, earned)
    scans = [scan("coat", 20_000, sale_price: 18_000), scan("jumper", 6000, sale_price: 5100)]
    expect column(sell(till, scans), "amounts.paid") == paid
  })
}
