// What a return refunds, and how it reprices what's kept.
import server/scenarios
import /src/main { with_server }
import ./replies { column, due, refund, remaining }
import ./requests { disable, exchange, give_back, scan, sell, set_policy, work }
import ./shop { hire, kettle, mixed_basket, open_shop, Shop }

with scenarios

test "a return reprices the rest, and returning everything undoes the sale" {
  with_server(() => {
    Shop { manager, till, ann } = open_shop()
    _ = work(manager, "ann", 1)
    id = sell(till, mixed_basket).text_at("id")

    // The two socks that are left are no longer a bundle, so they get the staff discount.
    first = give_back(till, id, [5])
    expect column(first, "amounts.paid") == [2800, 1000, 350, 350, 6000, 2000]
    expect first.int_at("receipt.refunded") == 300 and first.int_at("receipt.returned.0.line") == 5
    expect remaining(ann) == (500, 0)

    expect give_back(till, id, [1, 5]).text_at("error") == "not_kept"
    expect give_back(till, id, [8]).text_at("error") == "not_kept"
    expect give_back(till, id, [1, 1]).status() == 400 and give_back(till, id, []).status() == 400
    expect give_back(ann, id, [1]).status() == 403
    _ = hire(manager, "bo", "worker")
    expect give_back(till, id, [1], "bo").status() == 404

    // It works after the worker has left, too.
    _ = disable(manager, "ann")
    expect give_back(till, id, [7, 6, 4, 3, 2, 1]).int_at("receipt.refunded") == 12_800
    expect remaining(till) == (2000, 1000)
  })
}

test "once a worker has left, a return draws no more of their allowance" {
  has_left = each(false, true)
  with_server(() => {
    Shop { manager, till, .. } = open_shop()
    _ = work(manager, "ann", 1)
    id = sell(till, mixed_basket).text_at("id")
    if has_left { expect disable(manager, "ann").status() == 204 }

    // This breaks the bundle of socks, and only more allowance could make the other two cheaper.
    made = give_back(till, id, [5])
    expect column(made, "amounts.staff_discount")[2..4]
      == if has_left { [0, 0] } else { [150, 150] }
    expect refund(made) == if has_left { 0 } else { 300 }
    expect remaining(till) == if has_left { (800, 0) } else { (500, 0) }
  })
}

test "a return doesn't spend shifts that were worked after the sale or the latest exchange" {
  with_server(() => {
    Shop { manager, till, ann } = open_shop()
    id = sell(till, [scan("kettle", 4000, quantity: 5)]).text_at("id")
    _ = work(manager, "ann", 1)
    expect column(give_back(till, id, [1]), "amounts.staff_discount") == [0, 0, 0, 0]
    expect column(exchange(till, id, [2], [kettle]), "amounts.staff_discount") == [0, 0, 0, 1200]
    _ = work(manager, "ann", 2)
    expect column(give_back(till, id, [3]), "amounts.staff_discount") == [0, 0, 1200]
    expect remaining(ann) == (2800, 2000)

    // These would use more than the $40 that she has now, if they could.
    coats = [scan("coat", 20_000), scan("coat", 20_000)]
    expect column(exchange(till, id, [4], coats), "amounts.staff_discount") == [0, 0, 4000, 0]
    _ = work(manager, "ann", 3)
    expect column(give_back(till, id, [5]), "amounts.staff_discount") == [0, 4000, 0]
    expect remaining(ann) == (2000, 3000)
  })
}

test "a return reprices by the policy of the sale" {
  with_server(() => {
    Shop { manager, till, .. } = open_shop()
    _ = work(manager, "ann", 1)
    id = sell(till, mixed_basket).text_at("id")
    _ = set_policy(manager, general_percent: 0, excluded_brands: ["Acme"])
    expect column(give_back(till, id, [6]), "amounts.paid") == [2800, 1000, 333, 333, 334, 2000]
  })
}

test "the worker and the manager can see what a return did to each line" {
  with_server(() => {
    Shop { manager, till, ann } = open_shop()
    _ = work(manager, "ann", 1)
    id = sell(till, mixed_basket).text_at("id")
    made = give_back(till, id, [5])
    later = sell(till, [kettle]).text_at("id")

    for client in [ann, manager] {
      listed = client.get("/workers/ann/receipts")
      expect listed.text_at("items.0.id") == later and listed.int_at("items.1.refunded") == 300
      expect client.get("/workers/ann/receipts/{id}").json_at("receipt") == made.json_at("receipt")

      history = client.get("/workers/ann/receipts/{id}/history")
      expect history.int_at("items.0.due") == 12_800 and history.int_at("items.0.changes.size") == 7
      expect history.json_at("items.1") == made.json_at("transaction")
    }

    expect made.text_at("transaction.kind") == "return" and made.text_at("transaction.by") == "till"
    expect due(made) == 0 and refund(made) == 300
    expect made.int_at("transaction.allowance_used_before.general") == 1200
    expect made.int_at("transaction.allowance_used_after.general") == 1500
    expect made.int_at("transaction.changes.size") == 3
    expect made.int_at("transaction.changes.0.line") == 3
    expect made.int_at("transaction.changes.0.before.offer_discount") == 167
    expect made.int_at("transaction.changes.0.after.staff_discount") == 150
    expect not made.json_at("transaction.changes.2").contains("after")

    bo = hire(manager, "bo", "worker")
    for path in [
      "ann/receipts",
      "ann/receipts/{id}",
      "bo/receipts/{id}",
      "bo/receipts/{id}/history",
    ] {
      expect bo.get("/workers/{path}").status() == 404
    }
  })
}
