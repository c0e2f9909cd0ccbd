// What an exchange costs, and which allowance its old and new lines may use.
import server/scenarios { power_loss, start }
import /src/main { with_server }
import ./replies { column, due, refund, remaining }
import ./requests { disable, exchange, fixed_price, give_back, scan, sell, set_policy, work }
import ./shop { buy_for, earn, kettle, open_shop, Shop, work_days }

with scenarios

test "an exchange prices its new items by today's policy, on the same receipt" {
  with_server(() => {
    Shop { manager, till, ann } = open_shop()
    _ = work(manager, "ann", 1)
    id = sell(till, [kettle]).text_at("id")
    even = exchange(till, id, [1], [kettle])
    expect due(even) == 0 and refund(even) == 0
    expect even.int_at("receipt.lines.0.line") == 2 and remaining(ann) == (800, 1000)
    expect exchange(till, id, [1], [kettle]).text_at("error") == "not_kept"

    _ = set_policy(manager, general_percent: 10)
    expect due(exchange(till, id, [2], [kettle])) == 800
    expect remaining(ann) == (1600, 1000)

    _ = disable(manager, "ann")
    expect exchange(till, id, [3], [kettle]).text_at("error") == "worker_left"
    expect refund(give_back(till, id, [3])) == 3600
    expect remaining(till) == (2000, 1000)
  })
}

test "an exchange spends later shifts only on its new items" {
  with_server(() => {
    Shop { manager, till, ann } = open_shop()
    sale = sell(till, [scan("television", 100_000), scan("socks", 500)])
    expect due(sale) == 100_500
    earn(manager, 30_000)

    swapped = exchange(till, sale.text_at("id"), [2], [scan("socks", 500)])
    expect refund(swapped) == 150 and remaining(ann).0 == 29_850
    expect column(swapped, "amounts.paid") == [100_000, 350]

    returned = give_back(till, sale.text_at("id"), [3])
    expect refund(returned) == 350 and remaining(ann).0 == 30_000
    expect column(returned, "amounts.paid") == [100_000]
  })
}

test "the allowance that a new item gives back doesn't go to older ones, even after a restart" {
  with_server(() => {
    Shop { manager, till, ann } = open_shop()
    earn(manager, 1000)
    sale = sell(till, [scan("television", 100_000), scan("socks", 500)])
    expect due(sale) == 99_500
    earn(manager, 30_000, day: 2)

    swapped = exchange(till, sale.text_at("id"), [2], [scan("coat", 20_000)])
    expect due(swapped) == 13_500 and remaining(ann).0 == 24_000
    expect column(swapped, "amounts.staff_discount") == [1000, 6000]

    power_loss()
    start([])
    returned = give_back(till, sale.text_at("id"), [3])
    expect refund(returned) == 14_000 and remaining(ann).0 == 30_000
    expect column(returned, "amounts.staff_discount") == [1000]
  })
}

test "a new item doesn't join an offer that has its code and another deal" {
  with_server(() => {
    Shop { manager, till, ann } = open_shop()
    _ = work_days(manager, "ann", 5)
    (was, now) = (fixed_price(2, 10_000, code: "pair"), fixed_price(2, 9000, code: "pair"))
    id = buy_for(till, [scan("bag", 10_000, quantity: 2, offer: was)], 10_000)

    made = exchange(till, id, [2], [scan("bag", 10_000, offer: now)])
    expect column(made, "amounts.paid") == [7000, 7000] and due(made) == 4000
    expect column(made, "amounts.waived") == [0, 0] and remaining(ann).0 == 4000
  })
}

test "an exchange can't take a receipt past 500 lines, counting those that were returned" {
  with_server(() => {
    Shop { manager, till, .. } = open_shop()
    _ = work_days(manager, "ann", 5)
    id = buy_for(till, [scan("scent", 100, brand: "Lux", quantity: 499)], 49_900)
    scent = scan("scent", 100, brand: "Lux")
    for_two = exchange(till, id, [1, 2], [scent, scent])
    expect for_two.status() == 400 and for_two.text_at("error") == "too_many_lines"

    for_one = exchange(till, id, [1, 2], [scent])
    expect refund(for_one) == 100 and for_one.int_at("receipt.lines.497.line") == 500
    once_more = exchange(till, id, [3], [scent])
    expect once_more.status() == 400 and once_more.text_at("error") == "too_many_lines"
    expect refund(give_back(till, id, [3])) == 100
  })
}
