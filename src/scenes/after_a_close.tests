// Returns and exchanges on a receipt whose season has closed.
import server/scenarios { Reply, power_loss, start }
import /src/main { with_server }
import ./replies { column, due, refund, remaining, rows }
import ./requests { cheapest_off, disable, enable, exchange, give_back, scan }
import ./shop { buy_for, end_season, open_shop, Shop, work_days }

with scenarios

// The refund and the general allowance that expired.
fn refund_and_expired(reply: Reply) -> (Int, Int) {
  (refund(reply), reply.int_at("transaction.allowance_expired.general"))
}

test "what goes back to a closed season is carried on as far as there was room" {
  with_server(() => {
    Shop { manager, till, ann } = open_shop()
    _ = work_days(manager, "ann", 3)
    id = buy_for(till, List.filled(2, scan("kettle", 10_000)), 14_000)
    end_season(manager, 1, 5000)
    expect refund_and_expired(give_back(till, id, [1])) == (7000, 0) and remaining(ann).0 == 3000

    preview = give_back(till, id, [2], preview: true)
    expect refund_and_expired(preview) == (7000, 1000) and remaining(ann).0 == 3000
    made = give_back(till, id, [2])
    expect refund_and_expired(made) == (7000, 1000) and remaining(ann).0 == 5000
    expect rows(ann)[1] == [0, 6000, 0, 1000, 5000]
    expect ann.get("/workers/ann/receipts/{id}/history").json_at("items.2")
      == made.json_at("transaction")
  })
}

test "a size swap stays free after a close, but a return rescues nothing" {
  with_server(() => {
    Shop { manager, till, ann } = open_shop()
    _ = work_days(manager, "ann", 5)
    id = buy_for(till, [scan("jumper", 10_000)], 7000)
    end_season(manager, 1, 0)
    _ = buy_for(till, [scan("kettle", 10_000)], 10_000)

    swapped = exchange(till, id, [1], [scan("large jumper", 10_000)])
    expect due(swapped) == 0 and refund_and_expired(swapped) == (0, 0)
    expect rows(ann)[1] == [0, 10_000, 3000, 7000, 0]
    expect refund_and_expired(give_back(till, id, [2])) == (7000, 3000) and remaining(ann).0 == 0
  })
}

test "a rise counts in the open season, and a fall goes back latest first" {
  with_server(() => {
    Shop { manager, till, ann } = open_shop()
    _ = work_days(manager, "ann", 2)
    id = buy_for(till, [scan("kettle", 10_000)], 7000)
    end_season(manager, 1, 0)
    _ = work_days(manager, "ann", 2, first: 3)
    expect due(exchange(till, id, [1], [scan("coat", 20_000)])) == 7000
    expect rows(ann) == [[0, 4000, 3000, 0, 1000], [0, 4000, 3000, 1000, 0]]

    power_loss()
    start([])
    expect refund_and_expired(exchange(till, id, [2], [scan("jacket", 15_000)])) == (3500, 0)
    expect rows(ann)[1] == [0, 4000, 3000, 1000, 0] and remaining(ann).0 == 2500
    expect refund_and_expired(give_back(till, id, [3])) == (10_500, 3000)
    expect rows(ann) == [[0, 4000, 0, 0, 4000], [0, 4000, 0, 4000, 0]]
  })
}

test "a bundle that breaks after a close draws only on what was carried on" {
  with_server(() => {
    Shop { manager, till, ann } = open_shop()
    _ = work_days(manager, "ann", 2)
    id = buy_for(till, List.filled(2, scan("bag", 10_000, offer: cheapest_off(2, 100))), 10_000)
    end_season(manager, 1, 1000)
    expect refund(give_back(till, id, [2])) == 1000
    expect rows(ann) == [[1000, 0, 1000, 0, 0], [0, 4000, 0, 3000, 1000]]
    expect refund(give_back(till, id, [1])) == 9000 and remaining(ann).0 == 1000
  })
}

test "what goes back has to pass each later close" {
  with_server(() => {
    Shop { manager, till, ann } = open_shop()
    _ = work_days(manager, "ann", 5)
    id = buy_for(till, [scan("coat", 20_000)], 14_000)
    end_season(manager, 1, 8000)
    end_season(manager, 2, 5000)
    expect remaining(ann).0 == 4000
    expect refund_and_expired(give_back(till, id, [1])) == (14_000, 5000)
    expect rows(ann)
      == [[5000, 0, 0, 0, 5000], [8000, 0, 0, 3000, 5000], [0, 10_000, 0, 2000, 8000]]

    worker = ann.get("/workers/ann")
    expect ["earned", "used", "expired", "remaining"].map(it => worker.int_at("{it}.general"))
      == [10_000, 0, 5000, 5000]
  })
}

test "what goes back to a season all expires if the worker was disabled at its close" {
  is_back = each(false, true)
  with_server(() => {
    Shop { manager, till, .. } = open_shop()
    _ = work_days(manager, "ann", 2)
    id = buy_for(till, [scan("kettle", 10_000)], 7000)
    _ = disable(manager, "ann")
    end_season(manager, 1, 5000)
    if is_back { _ = enable(manager, "ann") }
    expect refund_and_expired(give_back(till, id, [1])) == (7000, 3000)
    expect rows(till) == [[0, 0, 0, 0, 0], [0, 4000, 0, 4000, 0]]
  })
}

test "an exchange may reuse its receipt's allowance for other items, and that stays in its season" {
  with_server(() => {
    Shop { manager, till, ann } = open_shop()
    _ = work_days(manager, "ann", 5)
    id = buy_for(till, [scan("kettle", 10_000)], 7000)
    end_season(manager, 1, 0)

    made = exchange(till, id, [1], [scan("lamp", 5000), scan("rug", 8000)])
    expect column(made, "amounts.paid") == [4400, 5600] and due(made) == 3000
    expect refund_and_expired(made) == (0, 0)
    expect rows(ann) == [[0, 0, 0, 0, 0], [0, 10_000, 3000, 7000, 0]]
  })
}
