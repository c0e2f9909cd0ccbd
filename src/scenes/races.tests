// Callers who act at the same time, and crashes and retries.
import tasks
import server/scenarios { Reply, TestClient, power_loss, start }
import /src/main { with_server }
import ./replies { due, refund, remaining, rows }
import ./requests { close_season, disable, give_back, scan, sell, work }
import ./shop { kettle, mixed_basket, open_shop, Shop, work_days }

with scenarios

test "registers that act at once can't spend or refund anything twice" {
  with_server(() => {
    Shop { manager, till, ann } = open_shop()
    _ = tasks.map_index(2, _ => work(manager, "ann", 1))
    sales = simulate(only: [], () => tasks.map_index(3, _ => sell(till, [kettle])))
    expect sales.map(sale => due(sale)).sorted() == [2800, 3200, 4000]

    returns = simulate(only: [], () => {
      tasks.map_index(6, i => give_back(till, sales[i / 2].text_at("id"), [1]))
    })

    refunded = returns.filter(reply => reply.status() == 201)
    expect refunded.size == 3 and refunded.sum(reply => refund(reply)) == 10_000
    expect remaining(ann) == (2000, 1000)
  })
}

test "a return that races with the worker's leaving is priced as before it or after it" {
  with_server(() => {
    Shop { manager, till, .. } = open_shop()
    _ = work(manager, "ann", 1)
    id = sell(till, mixed_basket).text_at("id")
    replies = simulate(only: [], () => tasks.map_index(2, i => {
      if i == 0 { give_back(till, id, [5]) } else { disable(manager, "ann") }
    }))

    expect replies.map(reply => reply.status()) == [201, 204]
    expect (refund(replies[0]), remaining(till).0) is (300, 500) | (0, 800)
  })
}

test "of two closes that race with a sale, one wins, and the sale is before it or after it" {
  with_server(() => {
    Shop { manager, till, ann } = open_shop()
    _ = work_days(manager, "ann", 2)
    replies = simulate(only: [], () => tasks.map_index(3, i => {
      if i == 2 { return sell(till, [scan("kettle", 10_000)]) }
      close_season(manager, 1, 500)
    }))

    expect replies[..2].map(reply => reply.status()).sorted() == [200, 409]
    price = due(replies[2])
    expect price is 7000 | 9500
    expect rows(ann)
      == if price == 7000 {
        [[500, 0, 0, 0, 500], [0, 4000, 3000, 500, 500]]
      } else {
        [[500, 0, 500, 0, 0], [0, 4000, 0, 3500, 500]]
      }
  })
}

fn sell_and_return(till: TestClient, id: Str) -> List<Reply> {
  tasks.map_index(2, i => {
    keyed = till.with_header("idempotency-key", "key-{i}")
    if i == 0 { sell(keyed, [kettle]) } else { give_back(keyed, id, [7]) }
  })
}

test "whatever fails, what was acknowledged is kept, and a retry does nothing twice" {
  set_time_limit(5m)
  with_server(() => {
    Shop { manager, till, ann } = open_shop()
    _ = work_days(manager, "ann", 2)
    id = sell(till, mixed_basket).text_at("id")
    replies = simulate(() => sell_and_return(till, id))

    // A register that got no reply can't tell what was saved, so it tries again.
    for at, retry in sell_and_return(till, id) {
      expect retry.status() == 201
      if replies[at].end is :status(201) { expect retry.body == replies[at].body }
    }

    power_loss()
    start([])
    expect remaining(ann) == (1600, 2000)
    expect ann.get("/workers/ann/receipts").int_at("items.size") == 2
    expect ann.get("/workers/ann/receipts/{id}/history").int_at("items.size") == 2
  })
}
