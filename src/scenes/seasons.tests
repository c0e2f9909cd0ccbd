// Closing a season, and the rows that account for each one.
import server/scenarios { TestClient, anonymous, power_loss, start }
import /src/main { with_server }
import ./replies { due, remaining, row_at, rows }
import ./requests { add_account, close_season, disable, enable, scan, sell, withdraw, work }
import ./shop { end_season, hire, log_in, open_shop, Shop, work_days }

with scenarios

// Ann has five shifts and a $100 kettle. Bob has one shift. Cy has two, and is disabled.
fn staff_of_three() -> Shop {
  shop = open_shop()
  for name in ["bob", "cy"] { _ = hire(shop.manager, name, "worker") }
  for (name, count) in [("ann", 5), ("bob", 1), ("cy", 2)] {
    _ = work_days(shop.manager, name, count)
  }

  expect due(sell(shop.till, [scan("kettle", 10_000)])) == 7000
  expect disable(shop.manager, "cy").status() == 204
  shop
}

test "a close carries on what each worker has left, up to the carry-over, and for good" {
  with_server(() => {
    Shop { manager, till, ann } = staff_of_three()
    keyed = manager.with_header("idempotency-key", "close")
    preview = close_season(keyed, 1, 5000, 1000, preview: true)
    expect preview.status() == 200
    expect row_at(preview, "totals") == [0, 16_000, 3000, 6000, 7000]
    expect remaining(ann) == (7000, 5000)
    open = manager.get("/seasons/1")
    expect open.json_at("closed_at") == "null" and open.json_at("carry_over") == "null"
    expect row_at(open, "totals") == [0, 16_000, 3000, 0, 13_000]

    closed = close_season(keyed, 1, 5000, 1000, preview: false)
    expect closed.status() == 200 and closed.json_at("totals") == preview.json_at("totals")
    expect row_at(closed, "totals", "workwear") == [0, 8000, 0, 6000, 2000]
    expect closed.int_at("number") == 1 and closed.text_at("closed_at").starts_with("2027-03-01")
    expect closed.json_at("carry_over") == `{"general":5000,"workwear":1000}`
    expect close_season(keyed, 1, 5000, 1000, preview: false).body == closed.body

    expect enable(manager, "cy").status() == 204
    power_loss()
    start([])
    expect manager.get("/seasons/1").body == closed.body
    expect row_at(manager.get("/seasons/2"), "totals") == [7000, 0, 0, 0, 7000]
    expect remaining(ann) == (5000, 1000) and remaining(till, "cy") == (0, 0)
    expect ann.get("/workers/ann").json_at("expired") == `{"general":2000,"workwear":4000}`

    for is_preview in [true, false] {
      again = close_season(manager, 1, 5000, 1000, preview: is_preview)
      expect again.status() == 409 and again.text_at("error") == "already_closed"
    }

    carry_over = `{"carry_over":{"general":5000,"workwear":0}}`
    for unknown in ["3", "0", "-1", "next"] {
      expect manager.post("/seasons/{unknown}/close", carry_over).status() == 404
      expect manager.get("/seasons/{unknown}").status() == 404
      expect manager.get("/seasons/{unknown}/workers").status() == 404
    }
  })
}

test "only a manager or the owner closes a season, and only with both parts of the carry-over" {
  with_server(() => {
    Shop { manager, till, ann } = open_shop()
    for client in [ann, till] {
      expect close_season(client, 1, 5000).status() == 403
      expect client.get("/seasons/1").status() == 403
      expect client.get("/seasons/1/workers").status() == 403
    }

    for (general, workwear) in [(-1, 0), (0, -1), (10_000_001, 0)] {
      expect close_season(manager, 1, general, workwear).status() == 400
    }

    for body in [`{"carry_over":{"general":5000}}`, `{"carry_over":{"workwear":5000}}`, `{}`] {
      expect manager.post("/seasons/1/close", body).status() == 400
    }

    expect manager.get("/seasons/2").status() == 404
    expect close_season(log_in("boss"), 1, 10_000_000, 10_000_000).status() == 200
  })
}

test "a worker who is disabled loses only the seasons that close meanwhile" {
  with_server(() => {
    Shop { manager, till, .. } = open_shop()
    _ = work(manager, "ann", 1)
    end_season(manager, 1, 5000)
    _ = disable(manager, "ann")
    expect remaining(till).0 == 2000
    end_season(manager, 2, 5000)
    _ = enable(manager, "ann")
    _ = work(manager, "ann", 2)
    end_season(manager, 3, 5000)
    expect remaining(till).0 == 2000
    expect row_at(manager.get("/seasons/2"), "totals") == [2000, 0, 0, 2000, 0]
  })
}

test "a season lists every worker's row, and a worker's statement lists every season" {
  with_server(() => {
    Shop { manager, till, ann } = staff_of_three()
    expect close_season(manager, 1, 5000, 1000).status() == 200
    dee = hire(manager, "dee", "worker")

    listed = manager.get("/seasons/1/workers")
    expect listed.int_at("items.size") == 4
    expected: List<(Text, Bool, List<Int>)> = [
      ("ann", false, [0, 10_000, 3000, 2000, 5000]),
      ("bob", false, [0, 2000, 0, 0, 2000]),
      ("cy", true, [0, 4000, 0, 4000, 0]),
      ("dee", false, [0, 0, 0, 0, 0]),
    ]

    for at, (name, has_left, row) in expected {
      expect listed.text_at("items.{at}.name") == name and row_at(listed, "items.{at}") == row
      expect listed.json_at("items.{at}.has_left") == "{has_left}"
    }

    for client in [ann, till, manager] {
      expect rows(client) == [[5000, 0, 0, 0, 5000], [0, 10_000, 3000, 2000, 5000]]
      seasons = client.get("/seasons")
      expect seasons.json_at("items.0") == `{"number":2,"closed_at":null,"carry_over":null}`
      expect seasons.int_at("items.1.carry_over.workwear") == 1000
      expect not seasons.contains("totals")
    }

    expect rows(dee, "dee") == [[0, 0, 0, 0, 0], [0, 0, 0, 0, 0]]
    expect dee.get("/workers/ann/seasons").status() == 404
    expect manager.get("/workers/mia/seasons").status() == 404
    expect anonymous().get("/seasons").status() == 401
  })
}

// Follows `next` to the end of a list, and returns one field of the items on each page.
fn pages(client: TestClient, path: Str, limit: Int, field: Str) -> List<List<Text>> {
  var found = List<List<Text>>(), from = ""
  loop {
    page = client.get("{path}?limit={limit}&from={from}")
    found.push(List.filled_by(page.int_at("items.size"), at => page.json_at("items.{at}.{field}")))
    if not page.body.contains(`"next"`) { return found }
    from = page.text_at("next")
  }
}

fn in_pages(items: [Text], limit: Int) -> List<List<Text>> {
  items.chunks(limit).map(page => copy page)
}

test "seasons and workers are paged, with no page cut short by other accounts" {
  with_server(() => {
    Shop { manager, ann, .. } = open_shop()
    for name in ["zoe", "bob", "cy"] {
      expect add_account(manager, name, "worker").status() == 201
      expect add_account(manager, "{name}-till", "register").status() == 201
    }

    for number in 1..=3 { end_season(manager, number, 5000) }
    for limit in 1..=5 {
      newest_first = in_pages(["4", "3", "2", "1"], limit)
      expect pages(ann, "/seasons", limit, "number") == newest_first
      expect pages(ann, "/workers/ann/seasons", limit, "season") == newest_first
      expect pages(manager, "/seasons/2/workers", limit, "name")
        == in_pages([`"ann"`, `"zoe"`, `"bob"`, `"cy"`], limit)
    }

    // A close between two pages repeats nothing.
    next = ann.get("/seasons?limit=2").text_at("next")
    end_season(manager, 4, 5000)
    expect ann.get("/seasons?from={next}").int_at("items.0.number") == 2
    for odd in ["0", "-1", "6", "x"] {
      expect ann.get("/seasons?from={odd}").int_at("items.size") == 5
    }
  })
}

test "a shift is withdrawn from its own season, unless that would overdraw any season" {
  with_server(() => {
    Shop { manager, till, ann } = open_shop()
    shifts = work_days(manager, "ann", 3)
    _ = hire(manager, "bo", "worker")
    first = work(manager, "bo", 1).text_at("id")
    toaster = sell(till, [scan("toaster", 5000)], "bo")
    expect due(toaster) == 3500
    end_season(manager, 1, 3000)

    expect due(sell(till, [scan("kettle", 10_000)])) == 7000
    expect withdraw(manager, "ann", shifts[0]).status() == 204
    expect rows(ann)[1] == [0, 4000, 0, 1000, 3000]
    refused = withdraw(manager, "ann", shifts[1])
    expect refused.status() == 409 and refused.text_at("error") == "already_used"

    // This is dated before the close.
    late = work(manager, "ann", 4).text_at("id")
    expect withdraw(manager, "ann", shifts[1]).status() == 204
    expect rows(ann) == [[2000, 2000, 3000, 0, 1000], [0, 2000, 0, 0, 2000]]
    expect withdraw(manager, "ann", late).text_at("error") == "already_used"

    later = work_days(manager, "bo", 2, first: 2)
    expect withdraw(manager, "bo", first).text_at("error") == "already_used"
    expect remaining(till, "bo").0 == 4500
    expect withdraw(manager, "bo", later[0]).status() == 204
    expect rows(till, "bo") == [[500, 2000, 0, 0, 2500], [0, 2000, 1500, 0, 500]]
  })
}
