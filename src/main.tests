// These tests run the real server on a simulated network, disk and clock.
import json
import tasks
import server/access_test { Customer }
import server/request_search
import server/scenarios { Reply, TestClient, anonymous, as_user, power_loss, start }
import server/two_worlds

with scenarios

pub fn with_server(scene: fn()) {
  scenarios.run(main, settings: ["OWNER_NAME=boss", "OWNER_PASSWORD=boss password"], scene)
}

fn try_login(name: Str, password: Str) -> Reply {
  anonymous().post("/login", json.object().put("name", name).put("password", password).finish())
}

fn log_in(name: Str) -> TestClient { as_user(name).with_login(try_login(name, "{name} password")) }

fn add_account(by: TestClient, name: Str, role: Str) -> Reply {
  body = json.object().put("name", name).put("password", "{name} password").put("role", role)
  by.post("/accounts", body.finish())
}

fn hire(by: TestClient, name: Str, role: Str) -> TestClient {
  expect add_account(by, name, role).status() == 201
  log_in(name)
}

data Shop { manager: TestClient, till: TestClient, ann: TestClient }

// A shift earns $20 and $10.
fn policy_with(general_percent: Int) -> Text {
  json
    .object()
    .object("general", json.object().put("percent", general_percent).put("per_shift", 2000))
    .object("workwear", json.object().put("percent", 50).put("per_shift", 1000))
    .put("excluded_brands", ["Lux"])
    .finish()
}

fn open_shop() -> Shop {
  manager = hire(log_in("boss"), "mia", "manager")
  expect manager.put("/policy", policy_with(30)).status() == 200
  Shop { manager, till: hire(manager, "till", "register"), ann: hire(manager, "ann", "worker") }
}

// The tests begin on 2027-03-01, so every day of February is over.
fn work(manager: TestClient, name: Str, day: Int, from: Int = 9, to: Int = 17) -> Reply {
  (began, ended) = (february(day, from), february(day, to))
  manager.post(
    "/workers/{name}/shifts",
    json.object().put("start", began).put("end", ended).finish(),
  )
}

fn february(day: Int, hour: Int) -> Text {
  "2027-02-{day.zero_pad(2)}T{hour.zero_pad(2)}:00:00.000Z"
}

fn remaining(client: TestClient, name: Str = "ann") -> (Int, Int) {
  reply = client.get("/workers/{name}")
  (reply.int_at("remaining.general"), reply.int_at("remaining.workwear"))
}

const mixed_basket: Text = [
  `{"offers":{"socks":{"type":"cheapest_off","quantity":3,"percent":100}},"items":[`,
  `{"sku":"kettle","brand":"Acme","price":4000},`,
  `{"sku":"lamp","brand":"Acme","price":2000,"sale_price":1000},`,
  `{"sku":"socks","brand":"Acme","price":500,"quantity":3,"offer":"socks"},`,
  `{"sku":"scent","brand":"LUX","price":6000},`,
  `{"sku":"shirt","brand":"Acme","price":3000,"workwear":true}]}`,
].join("")

const kettle = `{"items":[{"sku":"kettle","brand":"Acme","price":4000}]}`

fn give_back(till: TestClient, id: Str, lines: List<Int>, name: Str = "ann") -> Reply {
  till.post("/workers/{name}/receipts/{id}/returns", json.object().put("lines", lines).finish())
}

// Sends a request as a preview and then for real, under one idempotency key.
fn preview_and_send(till: TestClient, path: Str, body: Str, key: Str) -> Reply {
  (keyed, before) = (till.with_header("idempotency-key", key), remaining(till))
  preview = keyed.post(path, `{"preview":true,` + body[1..])
  expect preview.status() == 200 and remaining(till) == before

  real = keyed.post(path, body)
  expect real.status() == 201 and remaining(till) != before
  expect real.json_at("receipt") == preview.json_at("receipt")
  real
}

test "a preview shows what would happen, and saves nothing" {
  with_server(() => {
    Shop { manager, till, ann } = open_shop()
    _ = work(manager, "ann", 1)
    id = preview_and_send(till, "/workers/ann/receipts", mixed_basket, "a").text_at("id")
    path = "/workers/ann/receipts/{id}"
    _ = preview_and_send(till, "{path}/returns", `{"lines":[1]}`, "b")
    _ = preview_and_send(till, "{path}/exchanges", `{"lines":[2],` + kettle[1..], "c")
    expect ann.get("/workers/ann/receipts").int_at("items.size") == 1
    expect ann.get("{path}/history").int_at("items.size") == 3
  })
}

// Uses each route that changes a worker's records, and returns the reply that has the receipt's id.
fn work_and_shop(manager: TestClient, till: TestClient, name: Str, day: Int) -> Reply {
  expect work(manager, name, day).status() == 201
  mistake = work(manager, name, day + 1).text_at("id")
  expect manager.delete("/workers/{name}/shifts/{mistake}").status() == 204
  kettles = kettle.replace("4000", `4000,"quantity":2`)
  id = till.post("/workers/{name}/receipts", kettles).text_at("id")
  expect give_back(till, id, [1], name).status() == 201
  till.post("/workers/{name}/receipts/{id}/exchanges", `{"lines":[2],` + kettle[1..])
}

test "nothing that a worker is sent depends on another's shifts, receipts or allowance" {
  set_time_limit(5m)
  two_worlds.run(with_server, worlds => {
    Shop { manager, till, ann } = open_shop()
    same = `{"password":"bo password","new_password":"bo password"}`
    first_session = hire(manager, "bo", "worker")
    bo = first_session.with_login(first_session.put("/password", same))

    // Ann's records come between Bo's, so that his lists have to page past them.
    _ = work_and_shop(manager, till, "bo", 1)
    hidden = worlds.secretly(
      owner: ann,
      outsiders: [bo, anonymous()],
      () => work_and_shop(manager, till, "ann", 3),
    )

    close_season(manager, 1, 5)
    _ = work_and_shop(manager, till, "bo", 5)
    for list in ["shifts", "receipts", "seasons"] {
      next = bo.get("/workers/bo/{list}?limit=1").text_at("next")
      expect bo.get("/workers/bo/{list}?from={next}").int_at("items.size") == 1
    }

    for name in ["ann", "bo"] {
      path = "/workers/{name}/receipts/{hidden.text_at("id")}"
      worlds.also_get([path, "{path}/history"])
    }
  })
}

fn with_open_shop(scene: fn()) {
  with_server(() => {
    _ = open_shop()
    scene()
  })
}

// Here the "customers" that are kept apart are workers.
fn set_up_worker(customer: Str) -> Customer {
  (owner, manager, till) = (log_in("boss"), log_in("mia"), log_in("till"))
  expect add_account(owner, "{customer}-owner", "owner").status() == 201
  expect add_account(manager, "{customer}-leaver", "worker").status() == 201
  for action in ["disable", "enable"] {
    _ = manager.post("/accounts/{customer}-leaver/{action}", "")
  }

  name = "{customer}-Worker"
  same = json.object().put("password", "{name} password").put("new_password", "{name} password")
  _ = hire(manager, name, "worker").put("/password", same.finish())
  (worker, spare) = (log_in(name), log_in(name))
  _ = work(manager, name, 1)
  _ = manager.delete("/workers/{name}/shifts/{work(manager, name, 2).text_at("id")}")

  // Asking in another spelling gives the reply a text that wasn't in the request, to know a leak
  // by.
  expect worker.get("/workers/{name.lower_ascii()}").text_at("name") == name
  id = till.post("/workers/{name}/receipts", mixed_basket.replace("lamp", "{name} lamp"))
    .text_at("id")
  _ = give_back(till, id, [5], name)
  _ = till.post("/workers/{name}/receipts/{id}/exchanges", `{"lines":[1,3],` + mixed_basket[1..])
  Customer {
    people: [worker],
    staff: [owner, manager, till],
    staff_only: [
      "/accounts/*",
      "PUT /policy",
      "POST DELETE /workers/:name/*",
      "/seasons/:number/*",
    ],
    refused: [
      (till, "/accounts/*"),
      (till, "PUT /policy"),
      (till, "/workers/:name/shifts/*"),
      (till, "/seasons/:number/*"),
    ],
    leavers: [(spare, spare.new_request("POST", "/logout", ""))],
  }
}

test "each route keeps workers apart" {
  set_time_limit(5m)
  access_test.run(with_open_shop, set_up_worker)
}

test "no sequence of requests breaks a rule" (seed: request_search.Seed) {
  set_time_limit(5m)
  request_search.run(with_open_shop, seed, set_up_worker)
}

fn scan(sku: Str, price: Int, offer: Str? = none, brand: Str = "Acme") -> Text {
  fields = json.object().put("sku", sku).put("brand", brand).put("price", price)
  if offer is some(code) { fields.put("offer", code).finish() } else { fields.finish() }
}

const offers: Text = [
  `"offers":{"2 for 120":{"type":"fixed_price","quantity":2,"price":12000},`,
  `"2 for 170":{"type":"fixed_price","quantity":2,"price":17000},`,
  `"3 for 90":{"type":"fixed_price","quantity":3,"price":9000},`,
  `"2 for 10":{"type":"fixed_price","quantity":2,"price":1000},`,
  `"one free":{"type":"cheapest_off","quantity":2,"percent":100}}`,
].join("")

fn ring_up(till: TestClient, scans: [Text]) -> Reply {
  till.post("/workers/ann/receipts", "\{{offers},\"items\":[{scans.join(",")}]}")
}

// The carry-over is in dollars.
fn closing(general: Int, workwear: Int = 0, preview: Bool = false) -> Text {
  carry_over = json.object().put("general", 100 * general).put("workwear", 100 * workwear)
  json.object().object("carry_over", carry_over).put("preview", preview).finish()
}

fn close_season(manager: TestClient, number: Int, general: Int) {
  expect manager.post("/seasons/{number}/close", closing(general)).status() == 200
}

// Returns the shifts' ids.
fn work_days(manager: TestClient, name: Str, count: Int, first: Int = 1) -> List<Text> {
  List.filled_by(count, at => work(manager, name, first + at).text_at("id"))
}

// Returns the receipt's id.
fn buy_for(till: TestClient, scans: [Text], due: Int) -> Text {
  sale = ring_up(till, scans)
  expect sale.int_at("transaction.due") == due
  expect sale.json_at("transaction.allowance_expired") == `{"general":0,"workwear":0}`
  sale.text_at("id")
}

test "a close with a query is refused, and only a preview in its body is one" {
  with_server(() => {
    Shop { manager, ann, .. } = open_shop()
    _ = work_days(manager, "ann", 5)
    nothing_carried = `{"carry_over":{"general":0,"workwear":0}}`
    for query in ["preview=true", "preview=false", "dry_run=1"] {
      expect manager.post("/seasons/1/close?{query}", nothing_carried).status() == 400
    }

    preview = manager.post("/seasons/1/close", closing(0, preview: true))
    expect preview.status() == 200 and preview.int_at("totals.expired.general") == 10_000
    expect manager.get("/seasons/1").json_at("closed_at") == "null" and remaining(ann).0 == 10_000
  })
}

test "a preview that's asked for in the query, or of a route that has none, is refused" {
  with_server(() => {
    Shop { manager, till, .. } = open_shop()
    shift = "/workers/ann/shifts/{work_days(manager, "ann", 5)[0]}"
    path = "/workers/ann/receipts/{buy_for(till, [scan("kettle", 10_000)], 7000)}"
    for reply in [
      till.post("/workers/ann/receipts?preview=true", kettle),
      till.post("{path}/returns?preview=true", `{"lines":[1]}`),
      till.post("{path}/exchanges?preview=true", `{"lines":[1],` + kettle[1..]),
      manager.put("/policy?preview=true", policy_with(10)),
      manager.delete("{shift}?preview=true"),
      manager.call("DELETE", shift, `{"preview":true}`),
      manager.post("/accounts/ann/disable", `{"preview":true}`),
    ] {
      expect reply.status() == 400
    }

    ann = log_in("ann")
    expect ann.get("/workers/ann/shifts").int_at("items.size") == 5
    expect ann.get("/workers/ann/receipts").int_at("items.size") == 1
    expect ann.get("{path}/history").int_at("items.size") == 1 and remaining(ann).0 == 7000
  })
}

// A path and a body that the owner can send to this route. A new route has to be added here.
fn working_request(route: Str, shift: Str, receipt: Str) -> (Text, Text) {
  match route {
    "POST /login" => ("/login", `{"name":"ann","password":"ann password"}`)
    "POST /logout" => ("/logout", `{}`)
    "PUT /password" => ("/password", `{"password":"boss password","new_password":"a fresh start"}`)
    "POST /accounts" => ("/accounts", `{"name":"bo","password":"bo password","role":"worker"}`)
    "PUT /accounts/:name/password" => ("/accounts/ann/password", `{"password":"a fresh start"}`)
    "POST /accounts/:name/disable" => ("/accounts/ann/disable", `{}`)
    "POST /accounts/:name/enable" => ("/accounts/till/enable", `{}`)
    "PUT /policy" => ("/policy", policy_with(10))
    "POST /workers/:name/shifts" =>
      ("/workers/ann/shifts", `{"start":"2027-01-01T09:00:00Z","end":"2027-01-01T17:00:00Z"}`)
    "DELETE /workers/:name/shifts/:id" => ("/workers/ann/shifts/{shift}", `{}`)
    "POST /workers/:name/receipts" => ("/workers/ann/receipts", kettle)
    "POST /workers/:name/receipts/:id/returns" => ("{receipt}/returns", `{"lines":[1]}`)
    "POST /workers/:name/receipts/:id/exchanges" =>
      ("{receipt}/exchanges", `{"lines":[1],` + kettle[1..])
    "POST /seasons/:number/close" =>
      ("/seasons/1/close", `{"carry_over":{"general":0,"workwear":0}}`)
    else => panic("there's no request for {route}")
  }
}

// Adds a field to a JSON object.
fn with_field(body: Str, field: Str) -> Text {
  if body == `{}` { "\{{field}}" } else { "\{{field},{body[1..]}" }
}

fn write_routes() -> List<(Text, Text)> {
  var found = List<(Text, Text)>()
  with_server(() => found = scenarios.served_routes().filter(route => route.0 != "GET"))
  found
}

test "no route changes anything for a request that asks for a preview, however it asks" {
  (method, pattern) = each(write_routes())
  with_server(() => {
    Shop { manager, till, .. } = open_shop()
    shift = work_days(manager, "ann", 2)[0]
    receipt = "/workers/ann/receipts/{till.post("/workers/ann/receipts", kettle).text_at("id")}"
    expect manager.post("/accounts/till/disable", "").status() == 204
    (path, body) = working_request("{method} {pattern}", shift, receipt)
    boss = log_in("boss")
    before = scenarios.stored_rows()

    for query in ["preview=true", "preview", "%70review=1", "dry_run=1", "a=1&preview=false"] {
      expect boss.call(method, "{path}?{query}", body).status() == 400
    }

    has_preview = ["/receipts", "/returns", "/exchanges", "/close"].any(end => path.ends_with(end))
    for field in [`"preview":true`, `"pr\u0065view" : true`] {
      reply = boss.call(method, path, with_field(body, field))
      expect reply.status() == if has_preview { 200 } else { 400 }
    }

    // Quotes get lost in a shell, and some clients encode a body twice.
    for garbled in [
      with_field(body, `"preview":null`),
      with_field(body, `"preview":true,"preview":false`),
      with_field(body, "preview:true"),
      with_field(body, "note:a=b,preview:true"),
      json.quote(with_field(body, `"preview":true`)),
    ] {
      expect boss.call(method, path, garbled).status() == 400
    }

    form = "name=ann&password=ann+password&pr%65view=true"
    expect boss.call(method, path, form, :form).status() == 400
    parts = "--b\r\ncontent-disposition: form-data; name=\"preview\"\r\n\r\ntrue\r\n--b--\r\n"
    multipart = boss.with_header("content-type", "multipart/form-data; boundary=b")
    expect multipart.call(method, path, parts).status() == 400
    expect scenarios.stored_rows() == before

    // The same request does change something when it doesn't ask.
    expect boss.call(method, path, body).status() < 300 and scenarios.stored_rows() != before
  })
}

test "a request that only has the word in a value, or has an empty query, isn't refused" {
  with_server(() => {
    boss = log_in("boss")
    _ = hire(boss, "preview", "worker")
    form = "name=preview&password=preview+password"
    expect anonymous().post("/login", form, :form).status() == 200
    expect boss.post("/accounts/preview/disable", `{"reason":"preview"}`).status() == 204
    expect boss.post("/accounts/preview/enable?", "").status() == 204
    expect boss.get("/accounts?preview=true&limit=1").int_at("items.size") == 1
  })
}

test "a body that's too large to search for a preview is refused" {
  with_server(() => {
    Shop { manager, till, ann } = open_shop()
    body = json.object().put("preview", true).put("reason", "x".repeat(65_536)).finish()
    for (client, status) in [(manager, 413), (till, 403), (anonymous(), 401)] {
      expect client.post("/accounts/ann/disable", body).status() == status
    }

    expect ann.get("/workers/ann").json_at("has_left") == "false"
  })
}
