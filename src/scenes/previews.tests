// A request that asks for a preview never changes anything.
import json
import server/scenarios { Reply, TestClient, anonymous }
import /src/main { with_server }
import ./replies { remaining }
import ./requests { close_season, disable, exchange, give_back, object_of, scan, sell, work }
import ./shop { buy_for, hire, kettle, log_in, mixed_basket, open_shop, Shop, work_days }

with scenarios

// Sends a request as a preview and then for real, under one idempotency key.
fn preview_and_send(till: TestClient, key: Str, send: fn(TestClient, Bool?) -> Reply) -> Reply {
  (keyed, before) = (till.with_header("idempotency-key", key), remaining(till))
  preview = send(keyed, true)
  expect preview.status() == 200 and remaining(till) == before

  real = send(keyed, none)
  expect real.status() == 201 and remaining(till) != before
  expect real.json_at("receipt") == preview.json_at("receipt")
  real
}

test "a preview shows what would happen, and saves nothing" {
  with_server(() => {
    Shop { manager, till, ann } = open_shop()
    _ = work(manager, "ann", 1)
    sale = preview_and_send(till, "a", (by, preview) => sell(by, mixed_basket, preview: preview))
    id = sale.text_at("id")
    _ = preview_and_send(till, "b", (by, preview) => give_back(by, id, [1], preview: preview))
    _ = preview_and_send(till, "c", (by, preview) => {
      exchange(by, id, [2], [kettle], preview: preview)
    })

    expect ann.get("/workers/ann/receipts").int_at("items.size") == 1
    expect ann.get("/workers/ann/receipts/{id}/history").int_at("items.size") == 3
  })
}

test "a close with a query is refused, and only a preview in its body is one" {
  with_server(() => {
    Shop { manager, ann, .. } = open_shop()
    _ = work_days(manager, "ann", 5)
    nothing_carried = `{"carry_over":{"general":0,"workwear":0}}`
    for query in ["preview=true", "preview=false", "dry_run=1"] {
      expect manager.post("/seasons/1/close?{query}", nothing_carried).status() == 400
    }

    preview = close_season(manager, 1, 0, preview: true)
    expect preview.status() == 200 and preview.int_at("totals.expired.general") == 10_000
    expect manager.get("/seasons/1").json_at("closed_at") == "null" and remaining(ann).0 == 10_000
  })
}

// The tests below send what the functions in requests.tests can't, so they write out their fields.
const first_line = `"lines":[1]`
const one_kettle = `"items":[{"sku":"kettle","brand":"Acme","price":4000}]`

const new_policy: List<Text> = [
  `"general":{"percent":10,"per_shift":2000}`,
  `"workwear":{"percent":50,"per_shift":1000}`,
  `"excluded_brands":["Lux"]`,
]

test "a preview that's asked for in the query, or of a route that has none, is refused" {
  with_server(() => {
    Shop { manager, till, .. } = open_shop()
    shift = "/workers/ann/shifts/{work_days(manager, "ann", 5)[0]}"
    path = "/workers/ann/receipts/{buy_for(till, [scan("kettle", 10_000)], 7000)}"
    for reply in [
      till.post("/workers/ann/receipts?preview=true", object_of([one_kettle])),
      till.post("{path}/returns?preview=true", object_of([first_line])),
      till.post("{path}/exchanges?preview=true", object_of([first_line, one_kettle])),
      manager.put("/policy?preview=true", object_of(new_policy)),
      manager.delete("{shift}?preview=true"),
      manager.call("DELETE", shift, `{"preview":true}`),
      manager.post("/accounts/ann/disable", `{"preview":true}`),
    ] {
      expect reply.status() == 400
    }

    ann = log_in("ann")
    expect ann.get("/workers/ann/shifts").int_at("items.size") == 5
    expect ann.get("/workers/ann/receipts").int_at("items.size") == 1
    expect ann.get("{path}/history").int_at("items.size") == 1 and remaining(ann).0 == 7000
  })
}

// A path, and the fields of a body, that the owner can send to this route. A new route has to be
// added here.
fn working_request(route: Str, shift: Str, receipt: Str) -> (Text, List<Text>) {
  match route {
    "POST /login" => ("/login", [`"name":"ann"`, `"password":"ann password"`])
    "POST /logout" => ("/logout", [])
    "PUT /password" =>
      ("/password", [`"password":"boss password"`, `"new_password":"a fresh start"`])
    "POST /accounts" =>
      ("/accounts", [`"name":"bo"`, `"password":"bo password"`, `"role":"worker"`])
    "PUT /accounts/:name/password" => ("/accounts/ann/password", [`"password":"a fresh start"`])
    "POST /accounts/:name/disable" => ("/accounts/ann/disable", [])
    "POST /accounts/:name/enable" => ("/accounts/till/enable", [])
    "PUT /policy" => ("/policy", new_policy)
    "POST /workers/:name/shifts" =>
      ("/workers/ann/shifts", [`"start":"2027-01-01T09:00:00Z"`, `"end":"2027-01-01T17:00:00Z"`])
    "DELETE /workers/:name/shifts/:id" => ("/workers/ann/shifts/{shift}", [])
    "POST /workers/:name/receipts" => ("/workers/ann/receipts", [one_kettle])
    "POST /workers/:name/receipts/:id/returns" => ("{receipt}/returns", [first_line])
    "POST /workers/:name/receipts/:id/exchanges" =>
      ("{receipt}/exchanges", [first_line, one_kettle])
    "POST /seasons/:number/close" =>
      ("/seasons/1/close", [`"carry_over":{"general":0,"workwear":0}`])
    else => panic("there's no request for {route}")
  }
}

fn with_field(fields: [Text], first: Str) -> Text { object_of([copy first] + fields) }

fn write_routes() -> List<(Text, Text)> {
  var found = List<(Text, Text)>()
  with_server(() => found = scenarios.served_routes().filter(route => route.0 != "GET"))
  found
}

test "no route changes anything for a request that asks for a preview, however it asks" {
  (method, pattern) = each(write_routes())
  with_server(() => {
    Shop { manager, till, .. } = open_shop()
    shift = work_days(manager, "ann", 2)[0]
    receipt = "/workers/ann/receipts/{sell(till, [kettle]).text_at("id")}"
    expect disable(manager, "till").status() == 204
    (path, fields) = working_request("{method} {pattern}", shift, receipt)
    (boss, body) = (log_in("boss"), object_of(fields))
    before = scenarios.stored_rows()

    for query in ["preview=true", "preview", "%70review=1", "dry_run=1", "a=1&preview=false"] {
      expect boss.call(method, "{path}?{query}", body).status() == 400
    }

    has_preview = ["/receipts", "/returns", "/exchanges", "/close"].any(end => path.ends_with(end))
    for field in [`"preview":true`, `"pr\u0065view" : true`] {
      reply = boss.call(method, path, with_field(fields, field))
      expect reply.status() == if has_preview { 200 } else { 400 }
    }

    // Quotes get lost in a shell, and some clients encode a body twice.
    for garbled in [
      with_field(fields, `"preview":null`),
      with_field(fields, `"preview":true,"preview":false`),
      with_field(fields, "preview:true"),
      with_field(fields, "note:a=b,preview:true"),
      json.quote(with_field(fields, `"preview":true`)),
    ] {
      expect boss.call(method, path, garbled).status() == 400
    }

    form = "name=ann&password=ann+password&pr%65view=true"
    expect boss.call(method, path, form, :form).status() == 400
    parts = "--b\r\ncontent-disposition: form-data; name=\"preview\"\r\n\r\ntrue\r\n--b--\r\n"
    multipart = boss.with_header("content-type", "multipart/form-data; boundary=b")
    expect multipart.call(method, path, parts).status() == 400
    expect scenarios.stored_rows() == before

    // The same request does change something when it doesn't ask.
    expect boss.call(method, path, body).status() < 300 and scenarios.stored_rows() != before
  })
}

test "a request that only has the word in a value, or has an empty query, isn't refused" {
  with_server(() => {
    boss = log_in("boss")
    _ = hire(boss, "preview", "worker")
    form = "name=preview&password=preview+password"
    expect anonymous().post("/login", form, :form).status() == 200
    expect boss.post("/accounts/preview/disable", `{"reason":"preview"}`).status() == 204
    expect boss.post("/accounts/preview/enable?", "").status() == 204
    expect boss.get("/accounts?preview=true&limit=1").int_at("items.size") == 1
  })
}

test "a body that's too large to search for a preview is refused" {
  with_server(() => {
    Shop { manager, till, ann } = open_shop()
    body = json.object().put("preview", true).put("reason", "x".repeat(65_536)).finish()
    for (client, status) in [(manager, 413), (till, 403), (anonymous(), 401)] {
      expect client.post("/accounts/ann/disable", body).status() == status
    }

    expect ann.get("/workers/ann").json_at("has_left") == "false"
  })
}
