// These tests run the real server on a simulated network, disk and clock.
import json
import tasks
import server/access_test { Customer }
import server/request_search
import server/scenarios { Reply, TestClient, anonymous, as_user, power_loss, start }
import server/two_worlds

with scenarios

pub fn with_server(scene: fn()) {
  scenarios.run(main, settings: ["OWNER_NAME=boss", "OWNER_PASSWORD=boss password"], scene)
}

fn try_login(name: Str, password: Str) -> Reply {
  anonymous().post("/login", json.object().put("name", name).put("password", password).finish())
}

fn log_in(name: Str) -> TestClient { as_user(name).with_login(try_login(name, "{name} password")) }

fn add_account(by: TestClient, name: Str, role: Str) -> Reply {
  body = json.object().put("name", name).put("password", "{name} password").put("role", role)
  by.post("/accounts", body.finish())
}

fn hire(by: TestClient, name: Str, role: Str) -> TestClient {
  expect add_account(by, name, role).status() == 201
  log_in(name)
}

data Shop { manager: TestClient, till: TestClient, ann: TestClient }

// A shift earns $20 and $10.
fn policy_with(general_percent: Int) -> Text {
  json
    .object()
    .object("general", json.object().put("percent", general_percent).put("per_shift", 2000))
    .object("workwear", json.object().put("percent", 50).put("per_shift", 1000))
    .put("excluded_brands", ["Lux"])
    .finish()
}

fn open_shop() -> Shop {
  manager = hire(log_in("boss"), "mia", "manager")
  expect manager.put("/policy", policy_with(30)).status() == 200
  Shop { manager, till: hire(manager, "till", "register"), ann: hire(manager, "ann", "worker") }
}

// The tests begin on 2027-03-01, so every day of February is over.
fn work(manager: TestClient, name: Str, day: Int, from: Int = 9, to: Int = 17) -> Reply {
  (began, ended) = (february(day, from), february(day, to))
  manager.post(
    "/workers/{name}/shifts",
    json.object().put("start", began).put("end", ended).finish(),
  )
}

fn february(day: Int, hour: Int) -> Text {
  "2027-02-{day.zero_pad(2)}T{hour.zero_pad(2)}:00:00.000Z"
}

const mixed_basket: Text = [
  `{"offers":{"socks":{"type":"cheapest_off","quantity":3,"percent":100}},"items":[`,
  `{"sku":"kettle","brand":"Acme","price":4000},`,
  `{"sku":"lamp","brand":"Acme","price":2000,"sale_price":1000},`,
  `{"sku":"socks","brand":"Acme","price":500,"quantity":3,"offer":"socks"},`,
  `{"sku":"scent","brand":"LUX","price":6000},`,
  `{"sku":"shirt","brand":"Acme","price":3000,"workwear":true}]}`,
].join("")

const kettle = `{"items":[{"sku":"kettle","brand":"Acme","price":4000}]}`

fn give_back(till: TestClient, id: Str, lines: List<Int>, name: Str = "ann") -> Reply {
  till.post("/workers/{name}/receipts/{id}/returns", json.object().put("lines", lines).finish())
}

// Uses each route that changes a worker's records, and returns the reply that has the receipt's id.
fn work_and_shop(manager: TestClient, till: TestClient, name: Str, day: Int) -> Reply {
  expect work(manager, name, day).status() == 201
  mistake = work(manager, name, day + 1).text_at("id")
  expect manager.delete("/workers/{name}/shifts/{mistake}").status() == 204
  kettles = kettle.replace("4000", `4000,"quantity":2`)
  id = till.post("/workers/{name}/receipts", kettles).text_at("id")
  expect give_back(till, id, [1], name).status() == 201
  till.post("/workers/{name}/receipts/{id}/exchanges", `{"lines":[2],` + kettle[1..])
}

test "nothing that a worker is sent depends on another's shifts, receipts or allowance" {
  set_time_limit(5m)
  two_worlds.run(with_server, worlds => {
    Shop { manager, till, ann } = open_shop()
    same = `{"password":"bo password","new_password":"bo password"}`
    first_session = hire(manager, "bo", "worker")
    bo = first_session.with_login(first_session.put("/password", same))

    // Ann's records come between Bo's, so that his lists have to page past them.
    _ = work_and_shop(manager, till, "bo", 1)
    hidden = worlds.secretly(
      owner: ann,
      outsiders: [bo, anonymous()],
      () => work_and_shop(manager, till, "ann", 3),
    )

    close_season(manager, 1, 5)
    _ = work_and_shop(manager, till, "bo", 5)
    for list in ["shifts", "receipts", "seasons"] {
      next = bo.get("/workers/bo/{list}?limit=1").text_at("next")
      expect bo.get("/workers/bo/{list}?from={next}").int_at("items.size") == 1
    }

    for name in ["ann", "bo"] {
      path = "/workers/{name}/receipts/{hidden.text_at("id")}"
      worlds.also_get([path, "{path}/history"])
    }
  })
}

fn with_open_shop(scene: fn()) {
  with_server(() => {
    _ = open_shop()
    scene()
  })
}

// Here the "customers" that are kept apart are workers.
fn set_up_worker(customer: Str) -> Customer {
  (owner, manager, till) = (log_in("boss"), log_in("mia"), log_in("till"))
  expect add_account(owner, "{customer}-owner", "owner").status() == 201
  expect add_account(manager, "{customer}-leaver", "worker").status() == 201
  for action in ["disable", "enable"] {
    _ = manager.post("/accounts/{customer}-leaver/{action}", "")
  }

  name = "{customer}-Worker"
  same = json.object().put("password", "{name} password").put("new_password", "{name} password")
  _ = hire(manager, name, "worker").put("/password", same.finish())
  (worker, spare) = (log_in(name), log_in(name))
  _ = work(manager, name, 1)
  _ = manager.delete("/workers/{name}/shifts/{work(manager, name, 2).text_at("id")}")

  // Asking in another spelling gives the reply a text that wasn't in the request, to know a leak
  // by.
  expect worker.get("/workers/{name.lower_ascii()}").text_at("name") == name
  id = till.post("/workers/{name}/receipts", mixed_basket.replace("lamp", "{name} lamp"))
    .text_at("id")
  _ = give_back(till, id, [5], name)
  _ = till.post("/workers/{name}/receipts/{id}/exchanges", `{"lines":[1,3],` + mixed_basket[1..])
  Customer {
    people: [worker],
    staff: [owner, manager, till],
    staff_only: [
      "/accounts/*",
      "PUT /policy",
      "POST DELETE /workers/:name/*",
      "/seasons/:number/*",
    ],
    refused: [
      (till, "/accounts/*"),
      (till, "PUT /policy"),
      (till, "/workers/:name/shifts/*"),
      (till, "/seasons/:number/*"),
    ],
    leavers: [(spare, spare.new_request("POST", "/logout", ""))],
  }
}

test "each route keeps workers apart" {
  set_time_limit(5m)
  access_test.run(with_open_shop, set_up_worker)
}

test "no sequence of requests breaks a rule" (seed: request_search.Seed) {
  set_time_limit(5m)
  request_search.run(with_open_shop, seed, set_up_worker)
}

// The carry-over is in dollars.
fn closing(general: Int, workwear: Int = 0, preview: Bool = false) -> Text {
  carry_over = json.object().put("general", 100 * general).put("workwear", 100 * workwear)
  json.object().object("carry_over", carry_over).put("preview", preview).finish()
}

fn close_season(manager: TestClient, number: Int, general: Int) {
  expect manager.post("/seasons/{number}/close", closing(general)).status() == 200
}
