// What one worker can learn of another, and which roles may call each route.
import server/access_test { Customer }
import server/request_search
import server/scenarios { Reply, TestClient, anonymous }
import server/two_worlds
import /src/main { with_server }
import ./requests {
  add_account, change_password, disable, enable, exchange, give_back, password_of, scan, sell,
  withdraw, work,
}
import ./shop { end_season, hire, kettle, log_in, mixed_basket, open_shop, Shop }

with scenarios

// Uses the route that changes a password, and leaves the password as it is.
fn keep_password(client: TestClient, name: Str) -> Reply {
  change_password(client, password_of(name), password_of(name))
}

// Uses each route that changes a worker's records, and returns the reply that has the receipt's id.
fn work_and_shop(manager: TestClient, till: TestClient, name: Str, day: Int) -> Reply {
  expect work(manager, name, day).status() == 201
  mistake = work(manager, name, day + 1).text_at("id")
  expect withdraw(manager, name, mistake).status() == 204
  id = sell(till, [scan("kettle", 4000, quantity: 2)], name).text_at("id")
  expect give_back(till, id, [1], name).status() == 201
  exchange(till, id, [2], [kettle], name)
}

test "nothing that a worker is sent depends on another's shifts, receipts or allowance" {
  set_time_limit(5m)
  two_worlds.run(with_server, worlds => {
    Shop { manager, till, ann } = open_shop()
    first_session = hire(manager, "bo", "worker")
    bo = first_session.with_login(keep_password(first_session, "bo"))

    // Ann's records come between Bo's, so that his lists have to page past them.
    _ = work_and_shop(manager, till, "bo", 1)
    hidden = worlds.secretly(
      owner: ann,
      outsiders: [bo, anonymous()],
      () => work_and_shop(manager, till, "ann", 3),
    )

    end_season(manager, 1, 500)
    _ = work_and_shop(manager, till, "bo", 5)
    for list in ["shifts", "receipts", "seasons"] {
      next = bo.get("/workers/bo/{list}?limit=1").text_at("next")
      expect bo.get("/workers/bo/{list}?from={next}").int_at("items.size") == 1
    }

    for name in ["ann", "bo"] {
      path = "/workers/{name}/receipts/{hidden.text_at("id")}"
      worlds.also_get([path, "{path}/history"])
    }
  })
}

fn with_open_shop(scene: fn()) {
  with_server(() => {
    _ = open_shop()
    scene()
  })
}

// Here the "customers" that are kept apart are workers.
fn set_up_worker(customer: Str) -> Customer {
  (owner, manager, till) = (log_in("boss"), log_in("mia"), log_in("till"))
  expect add_account(owner, "{customer}-owner", "owner").status() == 201
  expect add_account(manager, "{customer}-leaver", "worker").status() == 201
  _ = disable(manager, "{customer}-leaver")
  _ = enable(manager, "{customer}-leaver")

  name = "{customer}-Worker"
  _ = keep_password(hire(manager, name, "worker"), name)
  (worker, spare) = (log_in(name), log_in(name))
  _ = work(manager, name, 1)
  _ = withdraw(manager, name, work(manager, name, 2).text_at("id"))

  // Asking in another spelling gives the reply a text that wasn't in the request, to know a leak
  // by.
  expect worker.get("/workers/{name.lower_ascii()}").text_at("name") == name
  id = sell(till, mixed_basket + [scan("{name} lamp", 2000)], name).text_at("id")
  _ = give_back(till, id, [5], name)
  _ = exchange(till, id, [1, 3], mixed_basket, name)
  Customer {
    people: [worker],
    staff: [owner, manager, till],
    staff_only: [
      "/accounts/*",
      "PUT /policy",
      "POST DELETE /workers/:name/*",
      "/seasons/:number/*",
    ],
    refused: [
      (till, "/accounts/*"),
      (till, "PUT /policy"),
      (till, "/workers/:name/shifts/*"),
      (till, "/seasons/:number/*"),
    ],
    leavers: [(spare, spare.new_request("POST", "/logout", ""))],
  }
}

test "each route keeps workers apart" {
  set_time_limit(5m)
  access_test.run(with_open_shop, set_up_worker)
}

test "no sequence of requests breaks a rule" (seed: request_search.Seed) {
  set_time_limit(5m)
  request_search.run(with_open_shop, seed, set_up_worker)
}
