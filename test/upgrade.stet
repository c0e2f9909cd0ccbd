// Runs the built server on data that earlier releases saved. In each folder, Boss is the owner, Ann
// has five shifts, and there's a register. Ann has a $100 kettle in the first two, and in
// before_seasons/, Bo is another worker.
import exec
import io
import json
import web
import ./built_server { log_in, password, start, stop }

const before_seasons = embed "before_seasons/"
const before_floors = embed "before_floors/"
const before_ranked_owners = embed "before_ranked_owners/"
const with_an_exchange = embed "with_an_exchange/"

fn start_on(saved: [(Str, [u8])], folder: Path, owner: Str = "boss") -> exec.Child {
  io.make_folders(folder)
  for (name, bytes) in saved { io.save("{folder}/{name}", bytes) }
  start(folder, owner)
}

// The id of one of Ann's receipts, counting from her latest.
fn receipt_id(api: web.Client, at: Int) -> Text {
  api.get_json<json.Tree>("/workers/ann/receipts").at("items").item(at).at("id").text()
}

// Ann's general rows in cents, newest first.
fn rows(api: web.Client) -> List<List<Int>> {
  var found = List<List<Int>>()
  statement = api.get_json<json.Tree>("/workers/ann/seasons")
  for row in statement.at("items").items() {
    fields = ["carried_in", "earned", "used", "expired", "left"]
    found.push(fields.map(field => row.at(field).at("general").int()))
  }

  found
}

fn open_without_seasons() {
  server = start_on(before_seasons, "seasons")
  (boss, till, ann) = (log_in("boss"), log_in("till"), log_in("ann"))
  if rows(ann) != [[0, 10_000, 3000, 0, 7000]] or rows(till) != rows(ann) {
    panic("the old records aren't all in season 1")
  }

  id = receipt_id(ann, 0)
  history = ann.get_json<json.Tree>("/workers/ann/receipts/{id}/history")
  if history.at("items").item(0).at("allowance_expired").json() != `{"general":0,"workwear":0}` {
    panic("an old transaction doesn't show that nothing expired")
  }

  // After a close, an old receipt and an old shift still belong to season 1.
  _ = boss.post("/seasons/1/close", :json(`{"carry_over":{"general":5000,"workwear":0}}`))
  _ = till.post("/workers/ann/receipts/{id}/returns", :json(`{"lines":[1]}`))
  shift = ann.get_json<json.Tree>("/workers/ann/shifts").at("items").item(0).at("id").text()
  _ = boss.request("/workers/ann/shifts/{shift}", web.Request { method: "DELETE" })
  if rows(ann) != [[5000, 0, 0, 0, 5000], [0, 8000, 0, 3000, 5000]] {
    panic("the old records didn't go back to season 1")
  }

  stop(server)
}

fn open_without_floors() {
  server = start_on(before_floors, "floors")
  till = log_in("till")
  id = receipt_id(till, 0)
  shown = till.get_json<json.Tree>("/workers/ann/receipts/{id}")
  if shown.at("receipt").at("lines").item(0).at("floor_price").int() != 0 {
    panic("an old line doesn't show a floor of 0")
  }

  made = till.post_json<json.Tree>("/workers/ann/receipts/{id}/returns", `{"lines":[1]}`)
  if made.at("transaction").at("refund").int() != 7000 { panic("an old line's refund is wrong") }
  stop(server)
}

// Returns the statuses of resetting this account's password, and then of disabling it.
fn shut_out(api: web.Client, name: Str) -> (u16?, u16?) {
  body = json.object().put("password", password).finish()
  reset = api.send("/accounts/{name}/password", web.Request { method: "PUT", body: :json(body) })
  disable = api.send("/accounts/{name}/disable", web.Request { method: "POST" })
  (reset.status(), disable.status())
}

fn replace_old_owner() {
  var server = start_on(before_ranked_owners, "owners", owner: "eve")
  (boss, eve) = (log_in("boss"), log_in("eve"))
  _ = boss.post("/accounts", :json(`{"name":"cal","password":"his own password","role":"owner"}`))
  if shut_out(boss, "eve") != (403, 403) or shut_out(boss, "cal") != (403, 403) {
    panic("the old owner has gained access")
  }

  if shut_out(eve, "boss") != (204, 204) { panic("the old owner can't be shut out") }
  stop(server)

  server = start("owners")
  accounts = eve.get_json<json.Tree>("/accounts")
  if accounts.at("items").item(0).json() != `{"name":"boss","role":"owner","disabled":true}`
      or accounts.at("items").item(3).json() != `{"name":"eve","role":"owner","disabled":false}` {
    panic("starting with the old owner's name changed an account")
  }

  _ = eve.post("/accounts/boss/enable", :json(`{}`))
  _ = log_in("boss")
  stop(server)
}

// Ann paid $70 for a $100 "IŞIK", though "Işık" is excluded. Before that she paid $200 for three
// items that would now cost $170.
fn keep_old_prices() {
  server = start_on(before_ranked_owners, "prices")
  till = log_in("till")
  for (at, paid, lines) in [(0, 7000, `{"lines":[1]}`), (1, 20_000, `{"lines":[1,2,3]}`)] {
    id = receipt_id(till, at)
    shown = till.get_json<json.Tree>("/workers/ann/receipts/{id}")
    if shown.at("receipt").at("paid").int() != paid { panic("an old receipt was repriced") }
    made = till.post_json<json.Tree>("/workers/ann/receipts/{id}/returns", copy lines)
    if made.at("transaction").at("refund").int() != paid { panic("an old refund is wrong") }
  }

  if rows(till) != [[0, 10_000, 0, 0, 10_000]] { panic("the allowance wasn't restored") }
  stop(server)
}

// After her first shift, Ann bought a $100 kettle for $80 and a $100 lamp. After the other four she
// exchanged the lamp for a $100 rug at $70, which is line 3. So the receipt has two limits.
fn keep_saved_limits() {
  server = start_on(with_an_exchange, "limits")
  till = log_in("till")
  id = receipt_id(till, 0)
  made = till.post_json<json.Tree>("/workers/ann/receipts/{id}/returns", `{"lines":[3]}`)
  if made.at("transaction").at("refund").int() != 7000 { panic("the rug's refund is wrong") }
  if made.at("receipt").at("paid").int() != 8000 { panic("the kettle has lost its limit") }
  if rows(till) != [[0, 10_000, 2000, 0, 8000]] { panic("the rug's allowance didn't go back") }
  stop(server)
}

fn main() {
  open_without_seasons()
  open_without_floors()
  replace_old_owner()
  keep_old_prices()
  keep_saved_limits()
}
