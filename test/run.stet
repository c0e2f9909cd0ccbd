// Runs the largest basket through the built server, on real sockets and files.
import exec
import json { Json }
import settings
import web

data Login is Json { name: Text, password: Text }
data Session is Json { token: Text }
data Amounts is Json { general: Int, workwear: Int }
data Worker is Json { used: Amounts, remaining: Amounts }
data Receipt is Json { charged: Int, refunded: Int, paid: Int, ordinary_price: Int }
data Purchase is Json { id: Text, receipt: Receipt }

data Scan is Json {
  sku: Text,
  brand: Text,
  price: Int,
  floor_price: Int,
  workwear: Bool,
  offer: Text,
}

data Deal { kind: Text, quantity: Int, price: Int }
Deal is Json { kind as "type" }
data Sale is Json { items: List<Scan>, offers: Map<Text, Deal> }
data Exchange is Json { lines: List<Int>, items: List<Scan>, offers: Map<Text, Deal> }
data Return is Json { lines: List<Int> }

data Terms is Json { percent: Int, per_shift: Int }
data Policy is Json { general: Terms, workwear: Terms, excluded_brands: List<Text> }

const max_lines = 500
const seasons = 200
const max_price = 10_000_000
const password = "a long password"

fn longest_label(number: Int) -> Text { "{number}".pad_start(200, 'x') }

// Starts the server, and waits until it says that it's ready.
fn start() -> exec.Child {
  program = settings.program("PROGRAM") else panic("PROGRAM isn't set")
  options = exec.Start {
    output: :pipe,
    error: :inherit,
    overrides: exec.any_environment(),
    env: [
      exec.Variable { name: "OWNER_NAME", value: "boss" },
      exec.Variable { name: "OWNER_PASSWORD", value: password },
    ],
  }

  :started(server) = exec.start(program, options) else panic("the server didn't start")
  if Exec.stream(server, :output)?.next() is none { panic("the server didn't start") }
  server
}

fn set_up(api: web.Client) {
  terms = Terms { percent: 30, per_shift: max_price }
  policy = Policy {
    general: terms,
    workwear: terms,
    excluded_brands: List.filled_by(300, longest_label),
  }

  _ = api.request("/policy", web.Request { method: "PUT", body: :json(json.encode(policy)) })
  _ = api.post("/accounts", :json(`{"name":"ann","password":"her own password","role":"worker"}`))
  _ = api.post(
    "/workers/ann/shifts",
    :json(`{"start":"2020-01-01T09:00:00Z","end":"2020-01-01T17:00:00Z"}`),
  )
}

// Has as many offers as there's room for beside 51 exchanges, and breaks them all at once. The
// item that was exchanged has to be refunded in full.
fn break_many_offers(api: web.Client) {
  (count, deal) = (224, Deal { kind: "fixed_price", quantity: 2, price: 100 })
  offers = Map.of_pairs(List.filled_by(count + 1, at => (longest_label(at), deal)))
  scans = List.filled_by(2 * count + 1, at => Scan {
    sku: longest_label(at),
    brand: "Acme",
    price: 1000,
    floor_price: 2 * at,
    workwear: at % 4 == 0,
    offer: longest_label(at / 2),
  })

  var now =
    api.post_json<Purchase>("/workers/ann/receipts", json.encode(Sale { items: scans, offers }))
  id = copy now.id
  var swap = Exchange { lines: [], items: scans[2 * count..], offers }
  for line in scans.size..max_lines {
    swap.lines = [line]
    now = api.post_json<Purchase>("/workers/ann/receipts/{id}/exchanges", json.encode(swap))
  }

  one_of_each = Return { lines: List.filled_by(count, at => 2 * at + 1) }
  broken = api.post_json<Purchase>("/workers/ann/receipts/{id}/returns", json.encode(one_of_each))
  if broken.receipt.paid != now.receipt.paid { panic("a broken offer changed the price") }

  last = api.post_json<Purchase>("/workers/ann/receipts/{id}/returns", json.encode(Return {
    lines: [max_lines],
  }))

  if last.receipt.paid != count * deal.price { panic("a waiver was set against another item") }
}

// Each close carries on all that a worker can have.
fn close_seasons(api: web.Client) {
  most = json.object().put("general", max_price).put("workwear", max_price)
  body = json.object().object("carry_over", most).finish()
  for number in 1..=seasons { _ = api.post("/seasons/{number}/close", :json(body)) }
  _ = api.get("/seasons?limit=100")
  _ = api.get("/seasons/{seasons}/workers?limit=100")
  _ = api.get("/workers/ann/seasons?limit=100")
}

fn main() {
  url = settings.url("URL") else panic("URL isn't set")
  var api = web.Client { site: web.site(url) }, server = start()
  token = api.post_json<Session>("/login", json.encode(Login { name: "boss", password })).token
  api.auth = web.bearer_from_secret(copy token, url)
  set_up(api)
  break_many_offers(api)

  offer = longest_label(0)
  offers =
    Map.of_pairs([(offer, Deal { kind: "fixed_price", quantity: max_lines - 1, price: max_price })])
  scans = List.filled_by(max_lines, at => Scan {
    sku: longest_label(at),
    brand: longest_label(at),
    price: max_price - at,
    floor_price: max_price - 1000 * at,
    workwear: at % 2 == 0,
    offer,
  })

  // The exchange fills the receipt's last line, and the first return breaks its one huge bundle.
  sale = api.post_json<Purchase>("/workers/ann/receipts", json.encode(Sale {
    items: scans[1..],
    offers,
  }))

  if sale.receipt.paid != max_price { panic("the bundle's price is wrong") }
  swap = Exchange { lines: [2], items: scans[..1], offers }
  swapped = api.post_json<Purchase>("/workers/ann/receipts/{sale.id}/exchanges", json.encode(swap))
  if swapped.receipt.paid != max_price { panic("the exchange broke the bundle") }
  _ = api.post("/workers/ann/receipts/{sale.id}/returns", :json(json.encode(Return { lines: [1] })))

  // This one has no bundle, so it uses all of both allowances.
  loose = Sale {
    items: scans,
    offers: Map.of_pairs([(offer, Deal { kind: "fixed_price", quantity: 1000, price: 0 })]),
  }

  second = api.post_json<Purchase>("/workers/ann/receipts", json.encode(loose))
  if second.receipt.ordinary_price - second.receipt.paid != 2 * max_price {
    panic("the discount is wrong")
  }

  close_seasons(api)

  // The receipts and the seasons are really on the disk.
  _ = exec.stop(server, :kill, 0s)
  server = start()
  for (id, first_kept) in [(sale.id, 3), (second.id, 1)] {
    rest = Return { lines: List.filled_by(max_lines + 1 - first_kept, at => first_kept + at) }
    emptied =
      api.post_json<Purchase>("/workers/ann/receipts/{id}/returns", json.encode(rest)).receipt
    if emptied.refunded != emptied.charged { panic("the refunds don't add up") }
    _ = api.get("/workers/ann/receipts/{id}/history")
  }

  ann = api.get_json<Worker>("/workers/ann")
  if ann.used != Amounts { general: 0, workwear: 0 } { panic("the allowance wasn't restored") }
  if ann.remaining != Amounts { general: max_price, workwear: max_price } {
    panic("the allowance wasn't carried through every close")
  }

  if exec.stop(server, :term, 10s) is not :exited(0) { panic("the server didn't stop cleanly") }
}
