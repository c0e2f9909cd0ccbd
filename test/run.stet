// Runs the largest basket through the built server, on real sockets and files.
import exec
import json { Json }
import web
import ./built_server { log_in, start, stop }

data Amounts is Json { general: Int, workwear: Int }
data Worker is Json { used: Amounts, remaining: Amounts }
data Receipt is Json { charged: Int, refunded: Int, paid: Int, ordinary_price: Int }
data Purchase is Json { id: Text, receipt: Receipt }

data Scan is Json {
  sku: Text,
  brand: Text,
  price: Int,
  floor_price: Int,
  workwear: Bool,
  offer: Text,
}

data Deal { kind: Text, quantity: Int, price: Int }
Deal is Json { kind as "type" }
data Sale is Json { items: List<Scan>, offers: Map<Text, Deal> }
data Exchange is Json { lines: List<Int>, items: List<Scan>, offers: Map<Text, Deal> }
data Return is Json { lines: List<Int> }

data Terms is Json { percent: Int, per_shift: Int }
data Policy is Json { general: Terms, workwear: Terms, excluded_brands: List<Text> }

const max_lines = 500
const seasons = 200
const max_price = 10_000_000

fn longest_label(number: Int) -> Text { "{number}".pad_start(200, 'x') }

fn sell(api: web.Client, sale: Sale) -> Purchase {
  api.post_json<Purchase>("/workers/ann/receipts", json.encode(sale))
}

fn exchange(api: web.Client, id: Str, swap: Exchange) -> Receipt {
  api.post_json<Purchase>("/workers/ann/receipts/{id}/exchanges", json.encode(swap)).receipt
}

fn give_back(api: web.Client, id: Str, lines: List<Int>) -> Receipt {
  body = json.encode(Return { lines })
  api.post_json<Purchase>("/workers/ann/receipts/{id}/returns", body).receipt
}

fn set_up(api: web.Client) {
  terms = Terms { percent: 30, per_shift: max_price }
  policy = Policy {
    general: terms,
    workwear: terms,
    excluded_brands: List.filled_by(300, longest_label),
  }

  _ = api.request("/policy", web.Request { method: "PUT", body: :json(json.encode(policy)) })
  _ = api.post("/accounts", :json(`{"name":"ann","password":"her own password","role":"worker"}`))
  _ = api.post(
    "/workers/ann/shifts",
    :json(`{"start":"2020-01-01T09:00:00Z","end":"2020-01-01T17:00:00Z"}`),
  )
}

// Has as many offers as there's room for beside 51 exchanges, and breaks them all at once. The
// item that was exchanged has to be refunded in full.
fn break_many_offers(api: web.Client) {
  (count, deal) = (224, Deal { kind: "fixed_price", quantity: 2, price: 100 })
  offers = Map.of_pairs(List.filled_by(count + 1, at => (longest_label(at), deal)))
  scans = List.filled_by(2 * count + 1, at => Scan {
    sku: longest_label(at),
    brand: "Acme",
    price: 1000,
    floor_price: 2 * at,
    workwear: at % 4 == 0,
    offer: longest_label(at / 2),
  })

  sale = sell(api, Sale { items: scans, offers })
  var swap = Exchange { lines: [], items: scans[2 * count..], offers }, paid = sale.receipt.paid
  for line in scans.size..max_lines {
    swap.lines = [line]
    paid = exchange(api, sale.id, swap).paid
  }

  one_of_each = List.filled_by(count, at => 2 * at + 1)
  if give_back(api, sale.id, one_of_each).paid != paid { panic("a broken offer changed the price") }
  if give_back(api, sale.id, [max_lines]).paid != count * deal.price {
    panic("a waiver was set against another item")
  }
}

// The most lines, with the longest labels and the highest prices, all in one offer.
fn largest_basket(quantity: Int, price: Int) -> Sale {
  offer = longest_label(0)
  items = List.filled_by(max_lines, at => Scan {
    sku: longest_label(at),
    brand: longest_label(at),
    price: max_price - at,
    floor_price: max_price - 1000 * at,
    workwear: at % 2 == 0,
    offer,
  })

  Sale { items, offers: Map.of_pairs([(offer, Deal { kind: "fixed_price", quantity, price })]) }
}

// An exchange fills the receipt's last line, and a return then breaks its one huge bundle. Returns
// the receipt's id, with lines 1 and 2 gone.
fn break_largest_bundle(api: web.Client) -> Text {
  Sale { items, offers } = largest_basket(quantity: max_lines - 1, price: max_price)
  sale = sell(api, Sale { items: items[1..], offers })
  if sale.receipt.paid != max_price { panic("the bundle's price is wrong") }

  swapped = exchange(api, sale.id, Exchange { lines: [2], items: items[..1], offers })
  if swapped.paid != max_price { panic("the exchange broke the bundle") }
  _ = give_back(api, sale.id, [1])
  sale.id
}

// This basket is too small for a bundle, so it gets the staff discount. Returns the receipt's id.
fn use_both_allowances(api: web.Client) -> Text {
  sale = sell(api, largest_basket(quantity: 1000, price: 0))
  if sale.receipt.ordinary_price - sale.receipt.paid != 2 * max_price {
    panic("the discount is wrong")
  }

  sale.id
}

// Each close carries on all that a worker can have.
fn close_seasons(api: web.Client) {
  most = json.object().put("general", max_price).put("workwear", max_price)
  body = json.object().object("carry_over", most).finish()
  for number in 1..=seasons { _ = api.post("/seasons/{number}/close", :json(body)) }
  _ = api.get("/seasons?limit=100")
  _ = api.get("/seasons/{seasons}/workers?limit=100")
  _ = api.get("/workers/ann/seasons?limit=100")
}

fn return_the_rest(api: web.Client, id: Str, first_kept: Int) {
  rest = List.filled_by(max_lines + 1 - first_kept, at => first_kept + at)
  emptied = give_back(api, id, rest)
  if emptied.refunded != emptied.charged { panic("the refunds don't add up") }
  _ = api.get("/workers/ann/receipts/{id}/history")
}

fn check_allowance_is_whole(api: web.Client) {
  ann = api.get_json<Worker>("/workers/ann")
  if ann.used != Amounts { general: 0, workwear: 0 } { panic("the allowance wasn't restored") }
  if ann.remaining != Amounts { general: max_price, workwear: max_price } {
    panic("the allowance wasn't carried through every close")
  }
}

fn main() {
  var server = start()
  api = log_in("boss")
  set_up(api)
  break_many_offers(api)
  bundled = break_largest_bundle(api)
  discounted = use_both_allowances(api)
  close_seasons(api)

  // The receipts and the seasons are really on the disk.
  _ = exec.stop(server, :kill, 0s)
  server = start()
  return_the_rest(api, bundled, first_kept: 3)
  return_the_rest(api, discounted, first_kept: 1)
  check_allowance_is_whole(api)
  stop(server)
}
