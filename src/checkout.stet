// The routes by which a register changes a worker's receipts.
import error
import json { Json }
import server/http { Created, Reply, Request, Response }
import server/saved_state { Tx }
import server/verbs { Verbs }
import ./access { Register, Worker }
import ./allowance { Allowance }
import ./basket { Deal }
import ./history { Kind, Transaction }
import ./receipt { NotKept, Receipt }
import ./scanning { Scans }
import ./state { database, Purchase, State }
import ./views { ReceiptView }

pub fn add_routes(edit router: http.Router<Text>) {
  router.with(http.Options { max_body: 1 << 20 }, group => {
    group.write("POST /workers/:name/receipts", sell)
    group.write("POST /workers/:name/receipts/:id/returns", take_back)
    group.write("POST /workers/:name/receipts/:id/exchanges", exchange)
  })
}

// A preview has no id.
data Outcome is Json { id: Text?, transaction: Transaction, receipt: ReceiptView }

// Saves a receipt along with its worker's allowance and the record of what changed. A preview
// gets the same answer, and saves nothing.
fn save(
  edit state: State,
  edit tx: Tx,
  kind: Kind,
  id: Str,
  purchase: Purchase,
  allowance: Allowance,
  is_preview: Bool,
) -> Response {
  before = state.purchases.get(id)?.receipt else Receipt.empty()
  expired = allowance.expired().minus(state.allowance(purchase.worker).expired())
  transaction =
    history.transaction(kind, tx.now, access.caller_name(tx), before, purchase.receipt, expired)
  view = views.receipt_view(purchase.receipt)
  if is_preview {
    tx.rollback()  // This leaves the request's idempotency key free for the real one.
    return http.json_of(200, Outcome { id: none, transaction, receipt: view })
  }

  state.purchases.put(id, purchase)
  state.allowances.put(purchase.worker, allowance)
  state.transactions.insert((id, tx.new_id()), transaction)
  Created(Outcome { id, transaction, receipt: view }).respond()
}

fn check_employed(tx: Tx, worker: Worker) {
  if access.has_left(tx, worker) {
    fail error.conflict("This worker no longer gets a staff discount.", code: "worker_left")
  }
}

data NewSale is Json { items: Scans, offers: Map<Text, Deal> = Map(), preview: Bool = false }

fn sell(register: Register, request: Request, name: Str, sale: NewSale) -> Response {
  worker = access.worker(register.caller, name)
  database.write(request, register.caller, (state, tx) => {
    check_employed(tx, worker)
    items = scanning.items(sale.items, sale.offers, state.policy())
    var allowance = state.allowance(worker.id)
    purchase = Purchase {
      worker: worker.id,
      at: tx.now,
      receipt: receipt.sell(items, edit allowance),
    }

    id = tx.new_id()
    if state.purchases.has(id) { panic("a new id isn't in use") }
    save(edit state, edit tx, :sale, id, purchase, allowance, sale.preview)
  })
}

type LineNumbers = List<Int>
  where not it.is_empty() and Set.of(it).size == it.size,
    "must have one or more line numbers, with none twice"

fn refusal(missing: NotKept) -> error.Error {
  error.conflict(
    "Line {missing.line} isn't on the receipt, or is already returned.",
    code: "not_kept",
  )
}

data NewReturn is Json { lines: LineNumbers, preview: Bool = false }

fn take_back(
  register: Register,
  request: Request,
  name: Str,
  id: Str,
  sent: NewReturn,
) -> Response {
  worker = access.worker(register.caller, name)
  database.write(request, register.caller, (state, tx) => {
    var purchase = access.purchase(state, worker, id), allowance = state.allowance(worker.id)
    has_left = access.has_left(tx, worker)
    purchase.receipt.take_back(sent.lines, edit allowance, has_left) catch e { fail refusal(e) }

    save(edit state, edit tx, :returned, id, purchase, allowance, sent.preview)
  })
}

data NewExchange is Json {
  lines: LineNumbers,
  items: Scans,
  offers: Map<Text, Deal> = Map(),
  preview: Bool = false,
}

fn exchange(
  register: Register,
  request: Request,
  name: Str,
  id: Str,
  sent: NewExchange,
) -> Response {
  worker = access.worker(register.caller, name)
  database.write(request, register.caller, (state, tx) => {
    var purchase = access.purchase(state, worker, id), allowance = state.allowance(worker.id)
    check_employed(tx, worker)
    added = scanning.items(sent.items, sent.offers, state.policy(), purchase.receipt.line_count())
    purchase.receipt.exchange(sent.lines, added, edit allowance) catch e { fail refusal(e) }
    save(edit state, edit tx, :exchange, id, purchase, allowance, sent.preview)
  })
}
