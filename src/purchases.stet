// The routes that show a worker's receipts, and what has happened to each.
import json { Json }
import server/http { Request, SignedIn }
import server/verbs { Verbs }
import ./access { Worker }
import ./allowance { Amounts }
import ./history { Transaction }
import ./paging { Page, Wanted }
import ./state { database, State }
import ./views { ReceiptView }

pub fn add_routes(edit router: http.Router<Text>) {
  router.read("GET /workers/:name/receipts", list)
  router.read("GET /workers/:name/receipts/:id", show)
  router.read("GET /workers/:name/receipts/:id/history", show_history)
}

data Summary is Json { id: Text, at: Moment, charged: Int, refunded: Int, allowance_used: Amounts }

fn list(caller: SignedIn<Text>, request: Request, name: Str, wanted: Wanted) -> Page<Summary> {
  worker = access.worker(caller, name)
  database.read(request, state => summaries(state, worker, wanted))
}

fn summaries(state: State, worker: Worker, wanted: Wanted) -> Page<Summary> {
  claim if succeeds {
    every summary in result.items { state.purchases.row(summary.id)?.worker == worker.id }
  }

  purchases = state.purchases.all_with_key(it => it.worker, worker.id).reversed()
  paging.reply(purchases.page(wanted.from, wanted.limit, (id, purchase) => Summary {
    id,
    at: purchase.at,
    charged: purchase.receipt.charged,
    refunded: purchase.receipt.refunded,
    allowance_used: purchase.receipt.used,
  }))
}

pub data PurchaseView is Json { id: Text, at: Moment, receipt: ReceiptView }

fn show(caller: SignedIn<Text>, request: Request, name: Str, id: Str) -> PurchaseView {
  worker = access.worker(caller, name)
  database.read(request, state => view(state, worker, id))
}

pub fn view(state: State, worker: Worker, id: Str) -> PurchaseView {
  claim succeeds == (state.purchases.row(id)?.worker == worker.id)

  purchase = access.purchase(state, worker, id)
  PurchaseView { id, at: purchase.at, receipt: views.receipt_view(purchase.receipt) }
}

fn show_history(
  caller: SignedIn<Text>,
  request: Request,
  name: Str,
  id: Str,
  wanted: Wanted,
) -> Page<Transaction> {
  worker = access.worker(caller, name)
  database.read(request, state => history_of(state, worker, id, wanted))
}

fn history_of(state: State, worker: Worker, id: Str, wanted: Wanted) -> Page<Transaction> {
  claim if succeeds { state.purchases.row(id)?.worker == worker.id }
  claim if succeeds {
    every shown in result.items {
      any key: (Text, Text) { key.0 == id and state.transactions.row(key) == shown }
    }
  }

  _ = access.purchase(state, worker, id)  // This fails unless it's that worker's receipt.
  transactions = state.transactions.all().under(id)
  paging.reply(transactions.page(wanted.from, wanted.limit, (_, transaction) => transaction))
}
