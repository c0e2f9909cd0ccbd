// The routes that show workers and their allowances.
import json { Json }
import server/http { Request, SignedIn }
import server/verbs { Verbs }
import ./access { Worker }
import ./allowance { Amounts }
import ./state { database, State }

pub fn add_routes(edit router: http.Router<Text>) { router.read("GET /workers/:name", show) }

pub data WorkerView is Json {
  name: Text,
  has_left: Bool,
  earned: Amounts,
  used: Amounts,
  expired: Amounts,
  remaining: Amounts,
}

fn show(caller: SignedIn<Text>, request: Request, name: Str) -> WorkerView {
  worker = access.worker(caller, name)
  database.read(request, state => view(state, worker))
}

pub fn view(state: State, worker: Worker) -> WorkerView {
  allowance = state.allowance(worker.id)
  WorkerView {
    name: worker.name,
    has_left: worker.has_left,
    earned: allowance.earned,
    used: allowance.used,
    expired: allowance.expired(),
    remaining: allowance.remaining(),
  }
}
