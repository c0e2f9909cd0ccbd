// The routes that show workers and their allowances.
import json { Json }
import server/http { Request, SignedIn }
import server/verbs { Verbs }
import ./access
import ./allowance { Amounts }
import ./state { database }

pub fn add_routes(edit router: http.Router<Text>) { router.read("GET /workers/:name", show) }

data WorkerView is Json {
  name: Text,
  has_left: Bool,
  earned: Amounts,
  used: Amounts,
  remaining: Amounts,
}

fn show(caller: SignedIn<Text>, request: Request, name: Str) -> WorkerView {
  worker = access.worker(caller, name)
  allowance = database.read(request, state => state.allowance(worker.id))
  WorkerView {
    name: worker.name,
    has_left: worker.has_left,
    earned: allowance.earned,
    used: allowance.used,
    remaining: allowance.remaining(),
  }
}
