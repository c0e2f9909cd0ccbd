// The routes that show and set the store's policy.
import server/http { Request, Response, SignedIn }
import server/verbs { Verbs }
import ./access { Manager }
import ./policy { Policy }
import ./state { database }

pub fn add_routes(edit router: http.Router<Text>) {
  router.read("GET /policy", show)

  // allow(mass-assignment): a manager sets the whole policy
  router.write("PUT /policy", set)
}

fn show(_: SignedIn<Text>, request: Request) -> Policy {
  database.read(request, state => state.policy())
}

fn set(caller: Manager, request: Request, new: Policy) -> Response {
  database.write(request, caller, (state, tx) => {
    state.policies.insert(tx.new_id(), new)
    http.json_of(200, new)
  })
}
