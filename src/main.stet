// A service that applies a capped staff discount to shopping baskets. NOTES.md lists the rules that
// must always hold, and README.md says what checks each of them.

import cores
import settings
import system
import server/auth
import server/config
import server/http
import server/members
import server/saved_state
import ./access { Role }
import ./accounts
import ./checkout
import ./policy_routes
import ./previews
import ./privacy
import ./purchases
import ./seasons
import ./shifts
import ./state { database }
import ./workers

// The largest body that a route takes, unless it sets its own limit.
const max_body = 65_536

fn add_routes(edit router: http.Router<Text>) {
  accounts.add_routes(edit router)
  policy_routes.add_routes(edit router)
  workers.add_routes(edit router)
  shifts.add_routes(edit router)
  checkout.add_routes(edit router)
  purchases.add_routes(edit router)
  seasons.add_routes(edit router)
  router.health("/healthz", () => true)
}

fn sign_in(request: http.SignInRequest) -> auth.SignIn<Text> {
  members.identify_caller(request, database.members())
}

fn main() {
  system.private_file_modes()  // so that this machine's other users can't read what it saves
  host = settings.host("HOST") else "127.0.0.1"
  port = settings.port("PORT") else 8080
  http_config = http.Config { max_body: max_body, staff_role: Role.manager.rank }

  // Check the settings first, since opening the data may upgrade it, and that can't be undone.
  http_config.validate(host)
  with saved_state.Store = database.open() {
    rank = access.new_owner_rank(database.members().list().items)
    members.add_admin_from_env("OWNER_NAME", "OWNER_PASSWORD", database, role: rank)
    cores.each(config.core_count(port), _ => {
      http.serve(
        host,
        port,
        http_config,
        sign_in,
        http.coded_errors,
        add_routes,
        store: database.upkeep(),
        order: previews.Screen { max_body },
      )
    })
  }
}
