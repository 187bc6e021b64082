// A service that divides donors' money among applicants by reviewers' sealed value curves.

import cores
import settings
import system
import server/auth
import server/config
import server/http
import server/members
import server/private_rows
import server/saved_state
import ./access
import ./accounts
import ./amendments
import ./applicants
import ./conflicts
import ./curve_routes
import ./founders
import ./merges
import ./pledges
import ./privacy
import ./results
import ./rounds
import ./state { database }

// Only these functions can open a sealed row, whichever route calls them.
claim never uses private_rows.read_as except [
  access.own_curve,
  access.own_trust,
  access.gives_way,
  access.allocate,
  access.amend,
]

fn add_routes(edit router: http.Router<Text>) {
  accounts.add_routes(edit router)
  rounds.add_routes(edit router)
  applicants.add_routes(edit router)
  merges.add_routes(edit router)
  conflicts.add_routes(edit router)
  curve_routes.add_routes(edit router)
  pledges.add_routes(edit router)
  results.add_routes(edit router)
  amendments.add_routes(edit router)
  router.health("/healthz", () => true)
}

fn sign_in(request: http.SignInRequest) -> auth.SignIn<Text> {
  members.identify_caller(request, database.members())
}

fn main() {
  system.private_file_modes()  // so that this machine's other users can't read what it saves
  host = settings.host("HOST") else "127.0.0.1"
  port = settings.port("PORT") else 8080
  allowed = founders.from_settings()
  http_config = http.Config { max_body: 65_536 }

  // Check the settings first, since opening the data may upgrade it, and that can't be undone.
  http_config.validate(host)
  with settings.Given = settings.give(allowed), saved_state.Store = database.open() {
    cores.each(config.core_count(port), _ => {
      http.serve(
        host,
        port,
        http_config,
        sign_in,
        http.coded_errors,
        add_routes,
        store: database.upkeep(),
      )
    })
  }
}
