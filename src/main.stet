// Awards offshore wind plots from sealed bids.

import cores
import settings
import system
import server/auth
import server/config
import server/http
import server/members
import server/private_rows
import server/saved_state
import ./access
import ./accounts
import ./auctions
import ./awards
import ./bidders
import ./bids
import ./closing
import ./privacy
import ./state { State, agency_role, database }

// A sealed bid is only read for its own developer, or to decide and check its auction's awards.
claim never uses private_rows.read_as except [access.own_bid, access.unseal_bids]
claim never uses private_rows.Private.read_for_index
claim never uses access.unseal_bids except [closing.decide, closing.publish, State.rules]

fn add_routes(edit router: http.Router<Text>) {
  accounts.add_routes(edit router)
  auctions.add_routes(edit router)
  bidders.add_routes(edit router)
  bids.add_routes(edit router)
  awards.add_routes(edit router)
  closing.add_jobs(edit router)
  router.health("/healthz", () => true)
}

fn sign_in(request: http.SignInRequest) -> auth.SignIn<Text> {
  members.identify_caller(request, database.members())
}

fn main() {
  system.private_file_modes()  // so that this machine's other users can't read what it saves
  host = settings.host("HOST") else "127.0.0.1"
  port = settings.port("PORT") else 8080

  http_config = http.Config {
    max_body: 65_536,
    staff_role: agency_role,
    logged_params: ["id"],  // The log shows each write's :id, so it mustn't be a secret.
  }

  // Check the settings first, since opening the data may upgrade it, and that can't be undone.
  http_config.validate(host)
  with saved_state.Store = database.open() {
    accounts.add_agency_from_env()

    // Up to four cores serve requests. They share what's provided above, and each has its own
    // copy of anything that's created inside this call.
    cores.each(config.core_count(port), _ => {
      http.serve(
        host,
        port,
        http_config,
        sign_in,
        http.coded_errors,
        add_routes,
        store: database.upkeep(),
      )
    })
  }
}
