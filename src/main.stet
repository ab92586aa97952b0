// Tells a car charger how much it may draw without pushing its household into a dearer grid tier.
// The files named *_routes.stet have the routes, state.stet has the data, and access.stet says who
// may do what. NOTES.md lists the rules that must always hold, and README.md says what checks each.

import cores
import settings
import system
import server/auth
import server/config
import server/http
import server/members
import server/private_rows
import server/saved_state
import ./access
import ./accounts
import ./charging_routes
import ./household_routes
import ./key_routes
import ./month_routes
import ./need_routes
import ./reading_routes
import ./retries
import ./routine_routes
import ./state { database }

// These hold only proofs. Nothing calls them, but importing them makes their claims part of this
// program, so that it can't be released unless they're proved.
import ./amps_change_nothing_else
import ./following
import ./privacy

// A saved row can only be read for someone in its household, or to check a change against the
// rules. That takes these claims and those in src/access.stet. It trusts sign-in, and doesn't hide
// keys or counts.
claim never uses private_rows.read_as except [
  access.viewer_for,
  access.writer_for,
  state.State.rules,
]

claim never uses private_rows.Private.read_for_index

fn add_routes(edit router: http.Router<Text>) {
  accounts.add_routes(edit router)
  key_routes.add_routes(edit router)

  // These take a household's keys, as well as its owner's sessions.
  router.with(http.Options { caller_kinds: ["_", "team_key"] }, group => {
    household_routes.add_routes(edit group)
    reading_routes.add_routes(edit group)
    month_routes.add_routes(edit group)
    need_routes.add_routes(edit group)
    routine_routes.add_routes(edit group)
    charging_routes.add_routes(edit group)
  })

  router.health("/healthz", () => true)
}

fn sign_in(request: http.SignInRequest) -> auth.SignIn<Text> {
  members.identify_caller(request, database.members())
}

// HOSTS lists the names that the server answers to, and DATA is the folder for its data.
fn main() {
  system.private_file_modes()  // so that this machine's other users can't read what it saves
  host = settings.host("HOST") else "127.0.0.1"
  port = settings.port("PORT") else 8080

  // No part of a path is logged, since a caller may have put a key there by mistake.
  http_config = http.Config { max_body: 65_536 }

  // Check the settings first, since opening the data may upgrade it, and that can't be undone.
  http_config.validate(host)
  options = saved_state.Options { max_idempotency_keys_per_caller: retries.max_per_day }
  with saved_state.Store = database.open(options) {
    // Up to four cores serve requests. They share what's provided above, and each has its own
    // copy of anything that's created inside this call.
    cores.each(config.core_count(port), _ => {
      http.serve(
        host,
        port,
        http_config,
        sign_in,
        http.coded_errors,
        add_routes,
        store: database.upkeep(),
      )
    })
  }
}
