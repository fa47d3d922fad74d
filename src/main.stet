// A consultation service that finds camps of opinion from riders' votes, and the statements that
// every camp supports. NOTES.md has the rules that must always hold.

import cores
import settings
import system
import server/auth
import server/config
import server/http
import server/members
import server/rules
import server/saved_state
import ./access
import ./accounts
import ./consultations
import ./proofs/privacy
import ./publishing
import ./recount
import ./results
import ./state { database }
import ./statements
import ./voting

fn add_routes(edit router: http.Router<Text>) {
  accounts.add_routes(edit router)
  consultations.add_routes(edit router)
  statements.add_routes(edit router)
  voting.add_routes(edit router)
  results.add_routes(edit router)
  publishing.add_routes(edit router)
  recount.run_in_background(edit router)
  router.health("/healthz", () => true)
}

fn sign_in(request: http.SignInRequest) -> auth.SignIn<Text> {
  members.identify_caller(request, database.members())
}

fn main() {
  system.private_file_modes()  // so that this machine's other users can't read the votes
  host = settings.host("HOST") else "127.0.0.1"
  port = settings.port("PORT") else 8080
  http_config = http.Config { max_body: 65_536, staff_role: access.planner_role }

  // Check the settings first, since opening the data may upgrade it, and that can't be undone.
  http_config.validate(host)
  with saved_state.Store = database.open() {
    members.add_admin_from_env(
      "PLANNER_NAME",
      "PLANNER_PASSWORD",
      database,
      access.lead_planner_role,
    )

    // This can wait for the next start, so a full disk mustn't stop the server from serving reads.
    database.change(rules.no_caller(), (state, tx) => {
      state.mend_old_duplicates()
      recount.request_for_outdated(edit state, edit tx)
    }) catch e {
      Log.line("couldn't bring an earlier release's data up to date: {e}")
    }

    cores.each(config.core_count(port), _ => {
      http.serve(
        host,
        port,
        http_config,
        sign_in,
        http.coded_errors,
        add_routes,
        store: database.upkeep(),
      )
    })
  }
}
