// A service that builds a hiring exam's answer key from teachers' sealed rankings, and scores the
// applicants against it. NOTES.md lists the rules that must always hold.

import cores
import settings
import system
import server/config
import server/http
import server/saved_state
import ./access
import ./answer_routes
import ./closing
import ./exam_routes
import ./invitation_routes
import ./result_routes
import ./shortlist_routes
import ./state { database }
import ./vault { Vault }

// A key or marks are only ever worked out by the route that closes an exam and saves them. A
// preview would give away the rankings of whoever handed in last.
claim never uses Vault.key except [closing.close]
claim never uses Vault.mark_applicants except [closing.close]

fn add_routes(edit router: http.Router<Text>) {
  exam_routes.add_routes(edit router)
  invitation_routes.add_routes(edit router)
  answer_routes.add_routes(edit router)
  closing.add_routes(edit router)
  result_routes.add_routes(edit router)
  shortlist_routes.add_routes(edit router)
  router.health("/healthz", () => true)
}

fn main() {
  system.private_file_modes()  // so that this machine's other users can't read the rankings
  host = settings.host("HOST") else "127.0.0.1"
  port = settings.port("PORT") else 8080
  office_tokens = config.tokens_from_env("OFFICE_TOKENS")
  http_config = http.Config {
    max_body: 65_536,
    staff_role: access.office_role,
    logged_params: ["exam_id", "id"],
  }

  // Check the settings first, since opening the data may upgrade it, and that can't be undone.
  http_config.validate(host)
  with saved_state.Store = database.open() {
    cores.each(config.core_count(port), _ => {
      http.serve(
        host,
        port,
        http_config,
        request => access.sign_in(office_tokens, request),
        http.coded_errors,
        add_routes,
        store: database.upkeep(),
      )
    })
  }
}
