// Fits textbook corrections into a new printing, and keeps the page numbers of the old ones.
// NOTES.md lists what must always hold, and README.md says what makes sure of each.

import cores
import settings
import system
import server/auth
import server/config
import server/http
import server/members
import server/saved_state
import ./access
import ./accounts
import ./corrections
import ./editions
import ./printings
import ./privacy
import ./reprints
import ./state { database }

// So no role changes unless the chair changes it.
claim never uses members.set_role except [accounts.set_role]

fn add_routes(edit router: http.Router<Text>) {
  accounts.add_routes(edit router)
  editions.add_routes(edit router)
  corrections.add_routes(edit router)
  reprints.add_routes(edit router)
  printings.add_routes(edit router)
  router.health("/healthz", () => true)
}

fn sign_in(request: http.SignInRequest) -> auth.SignIn<Text> {
  members.identify_caller(request, database.members())
}

// HOSTS lists the names that the server answers to, and DATA is the folder for its data.
fn main() {
  system.private_file_modes()  // so that this machine's other users can't read what it saves
  host = settings.host("HOST") else "127.0.0.1"
  port = settings.port("PORT") else 8080

  http_config = http.Config {
    max_body: 65_536,
    staff_role: access.chair_role,
    logged_params: ["id", "correction_id"],
  }

  // Check the settings first, since opening the data may upgrade it, and that can't be undone.
  http_config.validate(host)
  with saved_state.Store = database.open() {
    accounts.add_chair_from_env()
    cores.each(config.core_count(port), _ => {
      http.serve(
        host,
        port,
        http_config,
        sign_in,
        http.coded_errors,
        add_routes,
        store: database.upkeep(),
      )
    })
  }
}
