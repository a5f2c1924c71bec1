// A reading guide for a children's press. NOTES.md lists the rules that must always hold, and
// README.md says what checks each of them.

import cores
import settings
import system
import server/auth
import server/config
import server/http
import server/members
import server/private_rows
import server/saved_state
import ./access
import ./accounts
import ./child_routes
import ./gap_routes
import ./guide_routes
import ./language_routes
import ./privacy
import ./reading_routes
import ./refusals
import ./state { database }
import ./story_routes

// A child's record is only opened by these functions, whichever route asks for it.
claim never uses private_rows.read_as except [
  access.reader_for,
  access.writer_for,
  access.progress_for_survey,
]

fn add_routes(edit router: http.Router<Text>) {
  accounts.add_routes(edit router)
  language_routes.add_routes(edit router)
  story_routes.add_routes(edit router)
  child_routes.add_routes(edit router)
  reading_routes.add_routes(edit router)
  guide_routes.add_routes(edit router)
  gap_routes.add_routes(edit router)
  router.health("/healthz", () => true)
}

fn sign_in(request: http.SignInRequest) -> auth.SignIn<Text> {
  members.identify_caller(request, database.members())
}

// HOSTS lists the names that the server answers to, and DATA is the folder for its data.
// ADMIN_NAME and ADMIN_PASSWORD make the chief editor's account.
fn main() {
  system.private_file_modes()  // so that this machine's other users can't read what it saves
  host = settings.host("HOST") else "127.0.0.1"
  port = settings.port("PORT") else 8080

  http_config = http.Config {
    max_body: 262_144,
    staff_role: state.editor_role,
    // The log shows these for each write, so they aren't secrets.
    logged_params: ["code", "id", "name"],
  }

  // Check the settings first, since opening the data may upgrade it, and that can't be undone.
  http_config.validate(host)
  with saved_state.Store = database.open() {
    accounts.add_chief()
    cores.each(config.core_count(port), _ => {
      http.serve(
        host,
        port,
        http_config,
        sign_in,
        refusals.respond,
        add_routes,
        store: database.upkeep(),
      )
    })
  }
}
