// Close the Rosette: a correspondence tiling game, served over HTTP. NOTES.md lists the rules that
// must always hold, and README.md says how each is checked.

import cores
import settings
import system
import server/auth
import server/config
import server/http
import server/members
import server/private_rows
import server/saved_state
import ./access
import ./accounts
import ./board
import ./boards
import ./designs
import ./games
import ./play
import ./privacy
import ./state { database }

// Saved rows can only be opened through these functions, which say for whom.
claim never uses private_rows.read_as except [
  access.viewer_for,
  access.writer_for,
  access.read_game,
  access.taught_game,
  access.invited_game,
  access.invitation,
  state.State.rules,
  state.State.update_game,
  state.State.remove_member,
]

// A board can take seconds to build or search, so that's only done where other requests can go on.
// In a change it would hold up every writer, and be stopped after a second.
claim before board.Board.new(_) inside http.Request.compute, saved_state.Database.read { true }

claim before board.Board.tiles_near(_, _) inside http.Request.compute, saved_state.Database.read {
  true
}

fn add_routes(edit router: http.Router<Text>) {
  accounts.add_routes(edit router)
  designs.add_routes(edit router)
  games.add_routes(edit router)
  play.add_routes(edit router)
  boards.add_routes(edit router)
  router.health("/healthz", () => true)
}

fn sign_in(request: http.SignInRequest) -> auth.SignIn<Text> {
  members.identify_caller(request, database.members())
}

// HOSTS lists the names that the server answers to, and DATA is the folder for its data.
fn main() {
  system.private_file_modes()  // so that this machine's other users can't read what it saves
  host = settings.host("HOST") else "127.0.0.1"
  port = settings.port("PORT") else 8080

  http_config = http.Config {
    max_body: 65_536,
    logged_params: ["id"],  // The log shows each write's :id, so it mustn't be a secret.
  }

  // Check the settings first, since opening the data may upgrade it, and that can't be undone.
  http_config.validate(host)
  with saved_state.Store = database.open() {
    // Up to four cores serve requests. They share what's provided above, and each has its own
    // copy of anything that's created inside this call.
    cores.each(config.core_count(port), _ => {
      http.serve(
        host,
        port,
        http_config,
        sign_in,
        http.coded_errors,
        add_routes,
        store: database.upkeep(),
      )
    })
  }
}
