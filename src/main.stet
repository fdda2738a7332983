// A service that ranks multicast rendezvous point placements for campus network teams. NOTES.md
// lists the rules that must always hold.

import cores
import settings
import system
import server/auth
import server/config
import server/http
import server/members
import server/private_rows
import server/saved_state
import ./access
import ./accounts
import ./downloads
import ./errors
import ./memory { Share }
import ./privacy
import ./state { database }
import ./studies
import ./workers

// A saved study can only be read for its own campus. That takes this claim and those in
// access.stet. It trusts sign-in, and doesn't follow a study once that has been read.
claim never uses private_rows.read_as except [
  access.viewer_for,
  access.writer_for,
  access.plan_for_job,
]

fn add_routes(edit router: http.Router<Text>) {
  accounts.add_routes(edit router)
  studies.add_routes(edit router)
  downloads.add_routes(edit router)
  workers.start(edit router)
  router.health("/healthz", () => true)
}

fn sign_in(request: http.SignInRequest) -> auth.SignIn<Text> {
  members.identify_caller(request, database.members())
}

// HOSTS lists the names that the server answers to, and DATA is the folder for its data.
fn main() {
  system.private_file_modes()  // so that this machine's other users can't read what it saves
  host = settings.host("HOST") else "127.0.0.1"
  port = settings.port("PORT") else 8080

  http_config = http.Config {
    max_body: 65_536,
    max_body_memory: Share.bodies.bytes().map(bytes => max(bytes, studies.max_form)),
    logged_params: ["id"],  // The log shows each write's :id, so it mustn't be a secret.
  }

  // Check the settings first, since opening the data may upgrade it, and that can't be undone.
  http_config.validate(host)
  with saved_state.Store = database.open() {
    // Up to four cores serve requests. They share what's provided above, and each has its own
    // copy of anything that's created inside this call.
    cores.each(config.core_count(port), _ => {
      http.serve(
        host,
        port,
        http_config,
        sign_in,
        errors.reply,
        add_routes,
        store: database.upkeep(),
      )
    })
  }
}
