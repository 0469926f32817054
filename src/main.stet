// An HTTP service for an escape room team's puzzle types and rooms. NOTES.md lists the rules that
// must always hold, and README.md says what checks each of them.

import cores
import settings
import system
import server/auth
import server/config
import server/http
import server/members
import server/saved_state
import ./access { Role }
import ./accounts
import ./game_routes
import ./ownership
import ./real_time
import ./result_routes
import ./room_routes
import ./state { database }
import ./type_routes

fn add_routes(edit router: http.Router<Text>) {
  accounts.add_routes(edit router)
  type_routes.add_routes(edit router)

  // The largest room takes most of the usual 250 ms, so allow for a slower machine.
  router.with(http.Options { cpu: 2s }, group => {
    room_routes.add_routes(edit group)
    game_routes.add_routes(edit group)
    result_routes.add_routes(edit group)
  })

  router.health("/healthz", () => true)
}

fn sign_in(request: http.SignInRequest) -> auth.SignIn<Text> {
  members.identify_caller(request, database.members())
}

fn main() {
  system.private_file_modes()  // so that this machine's other users can't read what it saves
  host = settings.host("HOST") else "127.0.0.1"
  port = settings.port("PORT") else 8080
  http_config = http.Config { max_body: 1 << 20, staff_role: Role.owner.rank }

  // Check the settings first, since opening the data may upgrade it, and that can't be undone.
  http_config.validate(host)
  with saved_state.Store = database.open(), settings.Given = settings.give(real_time.begin_run()) {
    ownership.set_from_env()
    cores.each(config.core_count(port), _ => {
      http.serve(
        host,
        port,
        http_config,
        sign_in,
        http.coded_errors,
        add_routes,
        store: database.upkeep(),
      )
    })
  }
}
