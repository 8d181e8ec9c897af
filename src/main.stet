// A service that turns wetland water orders into timed gate jobs. NOTES.md lists the rules that
// must always hold, and README.md says what checks each of them.
//
// Settings: HOST, PORT, HOSTS (the names that it answers to), DATA (its folder), and MANAGER_NAME
// and MANAGER_PASSWORD, which add a manager the first time that a name is seen.

import cores
import settings
import system
import server/auth
import server/config
import server/http
import server/members
import server/saved_state
import ./accounts
import ./job_routes
import ./order_routes
import ./state { database, manager_role }
import ./system_routes
import ./water_routes

fn add_routes(edit router: http.Router<Text>) {
  accounts.add_routes(edit router)
  system_routes.add_routes(edit router)

  // A request that replans the largest system can take a second, so this leaves room for a slow
  // machine.
  router.with(http.Options { cpu: 5s }, group => {
    order_routes.add_routes(edit group)
    job_routes.add_routes(edit group)
    water_routes.add_routes(edit group)
  })

  router.health("/healthz", () => true)
}

fn sign_in(request: http.SignInRequest) -> auth.SignIn<Text> {
  members.identify_caller(request, database.members())
}

fn main() {
  system.private_file_modes()  // so that this machine's other users can't read what it saves
  host = settings.host("HOST") else "127.0.0.1"
  port = settings.port("PORT") else 8080
  http_config = http.Config {
    max_body: 524_288,  // The largest system fits, even if its names are all JSON escapes.
    staff_role: manager_role,
    logged_params: ["system_id", "id"],
  }

  // Check the settings first, since opening the data may upgrade it, and that can't be undone.
  http_config.validate(host)
  with saved_state.Store = database.open() {
    accounts.add_manager()
    cores.each(config.core_count(port), _ => {
      http.serve(
        host,
        port,
        http_config,
        sign_in,
        http.coded_errors,
        add_routes,
        store: database.upkeep(),
      )
    })
  }
}
