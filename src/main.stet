// An office's file store, with a trash can. NOTES.md lists what must always hold, and README.md
// says what makes sure of each.
import cores
import settings
import system
import server/auth
import server/config
import server/http
import server/members
import server/saved_state
import ./accounts
import ./browse_routes
import ./erase
import ./item_routes
import ./room
import ./state { admin_role, database, first_admin_role, store_options }
import ./trash_routes

fn add_routes(edit router: http.Router<Text>) {
  // Only signing in and the health check are open to strangers.
  claim before http.Router.adds(_, route, _) {
    route.entry is :credential | :staff
      or route.text == "POST /login"
      or route.text == "GET /healthz"
  }

  accounts.add_routes(edit router)
  item_routes.add_routes(edit router)
  trash_routes.add_routes(edit router)
  browse_routes.add_routes(edit router)
  erase.sweep_in_background(edit router)
  router.health("/healthz", () => true)
}

fn sign_in(request: http.SignInRequest) -> auth.SignIn<Text> {
  members.identify_caller(request, database.members())
}

fn main() {
  system.private_file_modes()  // so that this machine's other users can't read what it saves
  host = settings.host("HOST") else "127.0.0.1"
  port = settings.port("PORT") else 8080
  http_config = http.Config { max_body: 65_536, staff_role: admin_role, logged_params: ["id"] }

  // Check the settings first, since opening the data may upgrade it, and that can't be undone.
  http_config.validate(host)
  room.check_memory_limit()
  with saved_state.Store = database.open(store_options) {
    members.add_admin_from_env("ADMIN_NAME", "ADMIN_PASSWORD", database, role: first_admin_role)
    cores.each(config.core_count(port), _ => {
      http.serve(
        host,
        port,
        http_config,
        sign_in,
        http.coded_errors,
        add_routes,
        store: database.upkeep(),
      )
    })
  }
}
