// A food co-op's shelf plan. NOTES.md has the rules that must always hold.
//
// An edit is merged into a shelf's listings (merge.stet), which are grouped and fitted into a plan
// (plan.stet) and saved as a new version (state.stet). Stockers get the steps to it (steps.stet).
// A product only leaves a shelf's listings by a coordinator's decision (decisions.stet).
import cores
import settings
import system
import server/auth
import server/config
import server/http
import server/members
import server/saved_state
import server/saved_state_disk
import ./access { Role }
import ./accounts
import ./displacing
import ./edit_routes
import ./product_routes
import ./removal_routes
import ./reset_routes
import ./shelf_routes
import ./state { database }

fn add_routes(edit router: http.Router<Text>) {
  accounts.add_routes(edit router)
  product_routes.add_routes(edit router)
  shelf_routes.add_routes(edit router)
  edit_routes.add_routes(edit router)
  removal_routes.add_routes(edit router)
  reset_routes.add_routes(edit router)
  router.health("/healthz", () => true)
}

fn sign_in(request: http.SignInRequest) -> auth.SignIn<Text> {
  members.identify_caller(request, database.members())
}

fn main() {
  system.private_file_modes()  // so that this machine's other users can't read what it saves
  host = settings.host("HOST") else "127.0.0.1"
  port = settings.port("PORT") else 8080
  http_config = http.Config {
    max_body: 65_536,
    max_kept_response: 4 << 20,  // A retried transfer gets two reports again, of up to 2 MB each.
    logged_params: ["code", "id", "product"],
  }

  // A phone that lost a reply may stay offline for weeks before it sends its edit again.
  store_options = saved_state.Options { idempotency_key_ttl: 24h * 30 }

  // Check the settings first, since opening the data may upgrade it, and that can't be undone.
  http_config.validate(host)
  with saved_state.Store = saved_state_disk.open(database, store_options) {
    members.add_admin_from_env(
      "COORDINATOR_NAME",
      "COORDINATOR_PASSWORD",
      database,
      role: Role.coordinator.rank,
    )

    cores.each(config.core_count(port), _ => {
      http.serve(
        host,
        port,
        http_config,
        sign_in,
        displacing.respond_to_error,
        add_routes,
        store: database.upkeep(),
      )
    })
  }
}
