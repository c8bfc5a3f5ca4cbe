// Shared tabs for a beach café, whose waiters often work without a signal. NOTES.md lists the rules
// that must always hold, and README.md says what checks each of them.

import cores
import settings
import system
import server/auth
import server/config
import server/http
import server/members
import server/saved_state
import ./accounts
import ./bills
import ./cashups
import ./corrections
import ./kitchen
import ./payments
import ./reviews
import ./state { database, owner_role }
import ./sync
import ./write_offs

fn add_routes(edit router: http.Router<Text>) {
  accounts.add_routes(edit router)
  sync.add_routes(edit router)
  bills.add_routes(edit router)
  kitchen.add_routes(edit router)
  payments.add_routes(edit router)
  reviews.add_routes(edit router)
  write_offs.add_routes(edit router)
  corrections.add_routes(edit router)
  cashups.add_routes(edit router)
  router.health("/healthz", () => true)
}

fn sign_in(request: http.SignInRequest) -> auth.SignIn<Text> {
  members.identify_caller(request, database.members())
}

pub fn main() {
  system.private_file_modes()  // so that this machine's other users can't read what it saves
  host = settings.host("HOST") else "127.0.0.1"
  port = settings.port("PORT") else 8080
  policy = sync.Policy {
    service: settings.int("SERVICE_PERCENT", 0, 100) else 10,
    waiter_discount: settings.int("WAITER_DISCOUNT_PERCENT", 0, 100) else 20,
  }

  http_config = http.Config {
    max_body: 65_536,
    staff_role: owner_role,
    logged_params: ["id"],  // The log shows each write's :id, so it mustn't be a secret.
  }

  // Check the settings first, since opening the data may upgrade it, and that can't be undone.
  http_config.validate(host)
  with saved_state.Store = database.open(), settings.Given = settings.give(policy) {
    members.add_admin_from_env("OWNER_NAME", "OWNER_PASSWORD", database, owner_role)
    with settings.Given = settings.give(accounts.named_owner()) {
      cores.each(config.core_count(port), _ => {
        http.serve(
          host,
          port,
          http_config,
          sign_in,
          http.coded_errors,
          add_routes,
          store: database.upkeep(),
        )
      })
    }
  }
}
