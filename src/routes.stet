// The server's routes.
import server/backend
import server/http
import ../share/import_limits
import ./account
import ./account_mail
import ./history
import ./imports
import ./modules
import ./notices
import ./people
import ./places
import ./profiles
import ./reset
import ./retirement
import ./returning
import ./reviews
import ./roster
import ./state { database }
import ./stepping_down

// To keep one user from filling the server, add `calls_per_tenant` (`stet doc OVERLOAD`).
pub fn config() -> http.Config {
  http.Config {
    logged_params: ["id"],  // The log shows each mutation's id, so it mustn't be a secret.
  }
}

// A file of reviews is sent as JSON, where each of its bytes can take up to six.
const import_options = http.Options { max_body: 7 * import_limits.max_bytes }

// A file's add_routes serves its queries and mutations.
pub fn add(edit router: backend.Router) {
  account.add_routes(edit router)
  history.add_routes(edit router)
  router.with(import_options, group => imports.add_routes(edit group))
  modules.add_routes(edit router)
  people.add_routes(edit router)
  places.add_routes(edit router)
  profiles.add_routes(edit router)
  reset.add_routes(edit router)
  retirement.add_routes(edit router)
  returning.add_routes(edit router)
  reviews.add_routes(edit router)
  roster.add_routes(edit router)
  stepping_down.add_routes(edit router)
  backend.add_sign_out(edit router, database)
  router.background(() => account_mail.send_codes(database))
  router.background(() => account_mail.send_links(database))
  router.background(() => notices.send_all())
}

// Says who sent each request.
pub fn identify(request: backend.Credentials) -> backend.Identity {
  backend.identify(request, database.members())
}
