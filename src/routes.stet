// The server's routes.
import server/backend
import server/http
import ./acceptance
import ./account
import ./account_mail
import ./announcements
import ./change_mail
import ./corrections
import ./features
import ./history
import ./people
import ./plans
import ./publishing
import ./reset
import ./sample
import ./sentences
import ./stages
import ./state { database }

// To keep one user from filling the server, add `calls_per_tenant` (`stet doc OVERLOAD`).
pub fn config() -> http.Config {
  http.Config {
    logged_params: ["id"],  // The log shows each mutation's id, so it mustn't be a secret.
  }
}

// A file's add_routes serves its queries and mutations.
pub fn add(edit router: backend.Router) {
  acceptance.add_routes(edit router)
  account.add_routes(edit router)
  announcements.add_routes(edit router)
  corrections.add_routes(edit router)
  features.add_routes(edit router)
  history.add_routes(edit router)
  people.add_routes(edit router)
  plans.add_routes(edit router)
  publishing.add_routes(edit router)
  reset.add_routes(edit router)
  sample.add_routes(edit router)
  sentences.add_routes(edit router)
  stages.add_routes(edit router)
  backend.add_sign_out(edit router, database)
  router.background(() => account_mail.send_links(database))
  router.background(() => change_mail.send_queued())
}

// Says who sent each request.
pub fn identify(request: backend.Credentials) -> backend.Identity {
  backend.identify(request, database.members())
}
