// The server's routes.
import server/backend
import server/http
import ./account
import ./account_mail
import ./claims
import ./crosses
import ./history
import ./notes
import ./notices
import ./people
import ./plans
import ./proposals
import ./requests
import ./reset
import ./seasons
import ./sowing_days
import ./sowings
import ./state { database }
import ./varieties

// To keep one user from filling the server, add `calls_per_tenant` (`stet doc OVERLOAD`).
pub fn config() -> http.Config {
  http.Config {
    logged_params: ["id"],  // The log shows each mutation's id, so it mustn't be a secret.
  }
}

// A file's add_routes serves its queries and mutations.
pub fn add(edit router: backend.Router) {
  account.add_routes(edit router)
  claims.add_routes(edit router)
  crosses.add_routes(edit router)
  history.add_routes(edit router)
  notes.add_routes(edit router)
  notices.add_routes(edit router)
  people.add_routes(edit router)
  plans.add_routes(edit router)
  proposals.add_routes(edit router)
  requests.add_routes(edit router)
  reset.add_routes(edit router)
  seasons.add_routes(edit router)
  sowing_days.add_routes(edit router)
  sowings.add_routes(edit router)
  varieties.add_routes(edit router)
  backend.add_sign_out(edit router, database)
  router.background(() => account_mail.send_links(database))
}

// Says who sent each request.
pub fn identify(request: backend.Credentials) -> backend.Identity {
  backend.identify(request, database.members())
}
