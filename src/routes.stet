// The server's routes.
import server/backend
import server/http
import ./account
import ./account_mail
import ./balance
import ./downloads
import ./history
import ./orders
import ./outcomes
import ./people
import ./releases
import ./reset
import ./restrictions
import ./reviews
import ./session_log
import ./sessions
import ./state { database }
import ./studies
import ./suggestions
import ./tasks

// To keep one user from filling the server, add `calls_per_tenant` (`stet doc OVERLOAD`).
pub fn config() -> http.Config {
  http.Config {
    // A change holds up the others while it walks a caller's list, so this keeps every list short.
    max_body: 64 << 10,
    logged_params: ["id"],  // The log shows each mutation's id, so it mustn't be a secret.
  }
}

// A file's add_routes serves its queries and mutations.
pub fn add(edit router: backend.Router) {
  account.add_routes(edit router)
  balance.add_routes(edit router)
  downloads.add_routes(edit router)
  history.add_routes(edit router)
  orders.add_routes(edit router)
  outcomes.add_routes(edit router)
  people.add_routes(edit router)
  releases.add_routes(edit router)
  reset.add_routes(edit router)
  restrictions.add_routes(edit router)
  reviews.add_routes(edit router)
  session_log.add_routes(edit router)
  sessions.add_routes(edit router)
  studies.add_routes(edit router)
  suggestions.add_routes(edit router)
  tasks.add_routes(edit router)
  backend.add_sign_out(edit router, database)
  router.background(() => account_mail.send_links(database))
}

// Says who sent each request.
pub fn identify(request: backend.Credentials) -> backend.Identity {
  backend.identify(request, database.members())
}
