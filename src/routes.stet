// The server's routes.
import server/backend
import server/http
import ./account
import ./account_mail
import ./address
import ./advising
import ./cases
import ./hints
import ./history
import ./intake
import ./matches
import ./notes
import ./overview
import ./people
import ./reset
import ./returning
import ./roster
import ./search
import ./state { database }

// To keep one user from filling the server, add `calls_per_tenant` (`stet doc OVERLOAD`).
pub fn config() -> http.Config {
  http.Config {
    logged_params: ["id"],  // The log shows each mutation's id, so it mustn't be a secret.
  }
}

// A file's add_routes serves its queries and mutations.
pub fn add(edit router: backend.Router) {
  account.add_routes(edit router)
  address.add_routes(edit router)
  advising.add_routes(edit router)
  cases.add_routes(edit router)
  hints.add_routes(edit router)
  history.add_routes(edit router)
  intake.add_routes(edit router)
  matches.add_routes(edit router)
  notes.add_routes(edit router)
  overview.add_routes(edit router)
  people.add_routes(edit router)
  reset.add_routes(edit router)
  returning.add_routes(edit router)
  roster.add_routes(edit router)
  search.add_routes(edit router)
  backend.add_sign_out(edit router, database)
  router.background(() => account_mail.send_links())
  router.background(() => account_mail.send_codes())
  router.background(() => account_mail.send_notices())
}

// Says who sent each request.
pub fn identify(request: backend.Credentials) -> backend.Identity {
  backend.identify(request, database.members())
}
