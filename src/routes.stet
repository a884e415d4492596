// The server's routes.
import server/backend
import server/http
import ./account
import ./account_mail
import ./bids
import ./credits
import ./days
import ./people
import ./ramp
import ./reports
import ./reset
import ./rounds
import ./state { database }
import ./statement
import ./winner_mail

// To keep one user from filling the server, add `calls_per_tenant` (`stet doc OVERLOAD`).
pub fn config() -> http.Config {
  http.Config {
    logged_params: ["id"],  // The log shows each mutation's id, so it mustn't be a secret.
  }
}

// A file's add_routes serves its queries and mutations.
pub fn add(edit router: backend.Router) {
  account.add_routes(edit router)
  bids.add_routes(edit router)
  credits.add_routes(edit router)
  days.add_routes(edit router)
  people.add_routes(edit router)
  ramp.add_routes(edit router)
  reports.add_routes(edit router)
  reset.add_routes(edit router)
  rounds.add_routes(edit router)
  statement.add_routes(edit router)
  backend.add_sign_out(edit router, database)
  router.background(() => account_mail.send_links(database))
  router.background(() => winner_mail.send_all())
}

// Says who sent each request.
pub fn identify(request: backend.Credentials) -> backend.Identity {
  backend.identify(request, database.members())
}
