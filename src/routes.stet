// The server's routes.
import server/backend
import server/http
import ./account
import ./account_mail
import ./calendar
import ./days
import ./entries
import ./marking
import ./people
import ./planning
import ./reset
import ./results
import ./standings
import ./state { database }
import ./studio
import ./tries

// To keep one user from filling the server, add `calls_per_tenant`.
pub fn config() -> http.Config {
  http.Config {
    logged_params: ["id"],  // The log shows each mutation's id, so it mustn't be a secret.
  }
}

// A file's add_routes serves its queries and mutations.
pub fn add(edit router: backend.Router) {
  account.add_routes(edit router)
  calendar.add_routes(edit router)
  days.add_routes(edit router)
  entries.add_routes(edit router)
  people.add_routes(edit router)
  planning.add_routes(edit router)
  reset.add_routes(edit router)
  results.add_routes(edit router)
  standings.add_routes(edit router)
  studio.add_routes(edit router)
  tries.add_routes(edit router)
  backend.add_sign_out(edit router, database)
  router.background(() => marking.mark_days_as_they_end())
  router.background(() => account_mail.send_codes(database))
  router.background(() => account_mail.send_links(database))
}

// Says who sent each request.
pub fn identify(request: backend.Credentials) -> backend.Identity {
  backend.identify(request, database.members())
}
