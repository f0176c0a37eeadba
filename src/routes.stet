// The server's routes.
import server/backend
import server/http
import ./account
import ./account_mail
import ./agenda
import ./call_sheets
import ./crew
import ./gigs
import ./notes
import ./outlook
import ./people
import ./replies
import ./reset
import ./reuse
import ./routines
import ./set_lists
import ./stakes
import ./state { database }
import ./swaps
import ./unconfirmed

// To keep one user from filling the server, add `calls_per_tenant` (`stet doc OVERLOAD`).
pub fn config() -> http.Config {
  http.Config {
    logged_params: ["id"],  // The log shows each mutation's id, so it mustn't be a secret.
  }
}

// A file's add_routes serves its queries and mutations.
pub fn add(edit router: backend.Router) {
  account.add_routes(edit router)
  agenda.add_routes(edit router)
  call_sheets.add_routes(edit router)
  crew.add_routes(edit router)
  gigs.add_routes(edit router)
  notes.add_routes(edit router)
  outlook.add_routes(edit router)
  people.add_routes(edit router)
  replies.add_routes(edit router)
  reset.add_routes(edit router)
  reuse.add_routes(edit router)
  routines.add_routes(edit router)
  set_lists.add_routes(edit router)
  stakes.add_routes(edit router)
  swaps.add_routes(edit router)
  unconfirmed.add_routes(edit router)
  backend.add_sign_out(edit router, database)
  router.background(() => account_mail.send_codes(database))
  router.background(() => account_mail.send_links(database))
}

// Says who sent each request.
pub fn identify(request: backend.Credentials) -> backend.Identity {
  backend.identify(request, database.members())
}
