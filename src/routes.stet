// The server's routes.
import server/backend
import server/http
import ./account
import ./account_mail
import ./apartments
import ./board
import ./building
import ./closing
import ./credit_sheet
import ./credits
import ./equipment
import ./failures
import ./homes
import ./logbook
import ./my_home
import ./needs
import ./people
import ./reset
import ./sample
import ./state { database }
import ./tenancies

// To keep one user from filling the server, add `calls_per_tenant` (`stet doc OVERLOAD`).
pub fn config() -> http.Config {
  http.Config {
    logged_params: ["id"],  // The log shows each mutation's id, so it mustn't be a secret.
  }
}

// A file's add_routes serves its queries and mutations.
pub fn add(edit router: backend.Router) {
  account.add_routes(edit router)
  apartments.add_routes(edit router)
  board.add_routes(edit router)
  building.add_routes(edit router)
  closing.add_routes(edit router)
  credits.add_routes(edit router)
  equipment.add_routes(edit router)
  failures.add_routes(edit router)
  homes.add_routes(edit router)
  logbook.add_routes(edit router)
  my_home.add_routes(edit router)
  needs.add_routes(edit router)
  people.add_routes(edit router)
  reset.add_routes(edit router)
  sample.add_routes(edit router)
  tenancies.add_routes(edit router)
  credit_sheet.add_downloads(edit router)
  backend.add_sign_out(edit router, database)
  router.background(() => account_mail.send_codes(database))
  router.background(() => account_mail.send_links(database))
}

// Says who sent each request.
pub fn identify(request: backend.Credentials) -> backend.Identity {
  backend.identify(request, database.members())
}
