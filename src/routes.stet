// The server's routes.
import server/backend
import server/http
import ./account
import ./account_mail
import ./bundling
import ./checking
import ./loads
import ./materials
import ./people
import ./places
import ./reset
import ./results
import ./sheet_entry
import ./sheets
import ./state { database }
import ./to_do
import ./weighing

pub fn config() -> http.Config {
  http.Config {
    logged_params: ["id"],  // The log shows each mutation's id, so it mustn't be a secret.
  }
}

// A file's add_routes serves its queries and mutations.
pub fn add(edit router: backend.Router) {
  account.add_routes(edit router)
  bundling.add_routes(edit router)
  checking.add_routes(edit router)
  loads.add_routes(edit router)
  materials.add_routes(edit router)
  people.add_routes(edit router)
  places.add_routes(edit router)
  reset.add_routes(edit router)
  results.add_routes(edit router)
  sheet_entry.add_routes(edit router)
  sheets.add_routes(edit router)
  to_do.add_routes(edit router)
  weighing.add_routes(edit router)
  backend.add_sign_out(edit router, database)
  router.background(() => account_mail.send_codes(database))
  router.background(() => account_mail.send_links(database))
}

// Says who sent each request.
pub fn identify(request: backend.Credentials) -> backend.Identity {
  backend.identify(request, database.members())
}
