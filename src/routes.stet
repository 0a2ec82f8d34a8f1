// The server's routes.
import server/backend
import server/http
import ./account
import ./account_mail
import ./deciding
import ./lists
import ./merging
import ./notices
import ./objections
import ./owners
import ./people
import ./publishing
import ./representatives
import ./reset
import ./state { database }
import ./transfers
import ./vessels

pub fn config() -> http.Config {
  http.Config {
    logged_params: ["id"],  // The log shows each mutation's id, so it mustn't be a secret.
  }
}

// A file's add_routes serves its queries and mutations.
pub fn add(edit router: backend.Router) {
  account.add_routes(edit router)
  deciding.add_routes(edit router)
  lists.add_routes(edit router)
  objections.add_routes(edit router)
  transfers.add_routes(edit router)
  owners.add_routes(edit router)
  merging.add_routes(edit router)
  vessels.add_routes(edit router)
  publishing.add_routes(edit router)
  representatives.add_routes(edit router)
  people.add_routes(edit router)
  reset.add_routes(edit router)
  backend.add_sign_out(edit router, database)
  router.background(() => account_mail.send_codes(database))
  router.background(() => account_mail.send_links(database))
  router.background(() => notices.send_all())
}

// Says who sent each request.
pub fn identify(request: backend.Credentials) -> backend.Identity {
  backend.identify(request, database.members())
}
