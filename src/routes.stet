// The server's routes.
import server/backend
import server/http
import ./account
import ./account_mail
import ./collections
import ./holdings
import ./institutions
import ./leads
import ./letters
import ./notes
import ./people
import ./replies
import ./requests
import ./reset
import ./search
import ./state { database }

// To keep one user from filling the server, add `calls_per_tenant` (`stet doc OVERLOAD`).
pub fn config() -> http.Config {
  http.Config {
    logged_params: ["id"],  // The log shows each mutation's id, so it mustn't be a secret.
  }
}

// A file's add_routes serves its queries and mutations.
pub fn add(edit router: backend.Router) {
  account.add_routes(edit router)
  collections.add_routes(edit router)
  holdings.add_routes(edit router)
  institutions.add_routes(edit router)
  leads.add_routes(edit router)
  letters.add_routes(edit router)
  notes.add_routes(edit router)
  people.add_routes(edit router)
  replies.add_routes(edit router)
  requests.add_routes(edit router)
  reset.add_routes(edit router)
  search.add_routes(edit router)
  backend.add_sign_out(edit router, database)
  router.background(() => account_mail.send_links(database))
}

// Says who sent each request.
pub fn identify(request: backend.Credentials) -> backend.Identity {
  backend.identify(request, database.members())
}
