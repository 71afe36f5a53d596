// The server's routes.
import server/backend
import server/http
import ./account
import ./account_mail
import ./bundles
import ./changes
import ./editor
import ./inventory
import ./overview
import ./people
import ./preview
import ./releases
import ./reset
import ./review
import ./sample
import ./settled
import ./state { database }
import ./updates
import ./website

// To keep one user from filling the server, add `calls_per_tenant` (`stet doc OVERLOAD`).
pub fn config() -> http.Config {
  http.Config {
    logged_params: ["id"],  // The log shows each mutation's id, so it mustn't be a secret.
  }
}

// A file's add_routes serves its queries and mutations.
pub fn add(edit router: backend.Router) {
  account.add_routes(edit router)
  bundles.add_routes(edit router)
  changes.add_routes(edit router)
  editor.add_routes(edit router)
  inventory.add_routes(edit router)
  overview.add_routes(edit router)
  people.add_routes(edit router)
  preview.add_routes(edit router)
  releases.add_routes(edit router)
  reset.add_routes(edit router)
  review.add_routes(edit router)
  sample.add_routes(edit router)
  updates.add_routes(edit router)
  website.add_routes(edit router)
  backend.add_sign_out(edit router, database)
  router.background(() => settled.keep_up())
  router.background(() => account_mail.send_codes(database))
  router.background(() => account_mail.send_links(database))
}

// Says who sent each request.
pub fn identify(request: backend.Credentials) -> backend.Identity {
  backend.identify(request, database.members())
}
