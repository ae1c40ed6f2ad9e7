// The server's routes.
import server/backend
import server/http
import ./account
import ./account_mail
import ./catalog
import ./decline_notices
import ./declines
import ./desk
import ./fonts
import ./inbox
import ./people
import ./plans
import ./release_notices
import ./releases
import ./requests
import ./reset
import ./state { database }

pub fn config() -> http.Config {
  http.Config {
    logged_params: ["id"],  // The log shows each mutation's id, so it mustn't be a secret.
  }
}

// A file's add_routes serves its queries and mutations.
pub fn add(edit router: backend.Router) {
  account.add_routes(edit router)
  catalog.add_routes(edit router)
  declines.add_routes(edit router)
  desk.add_routes(edit router)
  fonts.add_routes(edit router)
  inbox.add_routes(edit router)
  people.add_routes(edit router)
  plans.add_routes(edit router)
  releases.add_routes(edit router)
  requests.add_routes(edit router)
  reset.add_routes(edit router)
  backend.add_sign_out(edit router, database)
  router.background(() => account_mail.send_codes(database))
  router.background(() => account_mail.send_links(database))
  router.background(() => release_notices.send_all())
  router.background(() => decline_notices.send_all())
}

// Says who sent each request.
pub fn identify(request: backend.Credentials) -> backend.Identity {
  backend.identify(request, database.members())
}
