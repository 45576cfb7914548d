// The server's routes.
import server/backend
import server/http
import ./account
import ./account_mail
import ./board
import ./history
import ./line_ups
import ./people
import ./reset
import ./review
import ./rota
import ./slots
import ./state { database }
import ./wording

// This sets no `calls_per_tenant`, since the desk has no quota.
pub fn config() -> http.Config {
  http.Config {
    logged_params: ["id"],  // The log shows each mutation's id, so it mustn't be a secret.
  }
}

// A file's add_routes serves its queries and mutations.
pub fn add(edit router: backend.Router) {
  account.add_routes(edit router)
  board.add_routes(edit router)
  history.add_routes(edit router)
  line_ups.add_routes(edit router)
  people.add_routes(edit router)
  reset.add_routes(edit router)
  review.add_routes(edit router)
  rota.add_routes(edit router)
  slots.add_routes(edit router)
  wording.add_routes(edit router)
  backend.add_sign_out(edit router, database)
  router.background(() => account_mail.send_codes(database))
  router.background(() => account_mail.send_links(database))
  router.background(() => state.save_changes_as_they_go_up())
}

// Says who sent each request.
pub fn identify(request: backend.Credentials) -> backend.Identity {
  backend.identify(request, database.members())
}
