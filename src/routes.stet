// The server's routes.
import server/backend
import server/http
import ./account
import ./account_mail
import ./counter
import ./history
import ./kinds
import ./lots
import ./notice_mail
import ./orders
import ./people
import ./pickup
import ./requests
import ./reset
import ./rounds
import ./sale
import ./state { database }

// To keep one user from filling the server, add `calls_per_tenant` (`stet doc OVERLOAD`).
pub fn config() -> http.Config {
  http.Config {
    logged_params: ["id"],  // The log shows each mutation's id, so it mustn't be a secret.
  }
}

// A file's add_routes serves its queries and mutations.
pub fn add(edit router: backend.Router) {
  account.add_routes(edit router)
  counter.add_routes(edit router)
  history.add_routes(edit router)
  kinds.add_routes(edit router)
  lots.add_routes(edit router)
  orders.add_routes(edit router)
  people.add_routes(edit router)
  pickup.add_routes(edit router)
  requests.add_routes(edit router)
  reset.add_routes(edit router)
  sale.add_routes(edit router)
  backend.add_sign_out(edit router, database)
  router.background(() => account_mail.send_codes(database))
  router.background(() => account_mail.send_links(database))
  router.background(() => rounds.keep_making_rounds())
  router.background(() => notice_mail.send_notices())
  router.background(() => notice_mail.send_answers())
}

// Says who sent each request.
pub fn identify(request: backend.Credentials) -> backend.Identity {
  backend.identify(request, database.members())
}
