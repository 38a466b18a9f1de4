// The server's routes.
import server/backend
import server/http
import server/verbs { Verbs }
import ./account
import ./account_mail
import ./choosing
import ./closing
import ./drawings
import ./entries
import ./people
import ./pickup
import ./prizes
import ./reset
import ./results
import ./slips
import ./state { database }
import ./visits

// To keep one user from filling the server, add `calls_per_tenant` (`stet doc OVERLOAD`).
pub fn config() -> http.Config {
  http.Config {
    logged_params: ["id"],  // The log shows each mutation's id, so it mustn't be a secret.
  }
}

// A file's add_routes serves its queries and mutations.
pub fn add(edit router: backend.Router) {
  account.add_routes(edit router)
  choosing.add_routes(edit router)
  closing.add_routes(edit router)
  drawings.add_routes(edit router)
  entries.add_routes(edit router)
  people.add_routes(edit router)
  pickup.add_routes(edit router)
  prizes.add_routes(edit router)
  reset.add_routes(edit router)
  results.add_routes(edit router)
  slips.add_routes(edit router)
  visits.add_routes(edit router)
  router.write("POST /_calls/sign_out", visits.sign_out)
  router.background(() => account_mail.send_codes(database))
  router.background(() => account_mail.send_links(database))
}

// Says who sent each request. A cookie that has no account's session in it may have a slip's.
pub fn identify(request: backend.Credentials) -> backend.Identity {
  member = backend.identify(request, database.members())
  if member is not (:expired | :unknown) { return member }
  holder = visits.identify(request)
  if holder is :known(_) { holder } else { member }
}
