// The server's routes.
import server/backend
import server/http
import server/verbs { Verbs }
import ./account
import ./account_mail
import ./alarms
import ./appointments
import ./cases
import ./complaints
import ./docket
import ./exhibits
import ./handling
import ./lists
import ./notices
import ./offers
import ./panel
import ./people
import ./reset
import ./roster
import ./state { database }
import ./warnings

// To keep one user from filling the server, add `calls_per_tenant` (`stet doc OVERLOAD`).
pub fn config() -> http.Config {
  http.Config {
    logged_params: ["id"],  // The log shows each mutation's id, so it mustn't be a secret.
  }
}

// A file's add_routes serves its queries and mutations.
pub fn add(edit router: backend.Router) {
  account.add_routes(edit router)
  appointments.add_routes(edit router)
  cases.add_routes(edit router)
  complaints.add_routes(edit router)
  docket.add_routes(edit router)
  exhibits.add_routes(edit router)
  handling.add_routes(edit router)
  lists.add_routes(edit router)
  offers.add_routes(edit router)
  panel.add_routes(edit router)
  people.add_routes(edit router)
  reset.add_routes(edit router)
  roster.add_routes(edit router)
  warnings.add_routes(edit router)
  router.stream("GET /exhibits/:id/:exhibit_id", exhibits.send)
  backend.add_sign_out(edit router, database)
  router.background(() => account_mail.send_codes(database))
  router.background(() => account_mail.send_links(database))
  router.background(() => notices.send_queued())
  router.background(() => alarms.ring_when_due())
}

// Says who sent each request.
pub fn identify(request: backend.Credentials) -> backend.Identity {
  backend.identify(request, database.members())
}
