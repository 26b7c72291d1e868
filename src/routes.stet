// The server's routes.
import server/backend
import server/http
import ./account
import ./account_mail
import ./brokers
import ./complaints
import ./demands
import ./letterhead
import ./letters
import ./matches
import ./matching
import ./news_mail
import ./payments
import ./people
import ./profile
import ./proposals
import ./reset
import ./roll
import ./state { database }
import ./warnings

// The log mustn't say who has complained, and these settings are for all routes or none.
pub fn config() -> http.Config {
  http.Config {
    audit_before_write: false,  // That line has the caller of each write,
    quiet: true,                // and so does the line for a request that's turned away.
    log_requests: false,        // `stet run` would show a filing right after its owner's sign-in.
  }
}

// A file's add_routes serves its queries and mutations.
pub fn add(edit router: backend.Router) {
  account.add_routes(edit router)
  brokers.add_routes(edit router)
  complaints.add_routes(edit router)
  demands.add_routes(edit router)
  letterhead.add_routes(edit router)
  letters.add_routes(edit router)
  matches.add_routes(edit router)
  payments.add_routes(edit router)
  people.add_routes(edit router)
  profile.add_routes(edit router)
  proposals.add_routes(edit router)
  reset.add_routes(edit router)
  roll.add_routes(edit router)
  warnings.add_routes(edit router)
  backend.add_sign_out(edit router, database)
  router.background(() => account_mail.send_codes(database))
  router.background(() => account_mail.send_links(database))
  router.background(() => news_mail.send_all())
  router.background(() => matching.keep_reconsidering())
}

// Says who sent each request.
pub fn identify(request: backend.Credentials) -> backend.Identity {
  backend.identify(request, database.members())
}
