// The server's routes.
import server/backend
import server/http
import ./account
import ./account_mail
import ./brokers
import ./complaints
import ./matches
import ./matching
import ./news_mail
import ./people
import ./profile
import ./reset
import ./roll
import ./state { database }
import ./warnings

// No parameter is logged, since most say who has complained about whom.
pub fn config() -> http.Config { http.Config {} }

// A file's add_routes serves its queries and mutations.
pub fn add(edit router: backend.Router) {
  account.add_routes(edit router)
  brokers.add_routes(edit router)
  complaints.add_routes(edit router)
  matches.add_routes(edit router)
  people.add_routes(edit router)
  profile.add_routes(edit router)
  reset.add_routes(edit router)
  roll.add_routes(edit router)
  warnings.add_routes(edit router)
  backend.add_sign_out(edit router, database)
  router.background(() => account_mail.send_codes(database))
  router.background(() => account_mail.send_links(database))
  router.background(() => news_mail.send_all())
  router.background(() => matching.keep_reconsidering())
}

// Says who sent each request.
pub fn identify(request: backend.Credentials) -> backend.Identity {
  backend.identify(request, database.members())
}
