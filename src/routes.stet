// The server's routes.
import server/backend
import server/http
import server/jobs
import ./account
import ./account_mail
import ./calendar
import ./families
import ./history
import ./home
import ./hosting
import ./notices
import ./offers
import ./people
import ./placing
import ./reset
import ./state { database }
import ./stays
import ./students

// To keep one user from filling the server, add `calls_per_tenant` (`stet doc OVERLOAD`).
pub fn config() -> http.Config {
  http.Config {
    logged_params: ["id"],  // The log shows each mutation's id, so it mustn't be a secret.
  }
}

// A file's add_routes serves its queries and mutations.
pub fn add(edit router: backend.Router) {
  account.add_routes(edit router)
  calendar.add_routes(edit router)
  families.add_routes(edit router)
  history.add_routes(edit router)
  home.add_routes(edit router)
  hosting.add_routes(edit router)
  people.add_routes(edit router)
  placing.add_routes(edit router)
  reset.add_routes(edit router)
  stays.add_routes(edit router)
  students.add_routes(edit router)
  backend.add_sign_out(edit router, database)
  router.background(() => account_mail.send_links(database))
  router.background(() => notices.send_all())
  router.background(
    () => jobs.when_due(database, db => db.offers.times(it => it.expiry), offers.expire)
  )
}

// Says who sent each request.
pub fn identify(request: backend.Credentials) -> backend.Identity {
  backend.identify(request, database.members())
}
