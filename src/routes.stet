// The server's routes.
import server/backend
import server/http
import server/jobs
import server/verbs { Verbs }
import ./account
import ./account_mail
import ./checklist
import ./class_sheet
import ./course
import ./holds
import ./overview
import ./people
import ./queue
import ./recorded
import ./requests
import ./reset
import ./sending
import ./skills
import ./spot_checks
import ./state { database }

pub fn config() -> http.Config {
  http.Config {
    logged_params: ["id"],  // The log shows each mutation's id, so it mustn't be a secret.

    // Anyone may join, so these keep one account from filling the server.
    calls_per_tenant: 100,
    calls_per_tenant_per_second: 50,
  }
}

// A file's add_routes serves its queries and mutations.
pub fn add(edit router: backend.Router) {
  account.add_routes(edit router)
  checklist.add_routes(edit router)
  course.add_routes(edit router)
  holds.add_routes(edit router)
  overview.add_routes(edit router)
  people.add_routes(edit router)
  queue.add_routes(edit router)
  recorded.add_routes(edit router)
  requests.add_routes(edit router)
  reset.add_routes(edit router)
  sending.add_routes(edit router)
  skills.add_routes(edit router)
  spot_checks.add_routes(edit router)
  router.read("GET /sign-offs.csv", class_sheet.download)
  backend.add_sign_out(edit router, database)
  router.background(() => account_mail.send_codes(database))
  router.background(() => account_mail.send_links(database))
  router.background(
    () => jobs.when_due(database, db => db.holds.times(it => it.lapses), holds.lapse)
  )
}

// Says who sent each request.
pub fn identify(request: backend.Credentials) -> backend.Identity {
  backend.identify(request, database.members())
}
