// The server's routes, and its background jobs.
import server/backend
import server/http
import ./account
import ./account_mail
import ./alerts
import ./land
import ./letters
import ./mail_settings { Mailer }
import ./owners
import ./pasting
import ./people
import ./reset
import ./sensors
import ./spots
import ./state { database }
import ./surveys

pub fn config() -> http.Config {
  http.Config {
    logged_params: ["id"],  // The log shows each mutation's id, so it mustn't be a secret.
  }
}

// A file's add_routes serves its queries and mutations.
pub fn add(edit router: backend.Router) {
  account.add_routes(edit router)
  land.add_routes(edit router)
  owners.add_routes(edit router)
  pasting.add_routes(edit router)
  people.add_routes(edit router)
  reset.add_routes(edit router)
  sensors.add_routes(edit router)
  spots.add_routes(edit router)
  surveys.add_routes(edit router)
  backend.add_sign_out(edit router, database)
}

// Each job has a task of its own, so one that's stopped is restarted without the others.
pub fn add_mail_jobs(edit router: backend.Router, mailer: Mailer) {
  from mailer

  router.background(() => account_mail.send_codes(mailer))
  router.background(() => account_mail.send_links(mailer))
  router.background(() => letters.send_queued(mailer))
  router.background(() => alerts.send_queued(mailer))
}

// Says who sent each request.
pub fn identify(request: backend.Credentials) -> backend.Identity {
  backend.identify(request, database.members())
}
