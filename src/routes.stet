// The server's routes.
import server/backend
import server/http
import ./account
import ./account_mail
import ./careers
import ./catalog
import ./classes
import ./classroom
import ./enrolling
import ./giving
import ./mail_queue
import ./mailing
import ./people
import ./portfolio
import ./reset
import ./scripting
import ./standings
import ./state { database }
import ./studio

pub fn config() -> http.Config {
  http.Config {
    logged_params: ["id"],  // The log shows each mutation's id, so it mustn't be a secret.
  }
}

// A file's add_routes serves its queries and mutations.
pub fn add(edit router: backend.Router) {
  account.add_routes(edit router)
  careers.add_routes(edit router)
  catalog.add_routes(edit router)
  classes.add_routes(edit router)
  classroom.add_routes(edit router)
  enrolling.add_routes(edit router)
  giving.add_routes(edit router)
  mailing.add_routes(edit router)
  people.add_routes(edit router)
  portfolio.add_routes(edit router)
  reset.add_routes(edit router)
  scripting.add_routes(edit router)
  standings.add_routes(edit router)
  studio.add_routes(edit router)
  backend.add_sign_out(edit router, database)
  router.background(() => account_mail.send_links(database))
  router.background(() => mail_queue.send_all())
}

// Says who sent each request.
pub fn identify(request: backend.Credentials) -> backend.Identity {
  backend.identify(request, database.members())
}
