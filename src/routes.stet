// The server's routes.
import server/backend
import server/http
import ./account
import ./account_mail
import ./boards
import ./conflicts
import ./crew
import ./handovers
import ./inbox
import ./notes
import ./people
import ./reset
import ./rulings
import ./scenes
import ./schedule
import ./state { database }
import ./summons
import ./take_down_mail
import ./take_downs

// To keep one user from filling the server, add `calls_per_tenant` (`stet doc OVERLOAD`).
pub fn config() -> http.Config {
  http.Config {
    logged_params: ["id"],  // The log shows each mutation's id, so it mustn't be a secret.
  }
}

// A file's add_routes serves its queries and mutations.
pub fn add(edit router: backend.Router) {
  account.add_routes(edit router)
  boards.add_routes(edit router)
  conflicts.add_routes(edit router)
  crew.add_routes(edit router)
  handovers.add_routes(edit router)
  inbox.add_routes(edit router)
  notes.add_routes(edit router)
  people.add_routes(edit router)
  reset.add_routes(edit router)
  rulings.add_routes(edit router)
  scenes.add_routes(edit router)
  schedule.add_routes(edit router)
  take_downs.add_routes(edit router)
  backend.add_sign_out(edit router, database)
  router.background(() => account_mail.send_links(database))
  router.background(() => summons.send_queued())
  router.background(() => take_down_mail.send_queued())
}

// Says who sent each request.
pub fn identify(request: backend.Credentials) -> backend.Identity {
  backend.identify(request, database.members())
}
