// The server's routes.
import server/backend
import server/http
import server/verbs { Verbs }
import ./account
import ./account_mail
import ./appointments
import ./board
import ./bookings
import ./delivery
import ./friends
import ./leaving
import ./pausing
import ./people
import ./pool
import ./profiles
import ./proposals
import ./records
import ./reset
import ./roster
import ./schedule
import ./state { database }
import ./strangers

pub fn config() -> http.Config {
  http.Config {
    logged_params: ["id"],  // The log shows each mutation's id, so it mustn't be a secret.
  }
}

// A file's add_routes serves its queries and mutations.
pub fn add(edit router: backend.Router) {
  account.add_routes(edit router)
  appointments.add_routes(edit router)
  board.add_routes(edit router)
  bookings.add_routes(edit router)
  friends.add_routes(edit router)
  leaving.add_routes(edit router)
  pausing.add_routes(edit router)
  people.add_routes(edit router)
  pool.add_routes(edit router)
  profiles.add_routes(edit router)
  proposals.add_routes(edit router)
  records.add_routes(edit router)
  router.read("GET /foursomes.csv", records.download)
  reset.add_routes(edit router)
  roster.add_routes(edit router)
  schedule.add_routes(edit router)
  strangers.add_routes(edit router)
  backend.add_sign_out(edit router, database)
  router.background(() => account_mail.send_codes(database))
  router.background(() => account_mail.send_links(database))
  router.background(() => delivery.send_queued())
}

// Says who sent each request.
pub fn identify(request: backend.Credentials) -> backend.Identity {
  backend.identify(request, database.members())
}
