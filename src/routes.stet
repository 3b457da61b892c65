// The server's routes.
import server/backend
import server/http
import server/verbs { Verbs }
import ./account
import ./account_mail
import ./board
import ./follow_up
import ./logbook
import ./own_time
import ./patrol
import ./people
import ./photos
import ./planning
import ./profile
import ./reset
import ./sections
import ./sightings
import ./silence
import ./spot_board
import ./state { database }
import ./walks

// To keep one user from filling the server, add `calls_per_tenant` (`stet doc OVERLOAD`).
pub fn config() -> http.Config {
  http.Config {
    logged_params: ["id"],  // The log shows each mutation's id, so it mustn't be a secret.
  }
}

// The server draws a visit's first screen if it awaits only these, and it then shows before the
// script has come. The screens for a walk, a report and a recheck each await one that's left out,
// since their forms have to work from the moment that they show, even if the signal then goes. So
// don't add board/section, spot_board/one, planning/duty_phone or sightings/radio_sources.
pub const drawn_queries: [http.DrawnQuery] = [
  "/_calls/account",
  "/_calls/board/dike",
  "/_calls/logbook",
  "/_calls/planning/current",
  "/_calls/profile",
  "/_calls/sections",
  "/_calls/silence",
  "/_calls/spot_board/all",
]

// A file's add_routes serves its queries and mutations.
pub fn add(edit router: backend.Router) {
  account.add_routes(edit router)
  board.add_routes(edit router)
  follow_up.add_routes(edit router)
  logbook.add_routes(edit router)
  own_time.add_routes(edit router)
  patrol.add_routes(edit router)
  people.add_routes(edit router)
  photos.add_routes(edit router)
  planning.add_routes(edit router)
  profile.add_routes(edit router)
  reset.add_routes(edit router)
  sections.add_routes(edit router)
  sightings.add_routes(edit router)
  silence.add_routes(edit router)
  spot_board.add_routes(edit router)
  walks.add_routes(edit router)
  router.stream("GET /log.csv", logbook.download)
  router.stream("GET /photos/:id", photos.send)
  backend.add_sign_out(edit router, database)
  router.background(() => account_mail.send_codes(database))
  router.background(() => account_mail.send_links(database))
}

// Says who sent each request.
pub fn identify(request: backend.Credentials) -> backend.Identity {
  backend.identify(request, database.members())
}
