// The server's routes.
import server/backend
import server/http
import server/verbs { Verbs }
import ./account
import ./account_mail
import ./bids
import ./commissioner
import ./deadlines
import ./invitations
import ./leagues
import ./market
import ./offers
import ./people
import ./reset
import ./results
import ./seasons
import ./state { database }
import ./teams
import ./trades
import ./weeks

// To keep one user from filling the server, add `calls_per_tenant` (`stet doc OVERLOAD`).
pub fn config() -> http.Config {
  http.Config {
    // Whoever reads the log may also play, and a line for each call would show them who is bidding.
    // people.stet logs what the staff do.
    audit_before_write: false,
    log_requests: false,
  }
}

// A file's add_routes serves its queries and mutations.
pub fn add(edit router: backend.Router) {
  account.add_routes(edit router)
  bids.add_routes(edit router)
  commissioner.add_routes(edit router)
  deadlines.add_routes(edit router)
  invitations.add_routes(edit router)
  leagues.add_routes(edit router)
  market.add_routes(edit router)
  offers.add_routes(edit router)
  people.add_routes(edit router)
  reset.add_routes(edit router)
  results.add_routes(edit router)
  seasons.add_routes(edit router)
  teams.add_routes(edit router)
  trades.add_routes(edit router)
  weeks.add_routes(edit router)
  backend.add_sign_out(edit router, database)
  router.background(() => account_mail.send_codes(database))
  router.background(() => account_mail.send_links(database))
}

// Serves the page as `router.public_page` would, but without its route for live changes. That one
// holds a question open and asks it again after every save, which shows when a rival bids. A page
// that finds no such route asks its queries again every two seconds, by its own clock.
pub fn add_page(edit router: backend.Router, page: http.StaticSite) {
  router.public_site("GET /*", page)
  router.public_assets("GET /assets/*", page)

  // The page keeps trying this, and with no route each try would be logged.
  router.read("POST /_calls/live", (_: http.Anyone) => http.empty(404))

  // The page asks this whether anyone is signed in.
  router.read("POST /_calls/session", (_: http.SignedIn<Text>) => http.empty(204))
}

// Says who sent each request.
pub fn identify(request: backend.Credentials) -> backend.Identity {
  backend.identify(request, database.members())
}
