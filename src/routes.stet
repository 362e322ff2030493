// The server's routes.
import server/backend
import server/http
import ./account
import ./account_mail
import ./answering
import ./asking
import ./example
import ./group_hint
import ./helping
import ./home
import ./insights
import ./notifications
import ./overview
import ./people
import ./puzzles
import ./reset
import ./stages
import ./state { database }

// To keep one user from filling the server, add `calls_per_tenant` (`stet doc OVERLOAD`).
pub fn config() -> http.Config {
  http.Config {
    logged_params: ["id"],  // The log shows each mutation's id, so it mustn't be a secret.
  }
}

// A file's add_routes serves its queries and mutations.
pub fn add(edit router: backend.Router) {
  account.add_routes(edit router)
  answering.add_routes(edit router)
  asking.add_routes(edit router)
  example.add_routes(edit router)
  helping.add_routes(edit router)
  home.add_routes(edit router)
  insights.add_routes(edit router)
  notifications.add_routes(edit router)
  overview.add_routes(edit router)
  people.add_routes(edit router)
  puzzles.add_routes(edit router)
  reset.add_routes(edit router)
  stages.add_routes(edit router)

  // The page sends back every request that it listed, and each may take 8 KB.
  router.with(http.Options { max_body: 20_000_000 }, group => group_hint.add_routes(edit group))

  backend.add_sign_out(edit router, database)
  router.background(() => account_mail.send_codes(database))
  router.background(() => account_mail.send_links(database))
  router.background(() => notifications.send_all())
}

// Says who sent each request.
pub fn identify(request: backend.Credentials) -> backend.Identity {
  backend.identify(request, database.members())
}
