// The server's routes.
import server/backend
import server/http
import ./account
import ./account_mail
import ./advice
import ./board
import ./bookmarks
import ./exclusions
import ./people
import ./posts
import ./reset
import ./rivalries
import ./shops
import ./state { database }
import ./summaries
import ./summary_setup
import ./threads

// To keep one user from filling the server, add `calls_per_tenant` (`stet doc OVERLOAD`).
// No argument is logged, since the log would then say who had joined which thread.
pub fn config() -> http.Config { http.Config {} }

// A file's add_routes serves its queries and mutations.
pub fn add(edit router: backend.Router) {
  account.add_routes(edit router)
  advice.add_routes(edit router)
  board.add_routes(edit router)
  bookmarks.add_routes(edit router)
  exclusions.add_routes(edit router)
  people.add_routes(edit router)
  posts.add_routes(edit router)
  reset.add_routes(edit router)
  rivalries.add_routes(edit router)
  shops.add_routes(edit router)
  summaries.add_routes(edit router)
  threads.add_routes(edit router)
  backend.add_sign_out(edit router, database)
  router.background(() => account_mail.send_links(database))
  summary_setup.add_jobs(edit router)
}

// Says who sent each request.
pub fn identify(request: backend.Credentials) -> backend.Identity {
  backend.identify(request, database.members())
}
