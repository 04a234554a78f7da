// The server's routes.
import server/backend
import server/http
import server/verbs { Verbs }
import ./account
import ./account_mail
import ./add_ons
import ./answers
import ./copies
import ./links
import ./panel
import ./people
import ./picks
import ./pictures
import ./reset
import ./results
import ./segments
import ./stages
import ./state { database }
import ./studies

// To keep one user from filling the server, add `calls_per_tenant` (`stet doc OVERLOAD`).
pub fn config() -> http.Config {
  http.Config {
    logged_params: ["id"],  // The log shows each mutation's id, so it mustn't be a secret.
  }
}

// A file's add_routes serves its queries and mutations.
pub fn add(edit router: backend.Router) {
  account.add_routes(edit router)
  add_ons.add_routes(edit router)
  answers.add_routes(edit router)
  copies.add_routes(edit router)
  links.add_routes(edit router)
  panel.add_routes(edit router)
  people.add_routes(edit router)
  picks.add_routes(edit router)
  pictures.add_routes(edit router)
  reset.add_routes(edit router)
  results.add_routes(edit router)
  segments.add_routes(edit router)
  stages.add_routes(edit router)
  studies.add_routes(edit router)
  router.stream("GET /pictures/:study_id/:id", pictures.send)
  backend.add_sign_out(edit router, database)
  router.background(() => account_mail.send_codes(database))
  router.background(() => account_mail.send_links(database))
}

// Says who sent each request.
pub fn identify(request: backend.Credentials) -> backend.Identity {
  backend.identify(request, database.members())
}
