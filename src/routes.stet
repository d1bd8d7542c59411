// The server's routes.
import server/backend
import server/http
import ./account
import ./account_mail
import ./candidates
import ./contests
import ./districts
import ./elections
import ./fairness
import ./history
import ./measure_withdrawals
import ./measures
import ./people
import ./precinct_import
import ./precincts
import ./printing
import ./proofs
import ./reset
import ./sample
import ./state { database }
import ./voters
import ./withdrawals

pub fn config() -> http.Config {
  http.Config {
    logged_params: ["id"],  // The log shows each mutation's id, so it mustn't be a secret.
  }
}

// A file's add_routes serves its queries and mutations.
pub fn add(edit router: backend.Router) {
  account.add_routes(edit router)
  candidates.add_routes(edit router)
  contests.add_routes(edit router)
  districts.add_routes(edit router)
  elections.add_routes(edit router)
  fairness.add_routes(edit router)
  history.add_routes(edit router)
  measure_withdrawals.add_routes(edit router)
  measures.add_routes(edit router)
  people.add_routes(edit router)
  precinct_import.add_routes(edit router)
  precincts.add_routes(edit router)
  printing.add_routes(edit router)
  proofs.add_routes(edit router)
  reset.add_routes(edit router)
  sample.add_routes(edit router)
  voters.add_routes(edit router)
  withdrawals.add_routes(edit router)
  backend.add_sign_out(edit router, database)
  router.background(() => account_mail.send_links(database))
}

// Says who sent each request.
pub fn identify(request: backend.Credentials) -> backend.Identity {
  backend.identify(request, database.members())
}
