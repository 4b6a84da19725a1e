// The calls that the server answers, and the mail that it sends in the background.
import server/backend
import server/http
import ./account
import ./account_mail
import ./board
import ./corrections
import ./excuses
import ./fleet
import ./history
import ./log_lines
import ./people
import ./reports
import ./request_mail
import ./requests
import ./reset
import ./state { database }

// This sets no limit on one account's calls, and README.md's Limits says what that allows.
pub fn config() -> http.Config {
  http.Config {
    logged_params: ["id"],  // The log says which boat or person a clerk changed.
  }
}

pub fn add(edit router: backend.Router) {
  account.add_routes(edit router)
  board.add_routes(edit router)
  corrections.add_routes(edit router)
  excuses.add_routes(edit router)
  fleet.add_routes(edit router)
  history.add_routes(edit router)
  log_lines.add_routes(edit router)
  people.add_routes(edit router)
  reports.add_routes(edit router)
  requests.add_routes(edit router)
  reset.add_routes(edit router)
  backend.add_sign_out(edit router, database)
  router.background(() => account_mail.send_codes(database))
  router.background(() => account_mail.send_links(database))
  router.background(() => request_mail.send_all())
}

// Says who sent each request.
pub fn identify(request: backend.Credentials) -> backend.Identity {
  backend.identify(request, database.members())
}
