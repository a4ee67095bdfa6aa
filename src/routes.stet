// The server's routes.
import server/backend
import server/http
import ./account
import ./account_mail
import ./answers
import ./closing
import ./drought
import ./excuses
import ./findings
import ./history
import ./inbox
import ./notice_mail
import ./notices
import ./open_notices
import ./people
import ./permits
import ./reclaims
import ./register
import ./reports
import ./requests
import ./reset
import ./state { database }

// To keep one user from filling the server, add `calls_per_tenant` (`stet doc OVERLOAD`).
pub fn config() -> http.Config {
  http.Config {
    logged_params: ["id"],  // The log shows each mutation's id, so it mustn't be a secret.
  }
}

// A file's add_routes serves its queries and mutations.
pub fn add(edit router: backend.Router) {
  account.add_routes(edit router)
  answers.add_routes(edit router)
  closing.add_routes(edit router)
  drought.add_routes(edit router)
  excuses.add_routes(edit router)
  findings.add_routes(edit router)
  history.add_routes(edit router)
  inbox.add_routes(edit router)
  notices.add_routes(edit router)
  open_notices.add_routes(edit router)
  people.add_routes(edit router)
  permits.add_routes(edit router)
  reclaims.add_routes(edit router)
  register.add_routes(edit router)
  reports.add_routes(edit router)
  requests.add_routes(edit router)
  reset.add_routes(edit router)
  backend.add_sign_out(edit router, database)
  router.background(() => account_mail.send_codes(database))
  router.background(() => account_mail.send_links(database))
  router.background(() => notice_mail.send_letters())
}

// Says who sent each request.
pub fn identify(request: backend.Credentials) -> backend.Identity {
  backend.identify(request, database.members())
}
