// The server's routes.
import calls
import error
import server/backend
import server/http
import server/sheets
import server/slots
import server/verbs { Verbs }
import ./account
import ./account_mail
import ./fieldwork
import ./people
import ./questions
import ./quotas
import ./reset
import ./results
import ./state { database }
import ./surveys
import ./taking

// To keep one user from filling the server, add `calls_per_tenant` (`stet doc OVERLOAD`).
pub fn config() -> http.Config {
  http.Config {
    logged_params: ["id"],  // The log shows each mutation's id, so it mustn't be a secret.
  }
}

// A file's add_routes serves its queries and mutations.
pub fn add(edit router: backend.Router) {
  account.add_routes(edit router)
  fieldwork.add_routes(edit router)
  people.add_routes(edit router)
  questions.add_routes(edit router)
  quotas.add_routes(edit router)
  reset.add_routes(edit router)
  results.add_routes(edit router)

  // Publishing or deleting a draft sends all of it, and the largest is nearly 4 MB.
  router.with(http.Options { max_body: 4 << 20 }, group => surveys.add_routes(edit group))
  taking.add_routes(edit router)
  router.stream("GET /surveys/:id/results.csv", download_results)
  backend.add_sign_out(edit router, database)
  router.background(() => account_mail.send_codes(database))
  router.background(() => account_mail.send_links(database))
}

// A download keeps its rows in memory for as long as its reader takes.
const downloads = slots.Limit { name: "downloads", max_per_key: 4 }

// A link leads here, so it isn't one of the page's calls. Anyone who is refused gets a plain 404.
fn download_results(user: backend.User, edit out: http.Stream, request: http.Request, id: Str) {
  slots.try_run(downloads, user.id, () => {
    sheet = database.read(request, db => {
      results.spreadsheet(db, user, id) catch calls.CallError(_) { fail error.not_found() }
    })

    file = http.bytes(200, sheets.content_type, []).as_attachment("results.csv")
    out.send_with(file, to => sheet.write(text => to.add(text)))
  }) else fail error.new(429, "Wait for one of your other downloads to end.")
}

// Says who sent each request.
pub fn identify(request: backend.Credentials) -> backend.Identity {
  backend.identify(request, database.members())
}
