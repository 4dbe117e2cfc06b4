// Who may see and do what. Queries and mutations get their rows from these functions, and don't
// test the user themselves.
import calls
import server/backend { User }
import server/private_rows { Private }
import ./response { Response }
import ./roles { Role }
import ./state { State }
import ./survey { Survey }

pub fn is_researcher(user: User) -> Bool { user.role >= Role.researcher.rank() }
pub fn is_admin(user: User) -> Bool { user.role >= Role.admin.rank() }

// Returns a summary of each, newest first. Whole surveys could take more memory than a request has.
fn list_surveys<T: Owned>(
  db: State,
  is_listed: fn(Survey) -> Bool,
  summarize: fn(Str, Survey) -> T,
) -> List<T> {
  var summaries = List<T>()
  db.surveys.scan_from("", (id, survey) => {
    if is_listed(survey) { summaries.push(summarize(id, survey)) }
    true
  })

  summaries.reverse()
  summaries
}

// ## Researchers

pub fn check_researcher(user: User) {
  if not is_researcher(user) {
    fail calls.forbidden("Only researchers can write and run surveys.")
  }
}

fn may_run(user: User, survey: Survey) -> Bool {
  is_admin(user) or (is_researcher(user) and survey.author_id == user.id)
}

pub fn surveys_to_run<T: Owned>(db: State, user: User, summarize: fn(Str, Survey) -> T) -> List<T> {
  check_researcher(user)
  list_surveys(db, survey => may_run(user, survey), summarize)
}

// Another researcher's survey gets the same answer as one that doesn't exist.
pub fn survey_to_run(db: State, user: User, id: Str) -> Survey {
  check_researcher(user)
  if db.surveys.get(id) is some(survey) and may_run(user, survey) { return survey }
  fail calls.not_found("There's no such survey.")
}

pub fn draft_to_edit(db: State, user: User, id: Str) -> Survey {
  survey = survey_to_run(db, user, id)
  if survey.status is not :draft {
    fail calls.invalid("This survey has been published, so only its details and caps can change.")
  }

  survey
}

// ## Respondents

fn may_take(user: User, survey: Survey) -> Bool {
  survey.status is not :draft and survey.author_id != user.id
}

pub fn surveys_to_take<T: Owned>(
  db: State,
  user: User,
  summarize: fn(Str, Survey) -> T,
) -> List<T> {
  list_surveys(db, survey => may_take(user, survey), summarize)
}

pub fn survey_to_take(db: State, user: User, id: Str) -> Survey {
  match db.surveys.get(id) {
    some(survey) if may_take(user, survey) => survey
    some(survey) if survey.author_id == user.id =>
      fail calls.forbidden("You wrote this survey, so you can't take it.")
    else => fail calls.not_found("There's no such survey.")
  }
}

pub fn own_response(db: State, user: User, survey_id: Str) -> Response? {
  db.responses.get((survey_id, user.id))
}

pub fn own_picks(user: User, stored: Private<List<Int>>) -> List<Int> {
  claim succeeds == (stored.owner == user.id)

  stored.read(private_rows.read_as(user.id)) else fail calls.forbidden("Those aren't your answers.")
}

pub fn all_own_picks(user: User, mine: Response) -> List<Int> {
  own_picks(user, mine.screening) + own_picks(user, mine.answers)
}
