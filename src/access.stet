// Who may see and do what. Queries and mutations get their rows from these functions, and don't
// test the user themselves.
import calls
import server/backend { User }
import ./roles { Role }
import ./state { State }
import ./survey { Survey }

pub fn is_researcher(user: User) -> Bool { user.role >= Role.researcher.rank() }
pub fn is_admin(user: User) -> Bool { user.role >= Role.admin.rank() }

pub fn check_researcher(user: User) {
  if not is_researcher(user) {
    fail calls.forbidden("Only researchers can write and run surveys.")
  }
}

fn may_run(user: User, survey: Survey) -> Bool {
  is_admin(user) or (is_researcher(user) and survey.author_id == user.id)
}

// Returns the surveys that the user may run, with their ids, newest first.
pub fn surveys_to_run(db: State, user: User) -> List<(Text, Survey)> {
  check_researcher(user)
  db.surveys.all().reversed().to_list().filter(((_, survey)) => may_run(user, survey))
}

// Another researcher's survey gets the same answer as one that doesn't exist.
pub fn survey_to_run(db: State, user: User, id: Str) -> Survey {
  check_researcher(user)
  if db.surveys.get(id) is some(survey) and may_run(user, survey) { return survey }
  fail calls.not_found("There's no such survey.")
}

pub fn draft_to_edit(db: State, user: User, id: Str) -> Survey {
  survey = survey_to_run(db, user, id)
  if survey.status is not :draft {
    fail calls.invalid("This survey has been published, so only its details and caps can change.")
  }

  survey
}
