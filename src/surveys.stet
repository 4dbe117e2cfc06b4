// A researcher's surveys.
import calls { Edit, Seen }
import fields
import server/backend { Tx, User }
import ../share/questionnaire { Question, main_questions, screening_questions }
import ../share/quota_terms { Quota }
import ../share/survey_details { Details, Status, Title }
import ./access
import ./account
import ./example
import ./places
import ./state { State }
import ./survey { Survey }

pub data ListedSurvey { key id: Text, title: Text, author: Text, status: Status, finished: Int }

pub ListedSurvey is fields.Fields

export query list(user: User, db: State) -> List<ListedSurvey> {
  access.surveys_to_run(db, user, (id, survey) => ListedSurvey {
    id,
    title: survey.details.title,
    author: account.name_of(db, survey.author_id),
    status: survey.status,
    finished: db.finished_count(id),
  })
}

// A survey as its researcher has set it up.
pub data Design {
  key id: Text,
  details: Details,
  status: Status,
  questions: List<Question>,
  quotas: List<Quota>,
}

export query design(user: User, db: State, id: Text) -> Design {
  design_of(id, access.survey_to_run(db, user, id))
}

fn design_of(id: Str, survey: Survey) -> Design {
  Design {
    id,
    details: survey.details,
    status: survey.status,
    questions: survey.questions,
    quotas: survey.quotas,
  }
}

export mutation create(user: User, edit db: State, edit tx: Tx, details: Details) -> Text {
  access.check_researcher(user)
  id = tx.new_id()
  db.surveys.insert(id, Survey { author_id: user.id, details })
  id
}

export mutation create_example(user: User, edit db: State, edit tx: Tx) -> Text {
  access.check_researcher(user)
  add_copy(user, edit db, edit tx, example.coffee_survey)
}

export mutation duplicate(user: User, edit db: State, edit tx: Tx, id: Text) -> Text {
  var survey = access.survey_to_run(db, user, id)
  survey.details.title = Title.of("{survey.details.title} (copy)") else survey.details.title
  add_copy(user, edit db, edit tx, survey)
}

fn add_copy(user: User, edit db: State, edit tx: Tx, original: Survey) -> Text {
  id = tx.new_id()
  db.surveys.insert(id, Survey { ..original, author_id: user.id, status: :draft })
  id
}

export mutation update(user: User, edit db: State, id: Text, change: Edit<Details>) -> Details {
  var survey = access.survey_to_run(db, user, id)
  survey.details = change.over(survey.details)
  db.surveys.put(id, survey)
  survey.details
}

// Publishing can't be undone, so it's refused if the survey isn't as the researcher saw it.
export mutation publish(user: User, edit db: State, seen: Seen<Design>) {
  id = seen.value.id
  survey = access.draft_to_edit(db, user, id)
  seen.check_unchanged(design_of(id, survey))
  if screening_questions(survey.questions).is_empty()
      or main_questions(survey.questions).is_empty() {
    fail calls.invalid("Add at least one screening question and one main question first.")
  }

  places.check_caps(db, id, survey.quotas)
  db.surveys.put(id, Survey { ..survey, status: :open })
}

export mutation set_open(user: User, edit db: State, id: Text, is_open: Bool) {
  survey = access.survey_to_run(db, user, id)
  if survey.status is :draft { fail calls.invalid("This survey hasn't been published yet.") }
  db.surveys.put(id, Survey { ..survey, status: if is_open { :open } else { :closed } })
}

export mutation delete(user: User, edit db: State, seen: Seen<Design>) {
  id = seen.value.id
  seen.check_unchanged(design_of(id, access.draft_to_edit(db, user, id)))
  db.surveys.remove(id)
}
