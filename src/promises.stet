// The brief's rules, in its own terms. They're proved of any valid state, and State.invariants lets
// no other be saved.
import ../share/questionnaire { Question }
import ../share/quota_terms { Quota }
import ./census {
  completed_in, has_place, held_in, is_finished, is_holding, is_in_group, is_match, occupants,
  saved_picks,
}
import ./response { ResponseKey }
import ./state { State }
import ./survey { Survey }
import ./valid_state { is_valid }

// Finished surveys plus unexpired holds never exceed a quota, whatever the clock says.
pub proof fn no_quota_is_overfilled(
  db: State,
  id: Text,
  survey: Survey,
  quota: Quota,
  now: Moment,
) {
  require is_valid(db), db.surveys.row(id) == survey, survey.quotas.has(quota)
  claim completed_in(db, id, quota) + held_in(db, id, quota, now) <= quota.cap

  places_follow_answers(db, id, survey, quota)
  prove completed_in(db, id, quota) + held_in(db, id, quota, now) <= occupants(db, id, quota.id)
}

// A respondent has a place in every matching quota or in none, and none in a quota that their
// answers don't fit.
pub proof fn places_follow_answers(db: State, id: Text, survey: Survey, quota: Quota) {
  require is_valid(db), db.surveys.row(id) == survey, survey.quotas.has(quota)
  claim every key: ResponseKey {
    has_place(db, key, id, quota.id)
      == (db.responses.row(key)?.stage is some(:holding(_) | :finished(_))
        and is_in_group(db, key, id, quota))
  }
}

pub proof fn a_finished_survey_answers_every_question(db: State, key: ResponseKey) {
  require is_valid(db), is_finished(db, key)
  claim db.surveys.row(key.0) is some(survey)
    and db.responses.row(key) is some(response)
    and every question in survey.questions {
      question.is_answered(
        saved_picks(if question.kind is :screening { response.screening } else { response.answers })
      )
    }
}

// If each answer to a screening question has a quota, nobody gets in without a place in one.
pub proof fn nobody_slips_between_quotas(
  db: State,
  key: ResponseKey,
  survey: Survey,
  question: Question,
) {
  require is_valid(db), db.responses.row(key)?.stage is some(:holding(_) | :finished(_))
  require db.surveys.row(key.0) == survey,
    survey.questions.has(question),
    question.kind is :screening
  claim any choice in question.choices {
    every quota in survey.quotas {
      if quota.choice_ids == [choice.id] { has_place(db, key, key.0, quota.id) }
    }
  }
}

// Once the expired holds are released, every place that's taken is completed or held.
pub proof fn places_add_up(db: State, id: Text, survey: Survey, now: Moment) {
  require is_valid(db), db.surveys.row(id) == survey, census.has_no_expired_holds(db, id, now)
  claim every quota in survey.quotas {
    completed_in(db, id, quota) + held_in(db, id, quota, now) == occupants(db, id, quota.id)
  } by {
    places_follow_answers(db, id, survey, quota)
  }
}
