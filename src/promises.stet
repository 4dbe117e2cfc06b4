// The brief's rules, in its own terms. They're proved of any valid state, and State.invariants lets
// no other be saved.
import ../share/questionnaire { Question }
import ../share/quota_terms { Quota }
import ./census {
  completed_in, has_pick, has_place, held_in, is_asked_of, is_finished, is_holding, is_in_group,
  is_match, occupants, picks_at, saved_picks,
}
import ./response { ResponseKey }
import ./state { State }
import ./survey { Survey }
import ./valid_state { is_valid }

// Finished surveys plus unexpired holds never exceed a quota, whatever the clock says.
pub proof fn no_quota_is_overfilled(
  db: State,
  id: Text,
  survey: Survey,
  quota: Quota,
  now: Moment,
) {
  require is_valid(db), db.surveys.row(id) == survey, survey.quotas.has(quota)
  claim completed_in(db, id, quota) + held_in(db, id, quota, now) <= quota.cap

  places_follow_answers(db, id, survey, quota)
  prove completed_in(db, id, quota) + held_in(db, id, quota, now) <= occupants(db, id, quota.id)
}

// A respondent has a place in every matching quota or in none, and none in a quota that their
// answers don't fit.
pub proof fn places_follow_answers(db: State, id: Text, survey: Survey, quota: Quota) {
  require is_valid(db), db.surveys.row(id) == survey, survey.quotas.has(quota)
  claim every key: ResponseKey {
    has_place(db, key, id, quota.id)
      == (db.responses.row(key)?.stage is some(:holding(_) | :finished(_))
        and not census.is_cut_off(db, key)
        and is_in_group(db, key, id, quota))
  }
}

pub proof fn a_finished_survey_answers_all_that_it_was_asked(db: State, key: ResponseKey) {
  require is_valid(db), is_finished(db, key)
  claim db.surveys.row(key.0) is some(survey)
    and db.responses.row(key) is some(response)
    and every question in survey.questions {
      if question.kind is :screening {
        question.is_answered(saved_picks(response.screening))
      } else if is_asked_of(db, key, question) {
        question.is_answered(saved_picks(response.answers))
      }
    }
}

// This and the next cover everyone, whether they've finished, hold a place or have none.
pub proof fn nobody_answers_a_skipped_question(db: State, key: ResponseKey, survey: Survey) {
  require is_valid(db), db.surveys.row(key.0) == survey
  claim every question in survey.questions {
    if has_pick(question, picks_at(db, key)) { is_asked_of(db, key, question) }
  }
}

pub proof fn an_exclusive_choice_is_alone(
  db: State,
  key: ResponseKey,
  survey: Survey,
  question: Question,
) {
  require is_valid(db), db.surveys.row(key.0) == survey
  require survey.questions.has(question), question.kind is not :screening
  claim every exclusive in question.choices {
    if exclusive.is_exclusive and picks_at(db, key).has(exclusive.id) {
      question.choices.count(choice => picks_at(db, key).has(choice.id)) == 1
    }
  }
}

// If each answer to a screening question has a quota, nobody gets in without a place in one.
pub proof fn nobody_slips_between_quotas(
  db: State,
  key: ResponseKey,
  survey: Survey,
  question: Question,
) {
  require is_valid(db), db.responses.row(key)?.stage is some(:holding(_) | :finished(_))
  require not census.is_cut_off(db, key)
  require db.surveys.row(key.0) == survey,
    survey.questions.has(question),
    question.kind is :screening
  claim any choice in question.choices {
    every quota in survey.quotas {
      if quota.choice_ids == [choice.id] { has_place(db, key, key.0, quota.id) }
    }
  }

  picks = db.responses.row(key).map(it => saved_picks(it.screening)) else []
  prove question.is_answered(picks)
  prove any choice in question.choices { picks.has(choice.id) }
  prove every choice in question.choices {
    if picks.has(choice.id) { is_match([choice.id], survey.questions, picks) }
  }
}

// Once the expired holds are released, every place that's taken is completed or held.
pub proof fn places_add_up(db: State, id: Text, survey: Survey, now: Moment) {
  require is_valid(db), db.surveys.row(id) == survey, census.has_released_all_expired(db, id, now)
  claim every quota in survey.quotas {
    completed_in(db, id, quota) + held_in(db, id, quota, now) == occupants(db, id, quota.id)
  } by {
    places_follow_answers(db, id, survey, quota)
  }
}
