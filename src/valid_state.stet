// What's true of all the saved rows. The invariants look only at those that a change touches, which
// keeps them cheap, and this proves that they're enough. promises.stet goes on from here.
import ../share/questionnaire { Question }
import ../share/routing { is_asked }
import ./census { has_pick, is_match, occupants, saved_picks }
import ./response { Response, ResponseKey }
import ./rule_specs
import ./rules
import ./state { State }
import ./survey { Survey }

pub spec fn is_valid(db: State) -> Bool {
  opaque
  (every id: Text { is_valid_survey(db, id) })
    and (every key: ResponseKey { is_valid_response(db, key) })
    and (every key: ResponseKey { has_valid_answers(db, key) })
}

spec fn is_valid_survey(db: State, id: Text) -> Bool {
  survey = db.surveys.row(id) else return true
  is_well_formed(survey) and (survey.status is :draft or is_within_caps(db, id, survey))
}

spec fn is_well_formed(survey: Survey) -> Bool {
  survey.quotas.all_distinct(quota => quota.id)
    and survey.questions.all_distinct(question => question.id)
    and rules.has_distinct_choices(survey.questions)
    and rules.conditions_look_back(survey.questions)
    and rules.names_only_screening_choices(survey)
}

spec fn is_within_caps(db: State, id: Text, survey: Survey) -> Bool {
  every quota in survey.quotas { occupants(db, id, quota.id) <= quota.cap }
}

spec fn is_valid_response(db: State, key: ResponseKey) -> Bool {
  response = db.responses.row(key) else return true
  if response.stage is not :holding(_) | :finished(_) { return response.places.is_empty() }

  survey = db.surveys.row(key.0) else return false
  survey.status is not :draft
    and has_matching_places(survey, response)
    and has_due_answers(survey.questions, response)
}

spec fn has_matching_places(survey: Survey, response: Response) -> Bool {
  every quota in survey.quotas {
    response.places.has(quota.id)
      == is_match(quota.choice_ids, survey.questions, saved_picks(response.screening))
  }
}

spec fn has_due_answers(questions: [Question], response: Response) -> Bool {
  (screening, answers) = (saved_picks(response.screening), saved_picks(response.answers))
  every question in questions {
    if question.kind is :screening {
      question.is_answered(screening)
    } else if response.stage is :finished(_) and is_asked(question, questions, screening, answers) {
      question.is_answered(answers)
    }
  }
}

// This is true of a response at any stage.
spec fn has_valid_answers(db: State, key: ResponseKey) -> Bool {
  response = db.responses.row(key) else return true
  (screening, answers) = (saved_picks(response.screening), saved_picks(response.answers))
  if screening.is_empty() and answers.is_empty() { return true }

  survey = db.surveys.row(key.0) else return false
  survey.status is not :draft and every question in survey.questions {
    (question.kind is :screening or not has_pick(question, screening))
      and (is_asked(question, survey.questions, screening, answers)
        or not has_pick(question, answers))
      and not rules.mixes_exclusive(question, answers)
  }
}

pub proof fn a_new_server_is_valid() { claim is_valid(State {}) }

// The store can only list what differs between two states of the same change.
pub spec fn is_one_change(before: State, after: State) -> Bool {
  after.surveys.has_same_origin(before.surveys)
    and after.responses.has_same_origin(before.responses)
    and after.cutoffs.has_same_origin(before.cutoffs)
}

// What the invariants test of each row that changed.
pub spec fn is_checked(before: State, after: State) -> Bool {
  (every id: Text { is_checked_survey(before, after, id) })
    and (every key: ResponseKey { is_checked_response(before, after, key) })
    and (every id: Text { rule_specs.revives_no_hold(before, after, id) })
}

spec fn is_checked_survey(before: State, after: State, id: Text) -> Bool {
  (old_row, new_row) = (before.surveys.row(id), after.surveys.row(id))
  old_row == new_row
    or (rules.keeps_published_design(old_row, new_row)
      and rule_specs.caps_fit(after, id, old_row, new_row)
      and (new_row is not some(survey) or is_well_formed(survey)))
}

spec fn is_checked_response(before: State, after: State, key: ResponseKey) -> Bool {
  (old_row, new_row) = (before.responses.row(key), after.responses.row(key))
  old_row == new_row
    or (rule_specs.places_fit(before, after, key)
      and rules.has_all_places_or_none(after, key, old_row, new_row)
      and rules.is_screened(after, key, old_row, new_row)
      and rules.keeps_screening_apart(after, key, old_row, new_row)
      and rules.is_complete(after, key, new_row)
      and rules.answers_only_what_is_asked(after, key, old_row, new_row)
      and rules.keeps_exclusives_alone(after, key, old_row, new_row))
}

pub proof fn a_checked_change_stays_valid(before: State, after: State) {
  require is_valid(before), is_checked(before, after)
  claim is_valid(after)

  prove every id: Text { is_valid_survey(after, id) } by { a_survey_stays_valid(before, after, id) }
  prove every key: ResponseKey { is_valid_response(after, key) } by {
    a_response_stays_valid(before, after, key)
  }

  prove every key: ResponseKey { has_valid_answers(after, key) } by {
    answers_stay_valid(before, after, key)
  }
}

proof fn a_survey_stays_valid(before: State, after: State, id: Text) {
  require is_valid_survey(before, id), is_checked_survey(before, after, id)
  require every key: ResponseKey { is_checked_response(before, after, key) }
  require rule_specs.revives_no_hold(before, after, id)
  claim is_valid_survey(after, id)

  survey = after.surveys.row(id) else return
  if survey.status is :draft { return }
  prove every quota in survey.quotas { occupants(after, id, quota.id) <= quota.cap } by {
    census.growth_takes_a_newcomer(before, after, id, quota.id)
  }
}

proof fn a_response_stays_valid(before: State, after: State, key: ResponseKey) {
  require is_valid_response(before, key), is_checked_response(before, after, key)
  require is_valid_survey(after, key.0), is_checked_survey(before, after, key.0)
  claim is_valid_response(after, key)

  if before.responses.row(key) is some(previous)
      and previous.stage is :holding(_) | :finished(_)
      and before.surveys.row(key.0) is some(published)
      and after.surveys.row(key.0) is some(edited) {
    places_outlast_an_edit(published, edited, previous)
  }
}

proof fn answers_stay_valid(before: State, after: State, key: ResponseKey) {
  require has_valid_answers(before, key), is_checked_response(before, after, key)
  require is_checked_survey(before, after, key.0)
  claim has_valid_answers(after, key)
}

proof fn places_outlast_an_edit(published: Survey, edited: Survey, response: Response) {
  require published.status is not :draft, has_matching_places(published, response)
  require published == edited or rules.keeps_published_design(published, edited)
  claim has_matching_places(edited, response)
}
