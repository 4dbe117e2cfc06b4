// What each rule in change_rules.stet and invariants.stet means for a row. These are written apart
// from the mutations, so that one slip can't change both.
import server/private_rows
import server/saved_state { Tx }
import ../share/questionnaire { Question }
import ../share/routing
import ./holds
import ./response { Response, ResponseKey }
import ./roles { Role }
import ./rule_specs
import ./state { State }
import ./survey { Survey }

// ## Places

// A response that gains places mustn't overfill any of those quotas.
pub fn places_fit(before: State, after: State, key: ResponseKey) -> Bool {
  claim result == rule_specs.places_fit(before, after, key)

  response = after.responses.get(key) else return true
  if response.places.is_empty() { return true }
  if before.responses.get(key) is some(previous)
      and previous.places == response.places
      and not (previous.stage is :holding(until) and is_cut_off(before, key.0, until)) {
    return true
  }

  // At a start every row is new, and `caps_fit` counts each survey's places just once.
  survey = after.surveys.get(key.0) else return false
  if not before.surveys.has(key.0) and survey.status is not :draft { return true }

  taken = holds.places_taken(after, key.0, survey.quotas)
  every i, quota in survey.quotas { not response.places.has(quota.id) or taken[i] <= quota.cap }
}

// Nor may a published survey be given a cap that's below what's taken.
pub fn caps_fit(db: State, survey_id: Str, old_row: Survey?, new_row: Survey?) -> Bool {
  claim result == rule_specs.caps_fit(db, survey_id, old_row, new_row)

  survey = new_row else return true
  if survey.status is :draft { return true }
  if old_row is some(previous)
      and previous.status is not :draft
      and previous.quotas == survey.quotas {
    return true
  }

  taken = holds.places_taken(db, survey_id, survey.quotas)
  every i, quota in survey.quotas { taken[i] <= quota.cap }
}

// A cutoff is only lowered or removed once the holds that it ended have been rewritten.
pub fn revives_no_hold(before: State, after: State, survey_id: Str) -> Bool {
  claim result == rule_specs.revives_no_hold(before, after, survey_id)

  old_cutoff = before.cutoffs.get(survey_id) else return true
  new_cutoff = after.cutoffs.get(survey_id)
  revived = holds.count_by_deadline(after, survey_id, until => {
    until <= old_cutoff and (new_cutoff is not some(cutoff) or cutoff < until)
  })

  revived.holds == 0
}

// It follows that a changed screening answer releases the places that no longer fit.
pub fn has_all_places_or_none(
  db: State,
  key: ResponseKey,
  old_row: Response?,
  new_row: Response?,
) -> Bool {
  response = new_row else return true
  if not is_placed(response) { return response.places.is_empty() }
  if old_row is some(previous)
      and is_placed(previous)
      and previous.places == response.places
      and previous.screening == response.screening {
    return true
  }

  survey = db.surveys.get(key.0) else return false
  picks = response.screening.read(private_rows.read_as(key.1)) else return false
  survey.status is not :draft and response.places == survey.matching_quotas(picks)
}

fn is_placed(response: Response) -> Bool { response.stage is :holding(_) | :finished(_) }

// ## Holds

fn is_cut_off(db: State, survey_id: Str, deadline: Moment) -> Bool {
  db.cutoffs.get(survey_id) is some(cutoff) and deadline <= cutoff
}

pub fn has_passed(db: State, survey_id: Str, deadline: Moment, now: Moment) -> Bool {
  deadline <= now or is_cut_off(db, survey_id, deadline)
}

fn is_running(db: State, survey_id: Str, row: Response?, now: Moment) -> Bool {
  row?.stage is some(:holding(until)) and not has_passed(db, survey_id, until, now)
}

// This is all that anyone else can do to a response.
pub fn is_timing_out(
  before: State,
  key: ResponseKey,
  old_row: Response?,
  new_row: Response?,
  now: Moment,
) -> Bool {
  previous = old_row else return false
  previous.stage is :holding(until)
    and has_passed(before, key.0, until, now)
    and new_row == Response { ..previous, stage: :timed_out, places: [] }
}

pub fn is_fair_hold(
  before: State,
  after: State,
  key: ResponseKey,
  old_row: Response?,
  new_row: Response?,
  now: Moment,
) -> Bool {
  some(:holding(until)) = new_row?.stage else return true
  if is_running(before, key.0, old_row, now) { return new_row?.stage == old_row?.stage }

  survey = after.surveys.get(key.0) else return false
  if survey.status is not :open or survey.author_id == key.1 { return false }

  // The one exception is for a clock that has been set back behind the survey's cutoff. A hold that
  // was timed from now could then be cut off as it began.
  if before.cutoffs.get(key.0) is some(cutoff) and now < cutoff {
    return until == cutoff + survey.details.hold_time()
  }

  until == now + survey.details.hold_time()
}

// The count only moves when a hold starts, so nothing gives one back.
pub fn counts_holds(
  before: State,
  key: ResponseKey,
  old_row: Response?,
  new_row: Response?,
  now: Moment,
) -> Bool {
  (old_count, new_count) = (old_row?.holds_used else 0, new_row?.holds_used else 0)
  if new_row?.stage is some(:holding(_)) and not is_running(before, key.0, old_row, now) {
    old_count < 3 and new_count == old_count + 1
  } else {
    new_count == old_count
  }
}

// ## Finishing

// Whether the change counts someone who has no unexpired hold.
pub fn is_late_finish(
  before: State,
  key: ResponseKey,
  old_row: Response?,
  new_row: Response?,
  now: Moment,
) -> Bool {
  new_row?.stage is some(:finished(_)) and not is_running(before, key.0, old_row, now)
}

// Someone who is late takes places afresh, so `places_fit` decides whether there's room for them.
pub fn may_finish_late(
  db: State,
  key: ResponseKey,
  old_row: Response?,
  new_row: Response?,
) -> Bool {
  previous = old_row else return false
  response = new_row else return false
  previous.stage is :holding(_) | :timed_out
    and previous.holds_used < 3
    and db.surveys.get(key.0)?.status is some(:open)
    and response.screening == previous.screening
    and response.answers == previous.answers
}

// ## Answers

// Someone with no answer to a question would match none of the quotas that depend on it.
pub fn is_screened(db: State, key: ResponseKey, old_row: Response?, new_row: Response?) -> Bool {
  response = new_row else return true
  if not is_placed(response) { return true }
  if old_row is some(previous)
      and is_placed(previous)
      and previous.screening == response.screening {
    return true
  }

  survey = db.surveys.get(key.0) else return false
  picks = response.screening.read(private_rows.read_as(key.1)) else return false
  survey.questions.all(it => it.kind is not :screening or it.is_answered(picks))
}

// The rules below look for a main question's answer only among the main answers.
pub fn keeps_screening_apart(
  db: State,
  key: ResponseKey,
  old_row: Response?,
  new_row: Response?,
) -> Bool {
  response = new_row else return true
  if old_row?.screening == response.screening { return true }

  picks = response.screening.read(private_rows.read_as(key.1)) else return false
  if picks.is_empty() { return true }

  survey = db.surveys.get(key.0) else return false
  survey.status is not :draft and survey.questions.all(it => {
    it.kind is :screening or not it.choices.any(choice => picks.has(choice.id))
  })
}

// A finished survey keeps its places, so `is_screened` covers its other questions.
pub fn is_complete(db: State, key: ResponseKey, new_row: Response?) -> Bool {
  response = new_row else return true
  if response.stage is not :finished(_) { return true }

  survey = db.surveys.get(key.0) else return false
  screening = response.screening.read(private_rows.read_as(key.1)) else return false
  answers = response.answers.read(private_rows.read_as(key.1)) else return false
  survey.questions.all(it => {
    it.kind is :screening
      or it.is_answered(answers)
      or not is_asked(it, survey.questions, screening, answers)
  })
}

pub fn answers_only_what_is_asked(
  db: State,
  key: ResponseKey,
  old_row: Response?,
  new_row: Response?,
) -> Bool {
  response = new_row else return true
  if old_row?.screening == response.screening and old_row?.answers == response.answers {
    return true
  }

  answers = response.answers.read(private_rows.read_as(key.1)) else return false
  if answers.is_empty() { return true }

  survey = db.surveys.get(key.0) else return false
  screening = response.screening.read(private_rows.read_as(key.1)) else return false
  survey.status is not :draft and survey.questions.all(it => {
    is_asked(it, survey.questions, screening, answers)
      or not it.choices.any(choice => answers.has(choice.id))
  })
}

fn is_asked(question: Question, questions: [Question], screening: [Int], answers: [Int]) -> Bool {
  claim result == routing.is_asked(question, questions, screening, answers)

  if question.condition.is_empty() { return true }

  ticked = Set.of(question.condition)
  questions.all(named => {
    not named.choices.any(it => ticked.has(it.id))
      or named.choices.any(it => ticked.has(it.id) and (screening.has(it.id) or answers.has(it.id)))
  })
}

pub fn keeps_exclusives_alone(
  db: State,
  key: ResponseKey,
  old_row: Response?,
  new_row: Response?,
) -> Bool {
  response = new_row else return true
  if old_row?.answers == response.answers { return true }

  picks = response.answers.read(private_rows.read_as(key.1)) else return false
  if picks.is_empty() { return true }

  survey = db.surveys.get(key.0) else return false
  survey.status is not :draft and survey.questions.all(it => not mixes_exclusive(it, picks))
}

pub fn mixes_exclusive(question: Question, picks: [Int]) -> Bool {
  question.choices.any(choice => choice.is_exclusive and picks.has(choice.id))
    and question.choices.count(choice => picks.has(choice.id)) > 1
}

// ## Surveys

pub fn is_in_charge(tx: Tx, survey: Survey) -> Bool {
  tx.role >= Role.admin.rank()
    or (tx.role >= Role.researcher.rank() and survey.author_id == tx.user_id)
}

pub fn keeps_published_design(old_survey: Survey?, new_survey: Survey?) -> Bool {
  published = old_survey else return true
  if published.status is :draft { return true }

  edited = new_survey else return false
  edited.status is not :draft
    and edited.questions == published.questions
    and has_same_groups(published, edited)
}

fn has_same_groups(a: Survey, b: Survey) -> Bool {
  if a.quotas.size != b.quotas.size { return false }
  for i, quota in a.quotas {
    if quota.id != b.quotas[i].id or quota.choice_ids != b.quotas[i].choice_ids { return false }
  }

  true
}

// A pick is just a choice's id, so one that two choices shared would answer both.
pub fn has_distinct_choices(questions: [Question]) -> Bool { are_distinct(choice_ids(questions)) }

// A place is just a quota's id, and an answer names its question by its id.
pub fn has_distinct_ids(survey: Survey) -> Bool {
  are_distinct(survey.quotas.map(it => copy it.id))
    and are_distinct(survey.questions.map(it => copy it.id))
}

// Nobody would match a quota on a main question's choice, and everyone one on a deleted choice.
pub fn names_only_screening_choices(survey: Survey) -> Bool {
  claim result == every quota in survey.quotas {
    every id in quota.choice_ids {
      any question in survey.questions { question.kind is :screening and question.offers(id) }
    }
  }

  offered = Set.of(choice_ids(survey.questions.filter(it => it.kind is :screening)))
  survey.quotas.all(quota => quota.choice_ids.all(id => offered.has(id)))
}

// A condition on a later question, or on its own, could go round in a circle.
pub fn conditions_look_back(questions: [Question]) -> Bool {
  claim if result {
    every question in questions {
      question.kind is not :screening or question.condition.is_empty()
    }
  }

  var offered = Set.of(choice_ids(questions.filter(it => it.kind is :screening)))
  for question in questions {
    if question.kind is :screening and not question.condition.is_empty() { return false }
    if not question.condition.all(id => offered.has(id)) { return false }
    for choice in question.choices { _ = offered.add(choice.id) }
  }

  true
}

fn choice_ids(questions: [Question]) -> List<Int> {
  questions.flat_map(question => question.choices.map(choice => choice.id))
}

fn are_distinct<T: Key + Copy>(ids: [T]) -> Bool {
  claim result == ids.all_distinct(id => id)

  var seen = Set<T>()
  for id in ids {
    if not seen.add(id) { return false }
  }

  true
}
