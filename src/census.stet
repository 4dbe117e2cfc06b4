// Where each saved response stands, and counts of them, for claims. These look at every row, where
// the server uses its indexes.
import server/private_rows { Private }
import ../share/questionnaire { Question }
import ../share/quota_terms { Quota }
import ../share/routing { is_asked }
import ./list_lemmas { subset_counts_no_more }
import ./response { Response, ResponseKey }
import ./state { State }

// The store's counts stop here, far beyond the rows that fit in memory.
pub const max_count = 1 << 50

pub spec fn all_keys(db: State) -> [ResponseKey] { db.responses.contents().keys() }

// How many of a survey's responses pass a test.
pub spec fn total(db: State, survey_id: Str, passes: fn(ResponseKey) -> Bool) -> Int {
  all_keys(db).count(key => key.0 == survey_id and passes(key))
}

pub spec fn saved_picks(stored: Private<List<Int>>) -> List<Int> {
  stored.read(private_rows.read_as(stored.owner)) else []
}

pub spec fn picks_at(db: State, key: ResponseKey) -> [Int] {
  response = db.responses.row(key) else return []
  saved_picks(response.screening) + saved_picks(response.answers)
}

pub spec fn has_pick(question: Question, picks: [Int]) -> Bool {
  any choice in question.choices { picks.has(choice.id) }
}

// This goes by the question's condition, and not by whether they answered it.
pub spec fn is_asked_of(db: State, key: ResponseKey, question: Question) -> Bool {
  db.surveys.row(key.0) is some(survey)
    and db.responses.row(key) is some(response)
    and is_asked(
      question,
      survey.questions,
      saved_picks(response.screening),
      saved_picks(response.answers),
    )
}

// Whether these picks match a quota that names those choices.
pub spec fn is_match(named: [Int], questions: [Question], picks: [Int]) -> Bool {
  every question in questions {
    if any choice in question.choices { named.has(choice.id) } {
      any choice in question.choices { named.has(choice.id) and picks.has(choice.id) }
    }
  }
}

pub spec fn lists_place(db: State, key: ResponseKey, survey_id: Str, quota_id: Str) -> Bool {
  key.0 == survey_id and db.responses.row(key) is some(response) and response.places.has(quota_id)
}

pub spec fn has_place(db: State, key: ResponseKey, survey_id: Str, quota_id: Str) -> Bool {
  lists_place(db, key, survey_id, quota_id) and not is_cut_off(db, key)
}

// How many responses have a place in the quota.
pub spec fn occupants(db: State, survey_id: Str, quota_id: Str) -> Int {
  all_keys(db).count(key => has_place(db, key, survey_id, quota_id))
}

pub spec fn is_finished(db: State, key: ResponseKey) -> Bool {
  db.responses.row(key)?.stage is some(:finished(_))
}

pub spec fn is_turned_away(db: State, key: ResponseKey) -> Bool {
  db.responses.row(key)?.stage is some(:turned_away)
}

pub spec fn is_screened_out(db: State, key: ResponseKey) -> Bool {
  db.responses.row(key)?.stage is some(:screened_out)
}

pub spec fn holds_used(db: State, key: ResponseKey) -> Int {
  db.responses.row(key)?.holds_used else 0
}

// This goes by their screening answers, and not by the places that they were given.
pub spec fn is_in_group(db: State, key: ResponseKey, survey_id: Str, quota: Quota) -> Bool {
  key.0 == survey_id
    and db.surveys.row(key.0) is some(survey)
    and db.responses.row(key) is some(response)
    and is_match(quota.choice_ids, survey.questions, saved_picks(response.screening))
}

pub spec fn completed_in(db: State, survey_id: Str, quota: Quota) -> Int {
  all_keys(db).count(key => is_in_group(db, key, survey_id, quota) and is_finished(db, key))
}

pub spec fn held_in(db: State, survey_id: Str, quota: Quota, now: Moment) -> Int {
  all_keys(db).count(key => is_in_group(db, key, survey_id, quota) and is_holding(db, key, now))
}

// ## Holds, in the words that holds.stet explains

// Whether their row is saved as a hold, with a deadline that passes the test.
pub spec fn has_deadline(db: State, key: ResponseKey, passes: fn(Moment) -> Bool) -> Bool {
  db.responses.row(key)?.stage is some(:holding(until)) and passes(until)
}

pub spec fn is_rewritten(db: State, key: ResponseKey) -> Bool {
  db.responses.row(key)?.stage is some(:timed_out)
}

pub spec fn is_cut_off(db: State, key: ResponseKey) -> Bool {
  db.cutoffs.row(key.0) is some(cutoff) and has_deadline(db, key, until => until <= cutoff)
}

pub spec fn is_released(db: State, key: ResponseKey) -> Bool {
  is_rewritten(db, key) or is_cut_off(db, key)
}

pub spec fn is_expired(db: State, key: ResponseKey, now: Moment) -> Bool {
  is_released(db, key) or has_deadline(db, key, until => until <= now)
}

// Whether they have a hold that's running.
pub spec fn is_holding(db: State, key: ResponseKey, now: Moment) -> Bool {
  has_deadline(db, key, until => now < until) and not is_cut_off(db, key)
}

pub spec fn has_released_all_expired(db: State, survey_id: Str, now: Moment) -> Bool {
  every key: ResponseKey {
    if key.0 == survey_id and is_expired(db, key, now) { is_released(db, key) }
  }
}

// ## How a change moves `occupants`

pub proof fn a_newcomer_takes_one_place(
  before: State,
  after: State,
  newcomer: ResponseKey,
  quota_id: Text,
) {
  require after.responses.differs_only_at(before.responses, newcomer),
    identical(after.cutoffs, before.cutoffs)
  claim occupants(after, newcomer.0, quota_id) <= occupants(before, newcomer.0, quota_id) + 1

  // Everyone else who has a place had it before.
  subset_counts_no_more(
    all_keys(after),
    key => key != newcomer and has_place(after, key, newcomer.0, quota_id),
    all_keys(before),
    key => has_place(before, key, newcomer.0, quota_id),
  )
}

pub proof fn growth_takes_a_newcomer(before: State, after: State, id: Text, quota_id: Text) {
  claim if occupants(after, id, quota_id) > occupants(before, id, quota_id) {
    any key: ResponseKey {
      has_place(after, key, id, quota_id) and not has_place(before, key, id, quota_id)
    }
  }

  if every key in all_keys(after) {
    if has_place(after, key, id, quota_id) { has_place(before, key, id, quota_id) }
  } {
    subset_counts_no_more(
      all_keys(after),
      key => has_place(after, key, id, quota_id),
      all_keys(before),
      key => has_place(before, key, id, quota_id),
    )
  }
}
