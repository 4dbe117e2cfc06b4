// The rules about how the saved rows agree with one another. `State.invariants` runs each group on
// the rows that a change touched, and rules.stet says what each means for a row. The groups are
// inline so that the proof in `State.invariants` can see what they tested.
part of state

import server/saved_state { Checks }

inline fn check_designs(before: State, after: State, survey_ids: [Text], edit checks: Checks) {
  State { surveys, .. } = after

  choices_differ = survey_ids.all(
    id => surveys.get(id) is not some(survey) or rules.has_distinct_choices(survey.questions)
  )
  checks.guard_rule("no two of a survey's choices share an id", choices_differ)

  quotas_can_match = survey_ids.all(
    id => surveys.get(id) is not some(survey) or rules.names_only_screening_choices(survey)
  )
  checks.guard_rule("a quota names only screening choices", quotas_can_match)

  conditions_look_back = survey_ids.all(
    id => surveys.get(id) is not some(survey) or rules.conditions_look_back(survey.questions)
  )
  checks.guard_rule(
    "only a main question has a condition, which names screening or earlier choices",
    conditions_look_back,
  )

  // These ids come from `tx.new_id`, and a proof doesn't know that those are new.
  ids_differ =
    survey_ids.all(id => surveys.get(id) is not some(survey) or rules.has_distinct_ids(survey))
  checks.guard_rule("no two of a survey's quotas or questions share an id", ids_differ)

  // Without this, a change to a survey could leave its responses with the wrong places.
  is_fixed =
    survey_ids.all(id => rules.keeps_published_design(before.surveys.get(id), surveys.get(id)))
  kept_fixed = checks.keeps_rule("a published survey's questions and groups are fixed", is_fixed)
  proved require kept_fixed
}

// Without this, a hold could get back places that have gone to someone else.
inline fn check_cutoffs(before: State, after: State, edit checks: Checks) {
  revives_none =
    changed_keys(before.cutoffs, after.cutoffs).all(id => rules.revives_no_hold(before, after, id))
  kept_ended = checks.keeps_rule("a hold that was cut off stays ended", revives_none)
  proved require kept_ended
}

inline fn check_places(
  before: State,
  after: State,
  survey_ids: [Text],
  response_keys: [ResponseKey],
  edit checks: Checks,
) {
  State { surveys, responses, .. } = after

  places_fit = response_keys.all(key => rules.places_fit(before, after, key))
  kept_places_fit = checks.keeps_rule("nobody gets a place in a full quota", places_fit)
  proved require kept_places_fit

  caps_fit =
    survey_ids.all(id => rules.caps_fit(after, id, before.surveys.get(id), surveys.get(id)))
  kept_caps_fit = checks.keeps_rule("no cap is set below the places that are taken", caps_fit)
  proved require kept_caps_fit

  all_or_none = response_keys.all(
    key => rules.has_all_places_or_none(after, key, before.responses.get(key), responses.get(key))
  )
  kept_all_or_none =
    checks.keeps_rule("a respondent has a place in every matching quota, or in none", all_or_none)
  proved require kept_all_or_none
}

inline fn check_answers(
  before: State,
  after: State,
  response_keys: [ResponseKey],
  edit checks: Checks,
) {
  State { responses, .. } = after

  is_screened = response_keys.all(
    key => rules.is_screened(after, key, before.responses.get(key), responses.get(key))
  )
  kept_screened =
    checks.keeps_rule("a place takes one answer to each screening question", is_screened)
  proved require kept_screened

  is_apart = response_keys.all(
    key => rules.keeps_screening_apart(after, key, before.responses.get(key), responses.get(key))
  )
  checks.guard_rule("no main answer is saved among the screening answers", is_apart)

  is_complete = response_keys.all(key => rules.is_complete(after, key, responses.get(key)))
  kept_complete = checks.keeps_rule(
    "a finished survey answers every main question that it was asked",
    is_complete,
  )
  proved require kept_complete

  only_asked = response_keys.all(
    key => rules.answers_only_what_is_asked(
      after,
      key,
      before.responses.get(key),
      responses.get(key),
    )
  )
  kept_only_asked = checks.keeps_rule("nobody has an answer to a skipped question", only_asked)
  proved require kept_only_asked

  are_alone = response_keys.all(
    key => rules.keeps_exclusives_alone(after, key, before.responses.get(key), responses.get(key))
  )
  checks.guard_rule("no answer has an exclusive choice along with another", are_alone)
}
