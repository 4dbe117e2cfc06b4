// Three of the checks in rules.stet count by an index. Each claims to equal the function of the
// same name here, which looks at every row, and proofs use these in their place.
import ./census { has_deadline, is_cut_off, occupants }
import ./response { ResponseKey }
import ./state { State }
import ./survey { Survey }

pub spec fn places_fit(before: State, after: State, key: ResponseKey) -> Bool {
  response = after.responses.row(key) else return true
  had_them = before.responses.row(key)?.places == response.places and not is_cut_off(before, key)
  response.places.is_empty()
    or had_them
    or (after.surveys.row(key.0) is some(survey)
      and ((before.surveys.row(key.0) is none and survey.status is not :draft)
        or every quota in survey.quotas {
          not response.places.has(quota.id) or occupants(after, key.0, quota.id) <= quota.cap
        }))
}

pub spec fn caps_fit(db: State, id: Str, old_row: Survey?, new_row: Survey?) -> Bool {
  survey = new_row else return true
  survey.status is :draft
    or (old_row is some(previous)
      and previous.status is not :draft
      and previous.quotas == survey.quotas)
    or every quota in survey.quotas { occupants(db, id, quota.id) <= quota.cap }
}

pub spec fn revives_no_hold(before: State, after: State, survey_id: Str) -> Bool {
  every key: ResponseKey {
    if key.0 == survey_id and before.cutoffs.row(survey_id) is some(cutoff) {
      is_cut_off(after, key) or not has_deadline(after, key, until => until <= cutoff)
    }
  }
}
