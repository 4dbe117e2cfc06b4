// The rules about places look only at the rows that a change touches, which keeps them cheap. This
// proves that they're enough: a new server overfills no quota, and no change that obeys them can.
import ./census { all_keys, has_place, occupants }
import ./response { ResponseKey }
import ./rules
import ./state { State }

spec fn is_within_caps(db: State, id: Text) -> Bool {
  if db.surveys.row(id) is some(survey) and survey.status is not :draft {
    every quota in survey.quotas { occupants(db, id, quota.id) <= quota.cap }
  } else {
    true
  }
}

pub proof fn a_new_server_overfills_nothing(id: Text) { claim is_within_caps(State {}, id) }

pub proof fn no_change_overfills(before: State, after: State, id: Text) {
  require is_within_caps(before, id)
  require rules.caps_fit(after, id, before.surveys.row(id), after.surveys.row(id))
  require every key: ResponseKey {
    rules.places_fit(after, key.0, before.responses.row(key), after.responses.row(key))
  }

  claim is_within_caps(after, id)

  survey = after.surveys.row(id) else return
  if survey.status is :draft { return }
  prove every quota in survey.quotas { occupants(after, id, quota.id) <= quota.cap } by {
    growth_takes_a_newcomer(before, after, id, quota.id)
  }
}

proof fn growth_takes_a_newcomer(before: State, after: State, id: Text, quota_id: Text) {
  claim if occupants(after, id, quota_id) > occupants(before, id, quota_id) {
    any key: ResponseKey {
      has_place(after, key, id, quota_id) and not has_place(before, key, id, quota_id)
    }
  }

  if every key in all_keys(after) {
    if has_place(after, key, id, quota_id) { has_place(before, key, id, quota_id) }
  } {
    census.subset_counts_no_more(
      all_keys(after),
      key => has_place(after, key, id, quota_id),
      all_keys(before),
      key => has_place(before, key, id, quota_id),
    )
  }
}
