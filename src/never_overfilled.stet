// The rules about places look only at the rows that a change touches, which keeps them cheap. This
// proves that they're enough: a new server overfills no quota, and no change that obeys them can.
import ./response { ResponseKey }
import ./rules
import ./state { State }

// A survey's id and a quota's.
type Place = (Text, Text)

// The responses that have a place in a quota, whether it's completed or held.
spec fn occupants(db: State, place: Place) -> [ResponseKey] {
  db.responses.rows_with(it => it.place, place).keys()
}

spec fn has_place(db: State, key: ResponseKey, place: Place) -> Bool {
  key.0 == place.0 and db.responses.row(key) is some(response) and response.places.has(place.1)
}

// This is supposed of saved rows. The prover can't rule out that indexing a row runs out of memory.
spec fn is_fully_indexed(db: State) -> Bool {
  every place: Place {
    every key: ResponseKey {
      if has_place(db, key, place) { occupants(db, place).has(key) }
    }
  }
}

spec fn is_within_caps(db: State, id: Text) -> Bool {
  if db.surveys.row(id) is some(survey) and survey.status is not :draft {
    every quota in survey.quotas { occupants(db, (id, quota.id)).size <= quota.cap }
  } else {
    true
  }
}

pub proof fn a_new_server_overfills_nothing(id: Text) { claim is_within_caps(State {}, id) }

pub proof fn no_change_overfills(before: State, after: State, id: Text) {
  require is_within_caps(before, id), is_fully_indexed(before)
  require rules.caps_fit(after, id, before.surveys.row(id), after.surveys.row(id))
  require every key: ResponseKey {
    rules.places_fit(after, key.0, before.responses.row(key), after.responses.row(key))
  }

  claim is_within_caps(after, id)

  survey = after.surveys.row(id) else return
  if survey.status is :draft { return }
  prove every quota in survey.quotas { occupants(after, (id, quota.id)).size <= quota.cap } by {
    growth_takes_a_newcomer(before, after, (id, quota.id))
  }
}

proof fn growth_takes_a_newcomer(before: State, after: State, place: Place) {
  require is_fully_indexed(before)
  claim if occupants(after, place).size > occupants(before, place).size {
    any key: ResponseKey {
      has_place(after, key, place) and not has_place(before, key, place)
    }
  }

  prove every key in occupants(after, place) { has_place(after, key, place) }

  if every key in occupants(after, place) { occupants(before, place).has(key) } {
    pigeonhole(occupants(after, place), key => key, occupants(before, place))
  }
}
