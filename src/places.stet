// Giving out places and taking them back. Changes take effect one at a time, so a place that's
// found to be open here is still open when the change is saved.
import calls
import ../share/quota_terms { Quota }
import ./census
import ./response { Response, ResponseKey }
import ./rules
import ./state { State }
import ./survey { Survey }

// Ends the survey's expired holds for good, so that they stay ended even if the clock is set back.
pub fn release_expired(edit db: State, survey_id: Str, now: Moment) {
  claim census.has_no_expired_holds(db, survey_id, now)
  claim identical(db.surveys, (old db).surveys), db.responses.has_same_origin((old db).responses)
  claim every key: ResponseKey {
    identical(db.responses.row(key), (old db).responses.row(key))
      or rules.is_timing_out((old db).responses.row(key), db.responses.row(key), now)
  }

  for key in db.responses.all_with_key(it => it.holding, survey_id).keys() {
    response = db.responses.get(key) else continue
    if response.stage is :holding(until) and until <= now {
      db.responses.put(key, Response { ..response, stage: :timed_out, places: [] })
    }
  }
}

// Saves `wanted` if there's room for all of its places, or else `refused`, which has none. Returns
// whether there was room.
pub fn take_all_or_none(
  edit db: State,
  key: ResponseKey,
  survey: Survey,
  wanted: Response,
  refused: Response,
) -> Bool {
  proved require refused.places.is_empty()
  claim identical(db.surveys, (old db).surveys),
    db.responses.differs_only_at((old db).responses, key)
  claim db.responses.row(key) == if result { wanted } else { refused }

  claim not result or every quota in survey.quotas {
    not wanted.places.has(quota.id) or db.places_taken(key.0, quota.id) <= quota.cap
  }

  // The rules would all hold if everyone were turned away. It takes a quota that others have
  // filled.
  claim result or any quota in survey.quotas {
    wanted.places.has(quota.id) and census.occupants(db, key.0, quota.id) >= quota.cap
  }

  // Giving up their old places first lets a respondent keep one in a quota that's full.
  db.responses.remove(key)
  spec others = db

  has_room = survey.quotas.all(
    quota => not wanted.places.has(quota.id) or db.places_taken(key.0, quota.id) < quota.cap
  )
  if has_room {
    db.responses.put(key, wanted)
  } else {
    db.responses.put(key, refused)
    prove every quota in survey.quotas {
      census.occupants(others, key.0, quota.id) <= census.occupants(db, key.0, quota.id)
    } by {
      census.growth_takes_a_newcomer(db, others, key.0, quota.id)
    }
  }

  has_room
}

pub fn check_caps(db: State, survey_id: Str, quotas: [Quota]) {
  claim succeeds == every quota in quotas { census.occupants(db, survey_id, quota.id) <= quota.cap }

  for quota in quotas {
    taken = db.places_taken(survey_id, quota.id)
    if taken > quota.cap {
      fail calls.invalid(
        "“{quota.name}” has {taken.with_noun("place", "places")} completed or held, so its cap can't be lower than that."
      )
    }
  }
}
