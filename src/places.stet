// Giving out places and taking them back. Changes take effect one at a time, so a place that's
// found to be open here is still open when the change is saved.
import calls
import server/backend { Now }
import ../share/quota_terms { Quota }
import ./census
import ./response { Response, ResponseKey }
import ./rules
import ./state { State }
import ./survey { Survey }

// A request starts at most one hold, so this is enough to catch up with any crowd.
const max_rewritten = 50

// Ends the survey's expired holds for good, so that they stay ended even if the clock is set back.
// There may be any number, so it rewrites a few, and ends the rest with a cutoff.
pub fn release_expired(edit db: State, survey_id: Str, now: Now) {
  spec began = old db.time_in(survey_id, now)
  claim census.has_no_expired_holds(db, survey_id, now), census.stay_ended(old db, db, survey_id)
  claim identical(db.surveys, (old db).surveys), db.responses.has_same_origin((old db).responses)
  claim identical(db.late_presses, (old db).late_presses)
  claim db.cutoffs.differs_only_at((old db).cutoffs, survey_id), db.time_in(survey_id, now) <= began
  claim every key: ResponseKey {
    identical(db.responses.row(key), (old db).responses.row(key))
      or (key.0 == survey_id
        and rules.is_timing_out(old db, key, (old db).responses.row(key), db.responses.row(key), now))
  }

  claim every key: ResponseKey {
    if key.0 == survey_id and db.responses.row(key)?.stage is some(:holding(until)) {
      census.is_cut_off(db, key) == (until <= began)
    }
  }

  time = db.time_in(survey_id, now)
  keys = db.hold_keys(survey_id)
  var rewritten = 0, cutoff: Now? = none
  for at, key in keys {
    invariant identical(db.surveys, (old db).surveys), identical(db.cutoffs, (old db).cutoffs)
    invariant identical(db.late_presses, (old db).late_presses)
    invariant db.responses.has_same_origin((old db).responses)
    invariant cutoff is not some(latest) or latest <= time
    invariant every other: ResponseKey {
      (old_row, new_row) = ((old db).responses.row(other), db.responses.row(other))
      identical(new_row, old_row)
        or (keys[..at].has(other) and rules.is_timing_out(old db, other, old_row, new_row, now))
    }

    invariant every done in keys[..at] {
      if db.responses.row(done)?.stage is some(:holding(until)) and until <= time {
        cutoff is some(latest) and until <= latest
      }
    }

    response = db.responses.get(key) else continue
    if response.stage is :holding(until) and until <= time {
      if rewritten < max_rewritten {
        db.responses.put(key, response.released())
        rewritten += 1
      } else {
        cutoff = max(until, cutoff else until)
      }
    }
  }

  match cutoff {
    some(latest) => db.cutoffs.put(survey_id, latest)
    none => db.cutoffs.remove(survey_id)
  }
}

// Saves `wanted` if there's room for all of its places, or else `refused`, which has none. Returns
// whether there was room.
pub fn take_all_or_none(
  edit db: State,
  key: ResponseKey,
  survey: Survey,
  wanted: Response,
  refused: Response,
) -> Bool {
  proved require refused.places.is_empty()
  claim identical(db.surveys, (old db).surveys),
    identical(db.cutoffs, (old db).cutoffs),
    db.responses.differs_only_at((old db).responses, key)
  claim identical(db.late_presses, (old db).late_presses)
  claim db.responses.row(key) == if result { wanted } else { refused }
  claim not result
    or every quota in survey.quotas { not wanted.places.has(quota.id) or quota.cap > 0 }

  claim not result or every quota in survey.quotas {
    not wanted.places.has(quota.id) or census.occupants(db, key.0, quota.id) <= quota.cap
  }

  // The rules would all hold if everyone were turned away. It takes a quota that others have
  // filled.
  claim result or any quota in survey.quotas {
    wanted.places.has(quota.id) and census.occupants(db, key.0, quota.id) >= quota.cap
  }

  // Giving up their old places first lets a respondent keep one in a quota that's full.
  db.responses.remove(key)
  spec others = db

  taken = db.places_taken(key.0, survey.quotas)
  has_room = every i, quota in survey.quotas {
    not wanted.places.has(quota.id) or taken[i] < quota.cap
  }

  if has_room {
    db.responses.put(key, wanted)
    prove every quota in survey.quotas {
      census.occupants(db, key.0, quota.id) <= census.occupants(others, key.0, quota.id) + 1
    } by {
      census.a_newcomer_takes_one_place(others, db, key, quota.id)
    }
  } else {
    db.responses.put(key, refused)
    prove every quota in survey.quotas {
      census.occupants(others, key.0, quota.id) <= census.occupants(db, key.0, quota.id)
    } by {
      census.growth_takes_a_newcomer(db, others, key.0, quota.id)
    }
  }

  has_room
}

pub fn check_caps(db: State, survey_id: Str, quotas: [Quota]) {
  claim succeeds == every quota in quotas { census.occupants(db, survey_id, quota.id) <= quota.cap }

  taken = db.places_taken(survey_id, quotas)
  for i, quota in quotas {
    if taken[i] > quota.cap {
      fail calls.invalid(
        "“{quota.name}” has {taken[i].with_noun("place", "places")} completed or held, so its cap can't be lower than that."
      )
    }
  }
}
