// Giving out places and taking them back. Changes take effect one at a time, so a place that's
// found to be open here is still open when the change is saved.
import calls
import ../share/quota_terms { Quota }
import ./census
import ./holds
import ./response { Response, ResponseKey }
import ./state { State }
import ./survey { Survey }

// Saves `wanted` if there's room for all of its places, or else `refused`, which has none. Returns
// whether there was room.
pub fn take_all_or_none(
  edit db: State,
  key: ResponseKey,
  survey: Survey,
  wanted: Response,
  refused: Response,
) -> Bool {
  proved require refused.places.is_empty()
  claim identical(db.surveys, (old db).surveys),
    identical(db.cutoffs, (old db).cutoffs),
    db.responses.differs_only_at((old db).responses, key)
  claim identical(db.late_presses, (old db).late_presses)
  claim db.responses.row(key) == if result { wanted } else { refused }
  claim not result
    or every quota in survey.quotas { not wanted.places.has(quota.id) or quota.cap > 0 }

  claim not result or every quota in survey.quotas {
    not wanted.places.has(quota.id) or census.occupants(db, key.0, quota.id) <= quota.cap
  }

  // The rules would all hold if everyone were turned away. It takes a quota that others have
  // filled.
  claim result or any quota in survey.quotas {
    wanted.places.has(quota.id) and census.occupants(db, key.0, quota.id) >= quota.cap
  }

  // Giving up their old places first lets a respondent keep one in a quota that's full.
  db.responses.remove(key)
  spec others = db

  taken = holds.places_taken(db, key.0, survey.quotas)
  has_room = every i, quota in survey.quotas {
    not wanted.places.has(quota.id) or taken[i] < quota.cap
  }

  if has_room {
    db.responses.put(key, wanted)
    prove every quota in survey.quotas {
      census.occupants(db, key.0, quota.id) <= census.occupants(others, key.0, quota.id) + 1
    } by {
      census.a_newcomer_takes_one_place(others, db, key, quota.id)
    }
  } else {
    db.responses.put(key, refused)
    prove every quota in survey.quotas {
      census.occupants(others, key.0, quota.id) <= census.occupants(db, key.0, quota.id)
    } by {
      census.growth_takes_a_newcomer(db, others, key.0, quota.id)
    }
  }

  has_room
}

pub fn check_caps(db: State, survey_id: Str, quotas: [Quota]) {
  claim succeeds == every quota in quotas { census.occupants(db, survey_id, quota.id) <= quota.cap }

  taken = holds.places_taken(db, survey_id, quotas)
  for i, quota in quotas {
    if taken[i] > quota.cap {
      fail calls.invalid(
        "“{quota.name}” has {taken[i].with_noun("place", "places")} completed or held, so its cap can't be lower than that."
      )
    }
  }
}
