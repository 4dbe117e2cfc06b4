// Giving out places and taking them back. Changes take effect one at a time, so a place that's
// found to be open here is still open when the change is saved.
import calls
import server/backend { Now, User }
import ../share/quota_terms { Quota }
import ./access
import ./census { is_in_group }
import ./holds
import ./promises
import ./response { Response, ResponseKey, Stage }
import ./rules
import ./state { State }
import ./survey { Survey }
import ./taking_specs { is_in_full_quota, keeps_other_responses, screens_out_by_caps }
import ./valid_state { is_valid }

// Asks for a place in each quota that the user's screening answers match, and returns whether there
// was room. If so, it saves `wanted` with those places. If not, it saves `mine` with none, as
// turned away or screened out.
pub fn ask(
  user: User,
  edit db: State,
  now: Now,
  id: Text,
  survey: Survey,
  mine: Response,
  wanted: Response,
) -> Bool {
  spec key = (id, user.id)
  proved require db.surveys.row(id) == survey, wanted.screening == mine.screening
  proved require wanted.stage is not :holding(until) or not rules.has_passed(db, id, until, now)
  proved require wanted.stage is :holding(_) | :finished(_)
  claim if succeeds {
    census.has_released_all_expired(db, id, now) and not census.is_cut_off(db, key)
  }

  claim identical(db.surveys, (old db).surveys)
  claim if succeeds {
    db.responses.row(key) is some(saved)
      and if result {
        saved == Response { ..wanted, places: saved.places }
      } else {
        saved == Response { ..mine, stage: saved.stage, places: [] }
      }
  }

  claim keeps_other_responses(old db, db, key, now)
  claim if succeeds { screens_out_by_caps(db, key) }
  claim if succeeds and not result and is_valid(db) { is_in_full_quota(db, key, now) } by {
    promises.places_add_up(db, id, survey, now)
  }

  screening = access.own_picks(user, mine.screening)
  placed = Response { ..wanted, places: survey.matching_quotas(screening) }
  refusal: Stage = if survey.screens_out(screening) { :screened_out } else { :turned_away }
  refused = Response { ..mine, stage: refusal, places: [] }

  holds.release_expired(edit db, id, now)
  is_placed = take_all_or_none(edit db, (id, user.id), survey, placed, refused)
  prove every quota in survey.quotas {
    is_in_group(db, key, id, quota) == quota.matches(survey.questions, screening)
  }

  prove not (is_placed and survey.screens_out(screening))
  is_placed
}

// Saves `wanted` if there's room for all of its places, or else `refused`, which has none. Returns
// whether there was room.
fn take_all_or_none(
  edit db: State,
  key: ResponseKey,
  survey: Survey,
  wanted: Response,
  refused: Response,
) -> Bool {
  proved require refused.places.is_empty()
  claim identical(db.surveys, (old db).surveys),
    identical(db.cutoffs, (old db).cutoffs),
    db.responses.differs_only_at((old db).responses, key)
  claim identical(db.late_presses, (old db).late_presses)
  claim db.responses.row(key) == if result { wanted } else { refused }
  claim not result
    or every quota in survey.quotas { not wanted.places.has(quota.id) or quota.cap > 0 }

  claim not result or every quota in survey.quotas {
    not wanted.places.has(quota.id) or census.occupants(db, key.0, quota.id) <= quota.cap
  }

  // The rules would all hold if everyone were turned away. It takes a quota that others have
  // filled.
  claim result or any quota in survey.quotas {
    wanted.places.has(quota.id) and census.occupants(db, key.0, quota.id) >= quota.cap
  }

  // Giving up their old places first lets a respondent keep one in a quota that's full.
  db.responses.remove(key)
  spec others = db

  taken = holds.places_taken(db, key.0, survey.quotas)
  has_room = every i, quota in survey.quotas {
    not wanted.places.has(quota.id) or taken[i] < quota.cap
  }

  if has_room {
    db.responses.put(key, wanted)
    prove every quota in survey.quotas {
      census.occupants(db, key.0, quota.id) <= census.occupants(others, key.0, quota.id) + 1
    } by {
      census.a_newcomer_takes_one_place(others, db, key, quota.id)
    }
  } else {
    db.responses.put(key, refused)
    prove every quota in survey.quotas {
      census.occupants(others, key.0, quota.id) <= census.occupants(db, key.0, quota.id)
    } by {
      census.growth_takes_a_newcomer(db, others, key.0, quota.id)
    }
  }

  has_room
}

pub fn check_caps(db: State, survey_id: Str, quotas: [Quota]) {
  claim succeeds == every quota in quotas { census.occupants(db, survey_id, quota.id) <= quota.cap }

  taken = holds.places_taken(db, survey_id, quotas)
  for i, quota in quotas {
    if taken[i] > quota.cap {
      fail calls.invalid(
        "“{quota.name}” has {taken[i].with_noun("place", "places")} completed or held, so its cap can't be lower than that."
      )
    }
  }
}
