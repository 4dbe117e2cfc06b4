// When a hold is over, and what becomes of it. Only this module knows how that's saved, apart from
// rules.stet and census.stet, which say it again to check it.
//
// A hold is *running* until its deadline, and *expired* from then on. Nothing is saved at that
// moment, so its row still says `holding`, and still lists its places.
//
// Before any place is given out or any cap is changed, `release_expired` saves that the survey's
// expired holds are *released*. Their places are then free, and they stay expired even if the
// server's clock is set back. It has two ways to save that:
// - It *rewrites* a few of their rows as `timed_out`, with no places.
// - The rest may be too many for one change, so it saves the last of their deadlines as the
//   survey's *cutoff*. Every hold with a deadline up to then is released, whatever its row says.
//   Later calls rewrite those rows too, and the last one removes the cutoff.
//
// So a row's `stage` and `places` can be out of date. Ask `stage_of` for the one, and the functions
// in hold_counts.stet for the other.
part hold_counts, hold_lemmas

import server/backend { Now }
import ./census { is_expired, is_released }
import ./response { Response, ResponseKey, Stage }
import ./rule_specs
import ./rules
import ./state { State }

pub const max_holds = 3  // for each person in each survey

// A hold is expired if its deadline is no later than this. It's `now`, unless the server's clock
// has been set back behind the survey's cutoff.
fn survey_time(db: State, survey_id: Str, now: Now) -> Now {
  max(now, db.cutoffs.get(survey_id) else now)
}

// Returns `timed_out` for any expired hold, whether or not it has been released.
pub fn stage_of(db: State, survey_id: Str, response: Response, now: Now) -> Stage {
  match response.stage {
    :holding(until) if until <= survey_time(db, survey_id, now) => :timed_out
    else => response.stage
  }
}

pub fn new_deadline(db: State, survey_id: Str, time_limit: Duration, now: Now) -> Moment {
  survey_time(db, survey_id, now) + time_limit
}

// A request starts at most one hold, so this is enough to catch up with any crowd.
const max_rewritten = 50

pub fn release_expired(edit db: State, survey_id: Str, now: Now) {
  claim census.has_released_all_expired(db, survey_id, now)
  claim rule_specs.revives_no_hold(old db, db, survey_id)

  // It ends no hold early.
  claim db.cutoffs.row(survey_id) is not some(latest)
    or rules.has_passed(old db, survey_id, latest, now)
  claim every key: ResponseKey {
    key.0 != survey_id or is_released(db, key) == is_expired(old db, key, now)
  }

  // It changes nothing else.
  claim identical(db.surveys, (old db).surveys), identical(db.late_presses, (old db).late_presses)
  claim db.responses.has_same_origin((old db).responses)
  claim db.cutoffs.differs_only_at((old db).cutoffs, survey_id)
  claim every key: ResponseKey {
    (old_row, new_row) = ((old db).responses.row(key), db.responses.row(key))
    identical(new_row, old_row)
      or (key.0 == survey_id and rules.is_timing_out(old db, key, old_row, new_row, now))
  }

  time = survey_time(db, survey_id, now)
  keys = hold_keys(db, survey_id)
  var rewritten = 0, cutoff: Now? = none
  for at, key in keys {
    invariant identical(db.surveys, (old db).surveys), identical(db.cutoffs, (old db).cutoffs)
    invariant identical(db.late_presses, (old db).late_presses)
    invariant db.responses.has_same_origin((old db).responses)
    invariant cutoff is not some(latest) or latest <= time
    invariant every other: ResponseKey {
      (old_row, new_row) = ((old db).responses.row(other), db.responses.row(other))
      identical(new_row, old_row)
        or (keys[..at].has(other) and rules.is_timing_out(old db, other, old_row, new_row, now))
    }

    invariant every done in keys[..at] {
      if db.responses.row(done)?.stage is some(:holding(until)) and until <= time {
        cutoff is some(latest) and until <= latest
      }
    }

    response = db.responses.get(key) else continue
    if response.stage is :holding(until) and until <= time {
      if rewritten < max_rewritten {
        db.responses.put(key, Response { ..response, stage: :timed_out, places: [] })
        rewritten += 1
      } else {
        cutoff = max(until, cutoff else until)
      }
    }
  }

  match cutoff {
    some(latest) => db.cutoffs.put(survey_id, latest)
    none => db.cutoffs.remove(survey_id)
  }
}
