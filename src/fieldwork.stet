// How a survey is filling up. This reads only the holds, and takes the other counts from indexes.
part fieldwork_lemmas

import server/backend { Now, User }
import ../share/quota_terms { Quota }
import ./access
import ./census {
  all_keys, completed_in, has_place, held_in, is_expired, is_finished, is_holding, is_released,
  is_screened_out, is_turned_away, max_count, occupants, total,
}
import ./response { Response, ResponseKey }
import ./state { State }
import ./valid_state { is_valid }

pub data Fill { quota: Quota, completed: Int, held: Int, open: Int }

pub data Progress {
  finished: Int,
  answering: Int,
  timed_out: Int,
  turned_away: Int,
  screened_out: Int,
  fills: List<Fill>,
}

type Hold = (ResponseKey, Response)

export query progress(user: User, db: State, now: Now, id: Text) -> Progress {
  claim if succeeds and all_keys(db).size <= max_count {
    result.finished == total(db, id, key => is_finished(db, key))
      and result.answering == total(db, id, key => is_holding(db, key, now))
      and result.timed_out == total(db, id, key => is_released(db, key) or is_expired(db, key, now))
      and result.turned_away == total(db, id, key => is_turned_away(db, key))
      and result.screened_out == total(db, id, key => is_screened_out(db, key))
  }

  claim if succeeds and is_valid(db) {
    db.surveys.row(id) is some(saved)
      and result.fills.size == saved.quotas.size
      and every i, shown in result.fills {
        shown.quota == saved.quotas[i]
          and shown.completed == completed_in(db, id, saved.quotas[i])
          and shown.held == held_in(db, id, saved.quotas[i], now)
          and shown.completed + shown.held + shown.open == saved.quotas[i].cap
          and shown.open >= 0
      }
  }

  // It sends only what's claimed above, which says nothing of who anyone is. The types make that
  // true, so the prover calls this empty. It's here to refuse a field that's added to them.
  claim if succeeds { has_only_counts(result) }

  survey = access.survey_to_run(db, user, id)
  holds = holds_in(db, id)
  answering = holds.count(hold => is_running(hold.1, now))
  proof totals_add_up(db, id, holds, now)
  proof {
    if is_valid(db) { fills_add_up(db, id, survey, holds, now) }
  }

  Progress {
    finished: db.finished_count(id),
    answering,
    timed_out: db.released_count(id) + holds.size - answering,
    turned_away: db.turned_away_count(id),
    screened_out: db.screened_out_count(id),
    fills: survey.quotas.map(quota => fill(quota, db.places_taken(id, quota.id), holds, now)),
  }
}

spec fn has_only_counts(sent: Progress) -> Bool {
  Progress { finished, answering, timed_out, turned_away, screened_out, fills, .. } = sent
  sent == Progress { finished, answering, timed_out, turned_away, screened_out, fills }
    and every shown in fills {
      shown == Fill {
        quota: shown.quota,
        completed: shown.completed,
        held: shown.held,
        open: shown.open,
      }
    }
}

// This includes those that have expired but haven't been released yet.
fn holds_in(db: State, id: Text) -> List<Hold> {
  claim are_all_holds(db, id, result)

  db.responses.all_with_key(it => it.holding, id).to_list()
}

spec fn are_all_holds(db: State, id: Text, holds: [Hold]) -> Bool {
  holds.map(hold => hold.0).all_distinct(key => key)
    and (every hold in holds {
      hold.0.0 == id
        and identical(db.responses.row(hold.0), some(hold.1))
        and hold.1.stage is :holding(_)
    })
    and (every key: ResponseKey {
      if key.0 == id and db.responses.row(key)?.stage is some(:holding(_)) {
        holds.map(hold => hold.0).has(key)
      }
    })
}

// An expired hold's place is open, even though it's still among those `taken`.
fn fill(quota: Quota, taken: Int, holds: [Hold], now: Moment) -> Fill {
  completed = taken - holds.count(hold => hold.1.places.has(quota.id))
  held = holds.count(hold => hold.1.places.has(quota.id) and is_running(hold.1, now))
  Fill { quota, completed, held, open: quota.cap - completed - held }
}

fn is_running(hold: Response, now: Moment) -> Bool { hold.stage.as_of(now) is :holding(_) }
