// How a survey is filling up. This reads only the holds, and takes the other counts from indexes.
import server/backend { Now, User }
import ../share/quota_terms { Quota }
import ./access
import ./response { Response }
import ./state { State }

pub data Fill { quota: Quota, completed: Int, held: Int, open: Int }

pub data Progress {
  finished: Int,
  answering: Int,
  timed_out: Int,
  turned_away: Int,
  fills: List<Fill>,
}

export query progress(user: User, db: State, now: Now, id: Text) -> Progress {
  survey = access.survey_to_run(db, user, id)
  holds = db.responses.all_with_key(it => it.holding, id).values()
  answering = holds.count(hold => is_running(hold, now))
  finished = db.finished_count(id)
  turned_away = db.responses.count_by(it => it.turned_away, id)
  Progress {
    finished,
    answering,
    timed_out: db.responses.count_under(id) - finished - answering - turned_away,
    turned_away,
    fills: survey.quotas.map(quota => fill(quota, db.places_taken(id, quota.id), holds, now)),
  }
}

// An expired hold's place is open, even though it's still among those `taken`.
fn fill(quota: Quota, taken: Int, holds: [Response], now: Moment) -> Fill {
  completed = taken - holds.count(hold => hold.places.has(quota.id))
  held = holds.count(hold => hold.places.has(quota.id) and is_running(hold, now))
  Fill { quota, completed, held, open: quota.cap - completed - held }
}

fn is_running(hold: Response, now: Moment) -> Bool { hold.stage.as_of(now) is :holding(_) }
