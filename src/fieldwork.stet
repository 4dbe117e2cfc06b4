// How a survey is filling up.
import server/backend { Now, User }
import ../share/quota_terms { Quota }
import ./access
import ./census {
  all_keys, completed_in, held_in, is_expired, is_finished, is_holding, is_screened_out,
  is_turned_away, max_count, total,
}
import ./holds
import ./state { State }
import ./valid_state { is_valid }

pub data Fill { quota: Quota, completed: Int, held: Int, open: Int }

pub data Progress {
  finished: Int,
  answering: Int,
  timed_out: Int,
  turned_away: Int,
  screened_out: Int,
  fills: List<Fill>,
}

export query progress(user: User, db: State, now: Now, id: Text) -> Progress {
  claim if succeeds and all_keys(db).size <= max_count {
    result.finished == total(db, id, key => is_finished(db, key))
      and result.answering == total(db, id, key => is_holding(db, key, now))
      and result.timed_out == total(db, id, key => is_expired(db, key, now))
      and result.turned_away == total(db, id, key => is_turned_away(db, key))
      and result.screened_out == total(db, id, key => is_screened_out(db, key))
  }

  claim if succeeds and is_valid(db) {
    db.surveys.row(id) is some(saved)
      and result.fills.size == saved.quotas.size
      and every i, shown in result.fills {
        shown.quota == saved.quotas[i]
          and shown.completed == completed_in(db, id, saved.quotas[i])
          and shown.held == held_in(db, id, saved.quotas[i], now)
          and shown.completed + shown.held + shown.open == saved.quotas[i].cap
          and shown.open >= 0
      }
  }

  // It sends only what's claimed above, which says nothing of who anyone is. The types make that
  // true, so the prover calls this empty. It's here to refuse a field that's added to them.
  claim if succeeds { has_only_counts(result) }

  survey = access.survey_to_run(db, user, id)
  counts = holds.snapshot(db, id, survey, now)
  Progress {
    finished: db.finished_count(id),
    answering: counts.running,
    timed_out: counts.expired,
    turned_away: db.turned_away_count(id),
    screened_out: db.screened_out_count(id),
    fills: List.filled_by(survey.quotas.size, i => {
      (quota, completed, held) = (survey.quotas[i], counts.completed[i], counts.held[i])
      Fill { quota, completed, held, open: quota.cap - completed - held }
    }),
  }
}

spec fn has_only_counts(sent: Progress) -> Bool {
  Progress { finished, answering, timed_out, turned_away, screened_out, fills, .. } = sent
  sent == Progress { finished, answering, timed_out, turned_away, screened_out, fills }
    and every shown in fills {
      shown == Fill {
        quota: shown.quota,
        completed: shown.completed,
        held: shown.held,
        open: shown.open,
      }
    }
}
