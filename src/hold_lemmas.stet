// Shows that counting just the holds gives the figures that counting every row would.
part of holds

import ./census { is_finished }
import ./list_lemmas { parts_add_up }
import ./promises

proof fn totals_add_up(db: State, id: Text, now: Now) {
  spec time = survey_time(db, id, now)
  claim total(db, id, key => is_expired(db, key, now))
    == total(db, id, key => is_rewritten(db, key))
      + total(db, id, key => has_deadline(db, key, until => until <= time))
}

proof fn fills_add_up(db: State, id: Text, survey: Survey, now: Now) {
  require is_valid(db), db.surveys.row(id) == survey
  claim every quota in survey.quotas { adds_up(db, id, quota, now) } by {
    a_fill_adds_up(db, id, survey, quota, now)
  }
}

// Each row that lists a quota is a finished survey, a running hold or an expired one.
spec fn adds_up(db: State, id: Text, quota: Quota, now: Now) -> Bool {
  time = survey_time(db, id, now)
  listed = all_keys(db).count(key => lists_place(db, key, id, quota.id))
  running = all_keys(db).count(
    key => lists_place(db, key, id, quota.id) and has_deadline(db, key, until => time < until)
  )
  expired = all_keys(db).count(
    key => lists_place(db, key, id, quota.id) and has_deadline(db, key, until => until <= time)
  )
  completed_in(db, id, quota) == listed - running - expired
    and held_in(db, id, quota, now) == running
    and completed_in(db, id, quota) + running <= quota.cap
}

proof fn a_fill_adds_up(db: State, id: Text, survey: Survey, quota: Quota, now: Now) {
  require is_valid(db), db.surveys.row(id) == survey, survey.quotas.has(quota)
  claim adds_up(db, id, quota, now)

  time = survey_time(db, id, now)
  promises.no_quota_is_overfilled(db, id, survey, quota, now)
  parts_add_up(
    all_keys(db),
    key => lists_place(db, key, id, quota.id),
    key => census.is_in_group(db, key, id, quota) and is_finished(db, key),
    key => lists_place(db, key, id, quota.id) and has_deadline(db, key, _ => true),
  )
  parts_add_up(
    all_keys(db),
    key => lists_place(db, key, id, quota.id) and has_deadline(db, key, _ => true),
    key => lists_place(db, key, id, quota.id) and has_deadline(db, key, until => time < until),
    key => lists_place(db, key, id, quota.id) and has_deadline(db, key, until => until <= time),
  )
}
