// Shows that counting just the holds gives the figures that counting every row would.
part of fieldwork

import ./promises
import ./survey { Survey }

proof fn counting_holds(
  db: State,
  id: Text,
  holds: [Hold],
  hold_passes: fn(Hold) -> Bool,
  key_passes: fn(ResponseKey) -> Bool,
) {
  require are_all_holds(db, id, holds)
  require every hold in holds { hold_passes(hold) == key_passes(hold.0) }
  require every key in all_keys(db) {
    if key_passes(key) {
      key.0 == id and db.responses.row(key)?.stage is some(:holding(_))
    }
  }

  claim holds.count(hold_passes) == all_keys(db).count(key_passes)

  keys = holds.map(hold => hold.0)
  census.subset_counts_no_more(keys, key_passes, all_keys(db), key_passes)
  census.subset_counts_no_more(all_keys(db), key_passes, keys, key_passes)
}

proof fn totals_add_up(db: State, id: Text, holds: [Hold], now: Moment) {
  require are_all_holds(db, id, holds)

  spec running = holds.count(hold => is_running(hold.1, now))
  claim running == total(db, id, key => is_holding(db, key, now))
  claim total(db, id, key => is_released(db, key)) + holds.size - running
    == total(db, id, key => is_released(db, key) or is_expired(db, key, now))

  counting_holds(
    db,
    id,
    holds,
    hold => is_running(hold.1, now),
    key => key.0 == id and is_holding(db, key, now),
  )
  counting_holds(
    db,
    id,
    holds,
    hold => not is_running(hold.1, now),
    key => key.0 == id and is_expired(db, key, now),
  )
}

proof fn fills_add_up(db: State, id: Text, survey: Survey, holds: [Hold], now: Moment) {
  require is_valid(db), db.surveys.row(id) == survey, are_all_holds(db, id, holds)
  claim every quota in survey.quotas {
    completed_in(db, id, quota)
        == occupants(db, id, quota.id) - holds.count(hold => hold.1.places.has(quota.id))
      and held_in(db, id, quota, now)
        == holds.count(hold => hold.1.places.has(quota.id) and is_running(hold.1, now))
      and completed_in(db, id, quota) + held_in(db, id, quota, now) <= quota.cap
      and occupants(db, id, quota.id) <= quota.cap
  } by {
    promises.no_quota_is_overfilled(db, id, survey, quota, now)
    promises.places_follow_answers(db, id, survey, quota)
    counting_holds(
      db,
      id,
      holds,
      hold => hold.1.places.has(quota.id),
      key => has_place(db, key, id, quota.id) and not is_finished(db, key),
    )
    counting_holds(
      db,
      id,
      holds,
      hold => hold.1.places.has(quota.id) and is_running(hold.1, now),
      key => census.is_in_group(db, key, id, quota) and is_holding(db, key, now),
    )
  }
}
