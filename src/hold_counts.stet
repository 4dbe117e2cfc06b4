// Counts holds and places. An index counts the rows as they're saved, so these read the survey's
// holds to allow for those that have expired. Each claims to be what looking at every row would
// give.
part of holds

import ../share/quota_terms { Quota }
import ./census {
  all_keys, completed_in, has_deadline, held_in, is_holding, is_rewritten, lists_place, max_count,
  occupants, total,
}
import ./list_lemmas { index_counts_all, same_count }
import ./survey { Survey }
import ./valid_state { is_valid }

// How many of each quota's places are taken, by finished surveys and by holds that haven't been
// released. So call `release_expired` first, to learn whether there's room.
pub fn places_taken(db: State, survey_id: Str, quotas: [Quota]) -> List<Int> {
  claim result.size == quotas.size
  claim every i, quota in quotas { result[i] == occupants(db, survey_id, quota.id) }

  cut_off = if db.cutoffs.get(survey_id) is some(cutoff) {
    count_by_deadline(db, survey_id, until => until <= cutoff)
  } else {
    HoldCounts {}
  }

  quotas.map(quota => rows_listing(db, survey_id, quota.id) - cut_off.in_quota(quota.id))
}

// A survey's holds at one moment, and the places in each of its quotas. It makes no difference to
// these which of the expired holds have been released.
pub data Snapshot { running: Int, expired: Int, completed: List<Int>, held: List<Int> }

pub fn snapshot(db: State, survey_id: Text, survey: Survey, now: Now) -> Snapshot {
  proved require db.surveys.row(survey_id) == survey
  claim result.running == total(db, survey_id, key => is_holding(db, key, now))
  claim if all_keys(db).size <= max_count {
    result.expired == total(db, survey_id, key => is_expired(db, key, now))
  }

  claim result.completed.size == survey.quotas.size, result.held.size == survey.quotas.size
  claim if is_valid(db) {
    every i, quota in survey.quotas {
      result.completed[i] == completed_in(db, survey_id, quota)
        and result.held[i] == held_in(db, survey_id, quota, now)
        and result.completed[i] + result.held[i] <= quota.cap
    }
  }

  time = survey_time(db, survey_id, now)
  running = count_by_deadline(db, survey_id, until => time < until)
  unrewritten = count_by_deadline(db, survey_id, until => until <= time)
  proof totals_add_up(db, survey_id, now)
  proof {
    if is_valid(db) { fills_add_up(db, survey_id, survey, now) }
  }

  Snapshot {
    running: running.holds,
    expired: rows_rewritten(db, survey_id) + unrewritten.holds,
    completed: survey.quotas.map(
      it => rows_listing(db, survey_id, it.id)
        - running.in_quota(it.id)
        - unrewritten.in_quota(it.id)
    ),
    held: survey.quotas.map(it => running.in_quota(it.id)),
  }
}

// ## The rows as they're saved

fn rows_listing(db: State, survey_id: Str, quota_id: Str) -> Int {
  claim result == all_keys(db).count(key => lists_place(db, key, survey_id, quota_id)) by {
    index_counts_all(
      db.responses.rows_with(it => it.place, (survey_id, quota_id)).keys(),
      all_keys(db),
      key => lists_place(db, key, survey_id, quota_id),
    )
  }

  count = db.responses.count_by(it => it.place, (survey_id, quota_id))
  if count >= max_count { panic("that many rows wouldn't fit in memory") }
  count
}

fn rows_rewritten(db: State, survey_id: Str) -> Int {
  claim result == min(total(db, survey_id, key => is_rewritten(db, key)), max_count) by {
    found = db.responses.rows_with(it => it.timed_out, survey_id).keys()
    index_counts_all(found, all_keys(db), key => key.0 == survey_id and is_rewritten(db, key))
  }

  db.responses.count_by(it => it.timed_out, survey_id)
}

pub type HoldCounts { pub readonly holds: Int = 0, by_quota: Map<Text, Int> = Map() }

fn HoldCounts.in_quota(self, quota_id: Str) -> Int { @by_quota.get(quota_id) else 0 }

fn HoldCounts.add(edit self, places: [Text]) {
  claim @holds == old @holds + 1
  claim every id: Text { @in_quota(id) == old @in_quota(id) + Int(places.has(id)) }

  @holds += 1
  for id in Set.of(places) { @by_quota.get_or_insert(id, 0) += 1 }
}

// Counts the rows that are saved as holds, if their deadlines pass a test. It reads one at a time,
// since a crowd's could take more memory than a request has.
pub fn count_by_deadline(db: State, survey_id: Str, passes: fn(Moment) -> Bool) -> HoldCounts {
  claim result.holds == total(db, survey_id, key => has_deadline(db, key, passes))
  claim every quota_id: Text {
    result.in_quota(quota_id) == all_keys(db)
      .count(key => lists_place(db, key, survey_id, quota_id) and has_deadline(db, key, passes))
  }

  keys = hold_keys(db, survey_id)
  var counts = HoldCounts {}
  for at, key in keys {
    invariant counts.holds == keys[..at].count(it => has_deadline(db, it, passes))
    invariant every quota_id: Text {
      counts.in_quota(quota_id) == keys[..at].count(
        it => lists_place(db, it, survey_id, quota_id) and has_deadline(db, it, passes)
      )
    }

    response = db.responses.get(key) else panic("an index has only the keys of saved rows")
    if response.stage is :holding(until) and passes(until) { counts.add(response.places) }
  }

  proof same_count(keys, all_keys(db), key => key.0 == survey_id and has_deadline(db, key, passes))
  prove every quota_id: Text {
    counts.in_quota(quota_id) == all_keys(db)
      .count(key => lists_place(db, key, survey_id, quota_id) and has_deadline(db, key, passes))
  } by {
    same_count(
      keys,
      all_keys(db),
      key => lists_place(db, key, survey_id, quota_id) and has_deadline(db, key, passes),
    )
  }

  counts
}

// Lists the rows that are saved as holds, whether or not they've expired.
fn hold_keys(db: State, survey_id: Str) -> List<ResponseKey> {
  claim result.all_distinct(key => key)
  claim every key: ResponseKey {
    result.has(key) == (key.0 == survey_id and db.responses.row(key)?.stage is some(:holding(_)))
  }

  db.responses.all_with_key(it => it.holding, survey_id).keys()
}
