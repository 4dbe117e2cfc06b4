// The counts that come from an index. Each claims to be what looking at every row would give.
part of state

import ../share/quota_terms { Quota }
import ./census {
  all_keys, has_deadline, has_place, index_counts_all, is_finished, is_released, is_screened_out,
  is_turned_away, lists_place, max_count, occupants, same_count, total,
}

// How many of each quota's places are taken. This includes holds that have expired but haven't been
// released yet.
pub fn State.places_taken(self, survey_id: Str, quotas: [Quota]) -> List<Int> {
  claim result.size == quotas.size
  claim every i, quota in quotas { result[i] == occupants(self, survey_id, quota.id) }

  cut_off = if @cutoffs.get(survey_id) is some(cutoff) {
    @count_holds(survey_id, until => until <= cutoff)
  } else {
    HoldCounts {}
  }

  quotas.map(quota => @places_listed(survey_id, quota.id) - cut_off.in_quota(quota.id))
}

// How many rows list a quota, including those of holds that have been cut off.
pub fn State.places_listed(self, survey_id: Str, quota_id: Str) -> Int {
  claim result == all_keys(self).count(key => lists_place(self, key, survey_id, quota_id)) by {
    index_counts_all(
      @responses.rows_with(it => it.place, (survey_id, quota_id)).keys(),
      all_keys(self),
      key => lists_place(self, key, survey_id, quota_id),
    )
  }

  count = @responses.count_by(it => it.place, (survey_id, quota_id))
  if count >= max_count { panic("that many rows wouldn't fit in memory") }
  count
}

pub type HoldCounts { pub readonly holds: Int = 0, by_quota: Map<Text, Int> = Map() }

pub fn HoldCounts.in_quota(self, quota_id: Str) -> Int { @by_quota.get(quota_id) else 0 }

fn HoldCounts.add(edit self, places: [Text]) {
  claim @holds == old @holds + 1
  claim every id: Text { @in_quota(id) == old @in_quota(id) + Int(places.has(id)) }

  @holds += 1
  for id in Set.of(places) { @by_quota.get_or_insert(id, 0) += 1 }
}

// Counts the rows that are saved as holds, if their deadlines pass a test. It reads one at a time,
// since a crowd's could take more memory than a request has.
pub fn State.count_holds(self, survey_id: Str, passes: fn(Moment) -> Bool) -> HoldCounts {
  claim result.holds == total(self, survey_id, key => has_deadline(self, key, passes))
  claim every quota_id: Text {
    result.in_quota(quota_id) == all_keys(self)
      .count(key => lists_place(self, key, survey_id, quota_id) and has_deadline(self, key, passes))
  }

  keys = @hold_keys(survey_id)
  var counts = HoldCounts {}
  for at, key in keys {
    invariant counts.holds == keys[..at].count(it => has_deadline(self, it, passes))
    invariant every quota_id: Text {
      counts.in_quota(quota_id) == keys[..at].count(
        it => lists_place(self, it, survey_id, quota_id) and has_deadline(self, it, passes)
      )
    }

    response = @responses.get(key) else panic("an index has only the keys of saved rows")
    if response.stage is :holding(until) and passes(until) { counts.add(response.places) }
  }

  proof same_count(
    keys,
    all_keys(self),
    key => key.0 == survey_id and has_deadline(self, key, passes),
  )
  prove every quota_id: Text {
    counts.in_quota(quota_id) == all_keys(self)
      .count(key => lists_place(self, key, survey_id, quota_id) and has_deadline(self, key, passes))
  } by {
    same_count(
      keys,
      all_keys(self),
      key => lists_place(self, key, survey_id, quota_id) and has_deadline(self, key, passes),
    )
  }

  counts
}

// Lists the rows that are saved as holds, whether or not they're over.
pub fn State.hold_keys(self, survey_id: Str) -> List<ResponseKey> {
  claim result.all_distinct(key => key)
  claim every key: ResponseKey {
    result.has(key) == (key.0 == survey_id and @responses.row(key)?.stage is some(:holding(_)))
  }

  @responses.all_with_key(it => it.holding, survey_id).keys()
}

pub fn State.finished_count(self, survey_id: Str) -> Int {
  claim result == min(total(self, survey_id, key => is_finished(self, key)), max_count) by {
    found = @responses.rows_with(it => it.finished, survey_id).keys()
    index_counts_all(found, all_keys(self), key => key.0 == survey_id and is_finished(self, key))
  }

  @responses.count_by(it => it.finished, survey_id)
}

pub fn State.turned_away_count(self, survey_id: Str) -> Int {
  claim result == min(total(self, survey_id, key => is_turned_away(self, key)), max_count) by {
    found = @responses.rows_with(it => it.turned_away, survey_id).keys()
    index_counts_all(found, all_keys(self), key => key.0 == survey_id and is_turned_away(self, key))
  }

  @responses.count_by(it => it.turned_away, survey_id)
}

pub fn State.screened_out_count(self, survey_id: Str) -> Int {
  claim result == min(total(self, survey_id, key => is_screened_out(self, key)), max_count) by {
    found = @responses.rows_with(it => it.screened_out, survey_id).keys()
    index_counts_all(
      found,
      all_keys(self),
      key => key.0 == survey_id and is_screened_out(self, key),
    )
  }

  @responses.count_by(it => it.screened_out, survey_id)
}

pub fn State.released_count(self, survey_id: Str) -> Int {
  claim result == min(total(self, survey_id, key => is_released(self, key)), max_count) by {
    found = @responses.rows_with(it => it.timed_out, survey_id).keys()
    index_counts_all(found, all_keys(self), key => key.0 == survey_id and is_released(self, key))
  }

  @responses.count_by(it => it.timed_out, survey_id)
}
