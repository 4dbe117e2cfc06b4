// The counts that come from an index. Each claims to be what looking at every row would give.
// hold_counts.stet has those that depend on the time.
part of state

import ./census { all_keys, is_finished, is_screened_out, is_turned_away, max_count, total }
import ./list_lemmas { index_counts_all }

pub fn State.finished_count(self, survey_id: Str) -> Int {
  claim result == min(total(self, survey_id, key => is_finished(self, key)), max_count) by {
    found = @responses.rows_with(it => it.finished, survey_id).keys()
    index_counts_all(found, all_keys(self), key => key.0 == survey_id and is_finished(self, key))
  }

  @responses.count_by(it => it.finished, survey_id)
}

pub fn State.turned_away_count(self, survey_id: Str) -> Int {
  claim result == min(total(self, survey_id, key => is_turned_away(self, key)), max_count) by {
    found = @responses.rows_with(it => it.turned_away, survey_id).keys()
    index_counts_all(found, all_keys(self), key => key.0 == survey_id and is_turned_away(self, key))
  }

  @responses.count_by(it => it.turned_away, survey_id)
}

pub fn State.screened_out_count(self, survey_id: Str) -> Int {
  claim result == min(total(self, survey_id, key => is_screened_out(self, key)), max_count) by {
    found = @responses.rows_with(it => it.screened_out, survey_id).keys()
    index_counts_all(
      found,
      all_keys(self),
      key => key.0 == survey_id and is_screened_out(self, key),
    )
  }

  @responses.count_by(it => it.screened_out, survey_id)
}
