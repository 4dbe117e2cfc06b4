// One person's response to one survey, with the places that it has.
import server/private_rows { Private }
import server/store

// The survey's id and then the respondent's, so nobody has two responses to a survey.
pub type ResponseKey = (Text, Text)

// A row may still say `holding` after its hold has expired, so read this through `holds.stage_of`.
pub type Stage =
  | holding(until: Moment)
  | finished(at: Moment)
  | timed_out
  | turned_away
  | screened_out  // This stays when they leave.
  | left          // Only the count of their holds is kept.

pub data Response {
  stage: Stage,
  places: List<Text>,             // the ids of the quotas that it counts in
  screening: Private<List<Int>>,  // the ids of the choices that were picked
  answers: Private<List<Int>>,    // the same, for the main questions
  holds_used: Size,               // including one that's running
}

pub Response is store.Row {
  version = 2

  fn upgrade(take old: ResponseV1) -> Response {
    Response {
      stage: old.stage,
      places: old.places,
      screening: old.screening,
      answers: old.answers,
      holds_used: if old.stage is :turned_away { 0 } else { 1 },
    }
  }
}

// A response as it was saved before holds were counted.
data ResponseV1 {
  stage: Stage,
  places: List<Text>,
  screening: Private<List<Int>>,
  answers: Private<List<Int>>,
}

pub ResponseV1 is store.Row

pub data ResponseIndexes {
  place: store.Index<(Text, Text)>,  // by survey and quota
  holding: store.Index<Text>,        // by survey
  finished: store.Index<Text>,       // by survey
  turned_away: store.Index<Text>,    // by survey
  timed_out: store.Index<Text>,      // by survey
  screened_out: store.Index<Text>,   // by survey
}

pub ResponseIndexes is store.Indexes<ResponseKey, Response> {
  fn add_keys(edit self, key: ResponseKey, response: Response) {
    claim every place: (Text, Text) {
      @place.has(place)
        == ((old @place).has(place) or (place.0 == key.0 and response.places.has(place.1)))
    }

    claim every id: Text {
      @holding.has(id)
        == ((old @holding).has(id) or (id == key.0 and response.stage is :holding(_)))
    }

    claim every id: Text {
      @finished.has(id)
        == ((old @finished).has(id) or (id == key.0 and response.stage is :finished(_)))
    }

    claim every id: Text {
      @turned_away.has(id)
        == ((old @turned_away).has(id) or (id == key.0 and response.stage is :turned_away))
    }

    claim every id: Text {
      @timed_out.has(id)
        == ((old @timed_out).has(id) or (id == key.0 and response.stage is :timed_out))
    }

    claim every id: Text {
      @screened_out.has(id)
        == ((old @screened_out).has(id) or (id == key.0 and response.stage is :screened_out))
    }

    if response.stage is :holding(_) { @holding.add(key.0) }
    if response.stage is :finished(_) { @finished.add(key.0) }
    if response.stage is :turned_away { @turned_away.add(key.0) }
    if response.stage is :timed_out { @timed_out.add(key.0) }
    if response.stage is :screened_out { @screened_out.add(key.0) }
    for quota_id in response.places { @place.add((key.0, quota_id)) }
  }
}
