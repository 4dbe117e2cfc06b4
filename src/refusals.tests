// What each of a respondent's requests is told, from wherever they stand. These call the mutations
// directly, so that a row can be in any stage.
import calls { CallError }
import error
import server/backend { Now, fake_user }
import server/private_rows { Private }
import ./response { Response, Stage }
import ./state { State }
import ./survey { Survey }
import ./taking
import ./testing/tiny { tiny_survey }

const accepted = ""
const start_first = "Answer the screening questions first."
const finished_already = "You've already finished this survey."
const unqualified = "You don't qualify for this survey."
const placeless = "You don't have a place in this survey."
const too_late = "Your time ran out, so your place was released."
const use_finish = "You have a place, so check your answers and press Finish."
const used_up = "You have no tries left."
const closed = "This survey has closed."

const now: Now = Moment.epoch() + 1h

type Standing = new | holding | finished | expired | turned_away | screened_out | left

// Gives what screening, checking again, answering or Finish, and "Finish now" are told.
table expected(standing: Standing, is_third_hold: Bool, is_open: Bool) -> [Str; 4] {
  :holding      | _     | _     => [accepted, accepted, accepted, use_finish]
  :finished     | _     | _     => [finished_already, finished_already, finished_already, accepted]
  :screened_out | _     | _     => [unqualified, unqualified, unqualified, unqualified]
  :expired      | true  | _     => [used_up, used_up, too_late, used_up]
  :expired      | false | true  => [accepted, accepted, too_late, accepted]
  :expired      | false | false => [closed, closed, too_late, closed]
  :turned_away  | true  | _     => [used_up, used_up, placeless, used_up]
  :turned_away  | false | true  => [accepted, accepted, placeless, placeless]
  :turned_away  | false | false => [closed, closed, placeless, placeless]
  :left         | true  | _     => [used_up, used_up, start_first, used_up]
  :new or :left | _     | true  => [accepted, start_first, start_first, start_first]
  :new or :left | _     | false => [closed, start_first, start_first, start_first]
}

test "each request is accepted or refused by where its respondent stands" {
  (standing, is_third_hold, is_open) = (each(Standing.all), each(true, false), each(true, false))
  db = state_with(standing, if is_third_hold { 3 } else { 2 }, is_open)
  (ann, told) = (fake_user("ann"), expected(standing, is_third_hold, is_open))
  expect refusal_of(db, it => { _ = taking.screen(ann, edit it, now, "tiny", [1]) }) == told[0]
  expect refusal_of(db, it => { _ = taking.retry(ann, edit it, now, "tiny") }) == told[1]
  expect refusal_of(db, it => taking.answer(ann, edit it, now, "tiny", "milk", [4])) == told[2]
  expect refusal_of(db, it => taking.finish(ann, edit it, now, "tiny", [1, 3])) == told[2]
  expect refusal_of(db, it => taking.finish_now(ann, edit it, now, "tiny")) == told[3]
}

fn refusal_of(db: State, request: fn(edit State) fails CallError | error.Error) -> Text {
  var scratch = copy db
  request(edit scratch) catch CallError(refusal) { return refusal.message }
  accepted
}

// Ann has answered everything, unless she's new.
fn state_with(standing: Standing, holds_used: Size, is_open: Bool) -> State {
  var db = State {}
  db.surveys.insert("tiny", Survey {
    ..tiny_survey(),
    status: if is_open { :open } else { :closed },
  })

  (stage, cutoff): (Stage, Now?) = match standing {
    :new => return db
    :holding => (:holding(now + 1ms), none)
    :finished => (:finished(now), none)
    :expired => expired_hold()
    :turned_away => (:turned_away, none)
    :screened_out => (:screened_out, none)
    :left => (:left, none)
  }

  if cutoff is some(time) { db.cutoffs.insert("tiny", time) }
  db.responses.insert(("tiny", "ann"), Response {
    stage,
    places: if stage is :holding(_) | :finished(_) { ["all", "young"] } else { [] },
    screening: Private("ann", [1]),
    answers: Private("ann", [3]),
    holds_used,
  })

  db
}

// Gives a stage and a cutoff, for each way that an expired hold can be saved. In the last, the
// clock has been set back.
fn expired_hold() -> (Stage, Now?) {
  match each(0..4) {
    0 => (:timed_out, none)
    1 => (:holding(now), none)
    2 => (:holding(now - 1m), now - 1m)
    else => (:holding(now + 1m), now + 1m)
  }
}
