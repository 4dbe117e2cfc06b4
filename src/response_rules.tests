// These break each rule about responses, holds and places on purpose. survey_rules.tests has the
// rest.
import server/private_rows { Private }
import ../share/questionnaire { Question }
import ./response { Response, ResponseKey, Stage }
import ./state { State }
import ./survey { Survey }
import ./testing/rule_breaking { at, broken_from }
import ./testing/tiny { tiny_survey }
import ./testing/wordings { worded }

fn response_of(name: Str, stage: Stage, places: List<Text>, pick: Int) -> Response {
  Response {
    stage,
    places,
    screening: Private(name, [pick]),
    answers: Private(name, [3]),
    holds_used: 1,
  }
}

fn young(name: Str, stage: Stage) -> Response { response_of(name, stage, ["all", "young"], 1) }
fn older(name: Str, stage: Stage) -> Response { response_of(name, stage, ["all"], 2) }
fn screened_out(name: Str) -> Response { response_of(name, :screened_out, [], 2) }

fn time_out(edit response: Response) { (response.stage, response.places) = (:timed_out, []) }

fn nth_hold(name: Str, holds_used: Size, until: Duration) -> Response {
  Response { ..older(name, :holding(at(until))), holds_used }
}

// Ann holds the one place for the young until minute 15, and Bo has finished. Di is screened out,
// and Ed's third hold ends at minute 15.
fn sample_state() -> State {
  var db = State {}
  db.surveys.insert("tiny", tiny_survey())
  db.surveys.insert("closed", Survey { ..tiny_survey(), status: :closed })
  db.responses.insert(("tiny", "ann"), young("ann", :holding(at(15m))))
  db.responses.insert(("tiny", "bo"), older("bo", :finished(at(0m))))
  db.responses.insert(("tiny", "di"), screened_out("di"))
  db.responses.insert(("tiny", "ed"), nth_hold("ed", 3, 15m))
  db
}

fn broken_by(user_id: Str, time: Duration, make_edit: fn(edit State)) -> Text {
  broken_from(sample_state(), user_id, time, make_edit)
}

fn broken_by_saving(name: Str, time: Duration, response: Response) -> Text {
  broken_by(name, time, db => db.responses.put(("tiny", name), response))
}

fn broken_by_total_of(cap: Size) -> Text {
  broken_by("rae", 0m, db => {
    _ = db.surveys.update("tiny", survey => { survey.quotas[0].cap = cap })
  })
}

test "nobody gets a place in a full quota" {
  expect broken_by_saving("cy", 0m, older("cy", :holding(at(15m)))) == ""
  expect broken_by_saving("cy", 0m, young("cy", :holding(at(15m)))).contains("full quota")
}

test "no cap is set below the places that are taken" {
  expect broken_by_total_of(3) == ""
  expect broken_by_total_of(2).contains("no cap is set below")
}

test "a respondent has a place in every matching quota, or in none" {
  holding = Stage.holding(at(15m))
  expect broken_by_saving("ann", 1m, older("ann", holding)) == ""
  for wrong in [
    response_of("ann", holding, ["all"], 1),
    response_of("ann", holding, [], 1),
    response_of("ann", holding, ["all", "young"], 2),
    response_of("ann", :turned_away, ["all"], 2),
  ] {
    expect broken_by_saving("ann", 1m, wrong).contains("every matching quota")
  }
}

test "nobody else changes a response, except to end an expired hold" {
  key: ResponseKey = ("tiny", "ann")
  ended = response_of("ann", :timed_out, [], 1)
  expect broken_by("cy", 15m, db => db.responses.put(key, ended)) == ""
  expect broken_by("cy", 15m - 1ms, db => db.responses.put(key, ended)).contains("nobody else")
  expect broken_by("cy", 15m, db => db.responses.remove(key)).contains("nobody else")

  tampered = response_of("ann", :timed_out, [], 2)
  expect broken_by("cy", 15m, db => db.responses.put(key, tampered)).contains("nobody else")
}

test "a cutoff ends no hold early" {
  expect broken_by("cy", 15m, db => db.cutoffs.put("tiny", at(15m))) == ""
  expect broken_by("cy", 15m - 1ms, db => db.cutoffs.put("tiny", at(15m))).contains("no hold early")
}

// Ann's and Ed's holds have been cut off, and Cy has since taken the place for the young.
fn broken_after_cutoff(user_id: Str, make_edit: fn(edit State)) -> Text {
  var before = sample_state()
  before.cutoffs.insert("tiny", at(15m))
  before.responses.insert(("tiny", "cy"), young("cy", :holding(at(30m))))
  broken_from(before, user_id, 15m, make_edit)
}

test "a hold that was cut off stays ended" {
  expect broken_after_cutoff("cy", db => db.cutoffs.remove("tiny")).contains("stays ended")
  expect broken_after_cutoff("cy", db => db.cutoffs.put("tiny", at(14m))).contains("stays ended")
  expect "" == broken_after_cutoff("cy", db => {
    for name in ["ann", "ed"] { _ = db.responses.update(("tiny", name), time_out) }

    db.cutoffs.remove("tiny")
  })
}

test "a hold that was cut off can't be renewed or finished in a full quota" {
  again = each(
    Response { ..young("ann", :holding(at(30m))), holds_used: 2 },
    young("ann", :finished(at(15m))),
  )
  expect broken_after_cutoff("ann", db => save_late(edit db, ("tiny", "ann"), again))
    .contains("full quota")
}

test "a hold starts in someone else's open survey, and lasts its time limit" {
  expect broken_by_saving("ann", 15m, Response { ..young("ann", :holding(at(30m))), holds_used: 2 })
    == ""
  expect broken_by_saving("ann", 14m, young("ann", :holding(at(29m)))).contains("a hold starts")
  expect broken_by_saving("cy", 0m, older("cy", :holding(at(16m)))).contains("a hold starts")
  expect broken_by_saving("rae", 0m, older("rae", :holding(at(15m)))).contains("a hold starts")

  late = older("cy", :holding(at(15m)))
  expect broken_by("cy", 0m, db => db.responses.put(("closed", "cy"), late))
    .contains("a hold starts")
}

test "a hold is timed from now, unless the clock is behind its survey's cutoff" {
  var before = sample_state()
  before.cutoffs.insert("tiny", at(15m))
  (time, right, wrong) = each((20m, 35m, 30m), (15m, 30m, 31m), (10m, 30m, 25m))
  for until in [right, wrong] {
    hold = older("cy", :holding(at(until)))
    broken = broken_from(before, "cy", time, db => db.responses.put(("tiny", "cy"), hold))
    expect if until == right { broken == "" } else { broken.contains("a hold starts") }
  }
}

// Saves a response as "Finish now" would.
fn save_late(edit db: State, key: ResponseKey, response: Response) {
  db.late_presses.add(key.0)
  db.responses.put(key, response)
}

test "only “Finish now” counts someone who has no unexpired hold" {
  expect broken_by_saving("ann", 15m - 1ms, young("ann", :finished(at(15m - 1ms)))) == ""
  finished = young("ann", :finished(at(15m)))
  expect broken_by_saving("ann", 15m, finished).contains("only “Finish now”")

  var before = sample_state()
  before.late_presses.add("tiny")
  _ = before.responses.update(("tiny", "ann"), time_out)
  expect broken_from(before, "ann", 15m, db => db.responses.put(("tiny", "ann"), finished))
    .contains("only “Finish now”")
}

test "finishing takes an unexpired hold, or one that could be renewed" {
  for time in [15m - 1ms, 15m] {
    expect broken_by(
      "ann",
      time,
      db => save_late(edit db, ("tiny", "ann"), young("ann", :finished(at(time)))),
    ) == ""
  }

  on_last_hold = Response { ..older("ed", :finished(at(14m))), holds_used: 3 }
  expect broken_by_saving("ed", 15m - 1ms, on_last_hold) == ""
  expect broken_by_saving("ed", 15m, on_last_hold).contains("finishing takes")
  expect broken_by_saving("cy", 0m, older("cy", :finished(at(0m)))).contains("finishing takes")
}

// Cy has no places, and is then saved as finished.
fn broken_by_late_finish(survey_id: Str, stage: Stage, finished: Response) -> Text {
  var before = sample_state()
  before.responses.insert((survey_id, "cy"), Response { ..finished, stage, places: [] })
  broken_from(before, "cy", 1m, db => save_late(edit db, (survey_id, "cy"), finished))
}

test "a late finish takes a hold that ran out, an open survey, room and every answer" {
  done = Stage.finished(at(1m))
  expect broken_by_late_finish("tiny", :timed_out, older("cy", done)) == ""
  for rule in [
    broken_by_late_finish("tiny", :turned_away, older("cy", done)),
    broken_by_late_finish("tiny", :left, older("cy", done)),
    broken_by_late_finish("closed", :timed_out, older("cy", done)),
  ] {
    expect rule.contains("finishing takes")
  }

  expect broken_by_late_finish("tiny", :timed_out, young("cy", done)).contains("full quota")
  blank = Response { ..older("cy", done), answers: Private("cy", []) }
  expect broken_by_late_finish("tiny", :timed_out, blank).contains("every main question")
}

test "a late finish changes no answer" {
  done = Stage.finished(at(15m))
  changed =
    each(older("ann", done), Response { ..young("ann", done), answers: Private("ann", [4]) })
  expect broken_by_saving("ann", 15m, changed).contains("finishing takes")
}

// Each of these has just the places that its picks match.
test "a place takes one answer to each screening question" {
  (name, stage) =
    each(("cy", Stage.holding(at(15m))), ("ann", :holding(at(15m))), ("ann", :finished(at(0m))))
  blank = Response { ..older(name, stage), screening: Private(name, []) }
  expect broken_by_saving(name, 0m, blank).contains("each screening question")
  expect broken_by_saving(name, 0m, response_of(name, stage, ["all"], 3))
    .contains("each screening question")

  both = Response { ..young("ann", stage), screening: Private("ann", [1, 2]) }
  expect broken_by_saving("ann", 0m, both).contains("each screening question")
}

test "no main answer is saved among the screening answers" {
  placed = Response { ..young("ann", :holding(at(15m))), screening: Private("ann", [1, 4]) }
  mixed = each(placed, Response { ..placed, stage: :turned_away, places: [] })
  expect broken_by_saving("ann", 0m, mixed).contains("among the screening answers")
}

test "a finished survey answers every main question" {
  wrong: List<List<Int>> = [[], [1], [3, 4]]
  for picks in wrong {
    finished = Response { ..young("ann", :finished(at(14m))), answers: Private("ann", picks) }
    expect broken_by_saving("ann", 14m, finished).contains("every main question")
  }
}

// Ann holds a place in a survey that has a third question, and then saves these answers.
fn broken_by_answers(third: Question, stage: Stage, answers: List<Int>) -> Text {
  var before = State {}, survey = tiny_survey()
  survey.questions.push(third)
  before.surveys.insert("tiny", survey)
  before.responses.insert(("tiny", "ann"), young("ann", :holding(at(15m))))

  placed = young("ann", stage)
  places = if stage is :holding(_) | :finished(_) { placed.places } else { [] }
  response = Response { ..placed, places, answers: Private("ann", answers) }
  broken_from(before, "ann", 0m, db => db.responses.put(("tiny", "ann"), response))
}

// It's asked only of the young who take milk.
fn sugar_question() -> Question {
  Question { ..Question("sugar", worded("Sugar?", :single, 5, ["Yes", "No"])), condition: [1, 3] }
}

test "a finished survey answers every main question that it was asked" {
  finished = Stage.finished(at(0m))
  expect broken_by_answers(sugar_question(), finished, [4]) == ""
  expect broken_by_answers(sugar_question(), finished, [3, 5]) == ""
  expect broken_by_answers(sugar_question(), finished, [3]).contains("that it was asked")
}

test "nobody has an answer to a skipped question" {
  stage = each(Stage.holding(at(15m)), :finished(at(0m)), :turned_away, :screened_out)
  expect broken_by_answers(sugar_question(), stage, [3, 5]) == ""
  expect broken_by_answers(sugar_question(), stage, [4, 5]).contains("skipped question")
}

test "nobody keeps an answer that their new screening answer skips" {
  var before = sample_state()
  _ = before.surveys.update("tiny", survey => { survey.questions[1].condition = [1] })
  changed = each(older("ann", :holding(at(15m))), response_of("ann", :turned_away, [], 2))
  expect broken_from(before, "ann", 0m, db => db.responses.put(("tiny", "ann"), changed))
    .contains("skipped question")
}

test "no answer has an exclusive choice along with another" {
  var third = Question("with", worded("With?", :multiple, 5, ["Sugar", "Lemon", "Nothing"]))
  third.choices[2].is_exclusive = true
  stage = each(Stage.holding(at(15m)), :finished(at(0m)), :turned_away)
  expect broken_by_answers(third, stage, [3, 5, 6]) == ""
  expect broken_by_answers(third, stage, [3, 7]) == ""
  expect broken_by_answers(third, stage, [3, 7, 6]).contains("exclusive choice")
}

test "a finished survey is never changed or removed" {
  expect broken_by("bo", 0m, db => db.responses.remove(("tiny", "bo"))).contains("never changed")
  expect broken_by_saving("bo", 0m, older("bo", :holding(at(15m)))).contains("never changed")
}

test "whoever is screened out stays out" {
  erased = Response { ..screened_out("di"), screening: Private("di", []) }
  expect broken_by_saving("di", 0m, erased) == ""
  expect broken_by_saving("di", 0m, older("di", :holding(at(15m)))).contains("stays out")
  expect broken_by_saving("di", 0m, Response { ..erased, stage: :turned_away })
    .contains("stays out")
  expect broken_by("di", 0m, db => db.responses.remove(("tiny", "di"))).contains("stays out")
}

test "each hold is counted, and nobody starts a fourth" {
  left = Response { ..response_of("ed", :left, [], 2), holds_used: 3 }
  expect broken_by_saving("ed", 0m, left) == ""
  for rule in [
    broken_by_saving("ed", 15m, nth_hold("ed", 4, 30m)),
    broken_by_saving("ed", 15m, nth_hold("ed", 3, 30m)),
    broken_by_saving("cy", 0m, nth_hold("cy", 0, 15m)),
    broken_by_saving("ann", 0m, nth_hold("ann", 2, 15m)),
    broken_by_saving("ed", 0m, Response { ..left, holds_used: 2 }),
    broken_by("ed", 0m, db => db.responses.remove(("tiny", "ed"))),
  ] {
    expect rule.contains("each hold is counted")
  }
}

test "no change rewrites more than 100 responses" {
  var before = sample_state()
  size = each(100, 101)
  for i in 0..size {
    before.responses.insert(("tiny", "{i}"), older("{i}", :holding(at(1m))))
  }

  broken = broken_from(before, "cy", 1m, db => {
    for i in 0..size {
      db.responses.put(("tiny", "{i}"), response_of("{i}", :timed_out, [], 2))
    }
  })

  expect broken == if size == 100 { "" } else { "no change rewrites more than 100 responses" }
}
