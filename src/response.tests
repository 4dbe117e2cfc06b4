test "in a response from before holds were counted, only someone turned away has used none" {
  then = Moment.epoch()
  (stage, holds_used) =
    each((Stage.holding(then), 1), (:timed_out, 1), (:finished(then), 1), (:turned_away, 0))
  saved = ResponseV1 {
    stage,
    places: ["all"],
    screening: Private("ann", [1]),
    answers: Private("ann", [3]),
  }

  expect Response.upgrade(saved) == Response {
    stage,
    places: saved.places,
    screening: saved.screening,
    answers: saved.answers,
    holds_used,
  }
}
