// Taking a survey, on the server. These call it directly, as anyone could.
import calls { Edit }
import tasks
import server/scenarios { kill, start, wait }
import ./account { joined }
import ./main { play }
import ./quotas
import ./testing/tea { black, elderly, green, milk, north, south, tea_draft, tea_study, young }
import ./testing/wordings { capped }
import ./taking

with scenarios

const already_finished = "You've already finished this survey."

test "five people race for two places, and exactly two get them" {
  play(() => {
    study = tea_study([capped("Youth", 3, [young]), capped("North", 2, [north])])
    crowd = ["ann", "bo", "cy", "di", "ed"].map(name => joined(name))
    simulate(only: [], () => {
      outcomes = tasks.map_index(crowd.size, i => study.screen(crowd[i], [young, north]))
      expect outcomes.count(is_placed => is_placed) == 2
    })
  })
}

test "a newcomer, a changed answer and a lower cap race for the last place, and just one wins" {
  play(() => {
    study = tea_study([capped("Youth", 1, [young]), capped("North", 5, [north])])
    (ann, bo, quota) = (joined("ann"), joined("bo"), copy study.design().quotas[0])
    expect study.screen(bo, [elderly, north])
    lowering =
      Server.quotas.update(study.id, quota.id, Edit.of(quota.terms(), capped("Youth", 0, [young])))
    wins = simulate(only: [], () => tasks.map_index(3, i => match i {
      0 => study.screen(ann, [young, south])
      1 => study.screen(bo, [young, north])
      else => study.rae.post_call(lowering).status() == 200
    }))

    expect wins.count(has_won => has_won) == 1
    fills = study.progress().fills
    expect fills[0].open == 0 and fills[1].held == if wins[1] { 1 } else { 0 }
  })
}

test "a finish at the deadline races a newcomer for its place, and they don't both get it" {
  play(() => {
    (study, ann, bo) = (tea_study([capped("Total", 1, [])]), joined("ann"), joined("bo"))
    expect study.screen(ann, [young, north])
    study.answer_all_questions(ann, [green, milk])
    some(:holding(until)) = study.stage_of(ann) else panic("Ann has just been let in")
    wait(until - Clock.now() - each(0ms, 1ms, 5ms, 50ms))
    wins = simulate(only: [], () => tasks.map_index(2, i => match i {
      0 => ann.post_call(Server.taking.finish(study.id, [young, north, green, milk])).status()
        == 200
      else => study.screen(bo, [young, north])
    }))

    expect not (wins[0] and wins[1])
    (completed, held, _) = study.figures("Total")
    expect (completed, held) == (Int(wins[0]), Int(wins[1]))
    expect study.screen(bo, [young, north]) != wins[0]
  })
}

test "someone who is turned away by one quota takes no place in another" {
  play(() => {
    study = tea_study([capped("Youth", 1, [young]), capped("North", 1, [north])])
    expect study.screen(joined("ann"), [elderly, north])
    expect not study.screen(joined("bo"), [young, north])
    expect study.screen(joined("cy"), [young, south])
    expect study.screen(joined("di"), [elderly, south])  // No quota applies to Di.
  })
}

test "a changed answer keeps the places that still fit, releases the rest, and buys no time" {
  play(() => {
    study = tea_study([capped("Youth", 1, [young]), capped("North", 1, [north])])
    (ann, bo) = (joined("ann"), joined("bo"))
    expect study.screen(ann, [young, north])
    first_hold = study.stage_of(ann)
    wait(5m)
    expect study.screen(ann, [young, south]) and study.stage_of(ann) == first_hold
    expect not study.screen(bo, [young, south])
    expect study.screen(bo, [elderly, north])

    // Changing back lands Ann in a full quota, so she loses the other place too.
    expect not study.screen(ann, [young, north])
    expect study.screen(joined("cy"), [young, south])
  })
}

test "a changed answer moves all of its places or none, even if the server or its disk fails" {
  set_time_limit(5m)
  play(() => {
    study =
      tea_study([capped("Total", 2, []), capped("Youth", 1, [young]), capped("North", 1, [north])])
    ann = joined("ann")
    expect study.screen(ann, [young, south])
    reply = simulate(() => ann.post_call(Server.taking.screen(study.id, [elderly, north])))
    held = study.held()
    expect held == [1, 0, 1] or (reply.end is not :status(200) and held == [1, 1, 0])
  })
}

test "a hold outlasts a restart but not its time limit, and a finished survey keeps its place" {
  play(() => {
    study = tea_study([capped("Total", 1, [])])
    (ann, bo) = (joined("ann"), joined("bo"))
    expect study.screen(ann, [young, north])
    study.answer_all_questions(ann, [green, milk])
    kill()
    start([])
    wait(9m)
    expect not study.screen(bo, [young, north])
    wait(1m)
    expect study.finish(ann) fails e
      and e.message == "Your time ran out, so your place was released."

    study.complete(bo, [young, north, black, milk])
    wait(1h)
    expect not study.screen(ann, [young, north])
    expect study.finish(ann) fails e and e.message == "You don't have a place in this survey."
  })
}

test "a cap can't be lowered under a hold until that has expired" {
  play(() => {
    study = tea_study([capped("Total", 5, [])])
    study.complete(joined("ann"), [young, north, green, milk])
    expect study.screen(joined("bo"), [young, north])
    expect study.set_cap("Total", 1) fails e
      and e.message
        == "“Total” has 2 places completed or held, so its cap can't be lower than that."
    wait(10m)
    study.set_cap("Total", 1)
  })
}

test "each question needs a fitting answer" {
  play(() => {
    (study, ann) = (tea_study([]), joined("ann"))
    questions = study.design().questions
    expect study.finish(ann) fails e and e.message == "Answer the screening questions first."
    expect study.screen(ann, [young, 99]) fails e and e.message == "Choose an answer to “Region?”"
    expect study.screen(ann, [young, elderly, north]) fails e and e.kind is :invalid
    expect study.sitting_of(ann).main_questions.is_empty()

    expect study.screen(ann, [young, north, north, green, milk])
    expect study.picks_of(ann) == [young, north]
    expect ann.send(Server.taking.answer(study.id, questions[0].id, [elderly])) fails e
      and e.kind is :not_found
    expect study.answer_all_questions(ann, [green, black]) fails e
      and e.message == "Choose just one answer to “Which tea?”"
    study.answer_all_questions(ann, [green])
    expect study.finish(ann) fails e and e.message == "Choose an answer to “With what?”"
  })
}

test "a finished survey can't be taken again, changed or left" {
  play(() => {
    (study, ann) = (tea_study([]), joined("ann"))
    study.complete(ann, [young, north, green, milk])
    expect study.screen(ann, [elderly, north]) fails e and e.message == already_finished
    expect study.answer_all_questions(ann, [black, milk]) fails e and e.message == already_finished
    expect study.finish(ann) fails e and e.message == already_finished
    expect study.leave(ann) fails e and e.message == already_finished
  })
}

test "a closed survey lets nobody start, but lets those who hold a place finish" {
  play(() => {
    (study, ann) = (tea_study([]), joined("ann"))
    expect study.screen(ann, [young, north])
    study.set_open(false)
    expect study.screen(joined("bo"), [young, north]) fails e
      and e.message == "This survey has closed."
    study.complete(ann, [young, south, green, milk])
  })
}

test "nobody takes a draft" {
  play(() => {
    (study, ann) = (tea_draft([]), joined("ann"))
    expect study.sitting_of(ann) fails e and e.kind is :not_found
    expect study.screen(ann, [young, north]) fails e and e.kind is :not_found
  })
}

test "nobody takes their own survey" {
  play(() => {
    study = tea_study([])
    expect study.screen(study.rae, [young, north]) fails e and e.kind is :forbidden
  })
}

test "a caller can't keep the server busy with a huge list of answers" {
  play(() => {
    (study, picks) = (tea_study([]), "{young},{north}" + ",0".repeat(999))
    reply = joined("mal")
      .with_header("idempotency-key", "k")
      .post("/_calls/taking/screen", "\{\"id\":\"{study.id}\",\"picks\":[{picks}]}")
    expect reply.status() == 400 and reply.contains("No survey has that many choices.")
  })
}
