// "Finish now" on the server. These call it directly, as anyone could.
import tasks
import server/scenarios { TestClient, wait }
import ./account { joined }
import ./main { play }
import ./taking
import ./testing/coffee { cafe, coffee_study, fill_young_southerners, one, south, taste, to_34 }
import ./testing/study { Study }

with scenarios

const everything: List<Int> = [to_34, south, one, cafe, taste]

fn expect_refusal(study: Study, person: TestClient, reason: Str) {
  before = (study.stage_of(person), study.picks_of(person), study.totals())
  expect study.finish_now(person) fails e and e.kind is :invalid and e.message.contains(reason)
  expect (study.stage_of(person), study.picks_of(person), study.totals()) == before
}

test "it counts the saved answers once, whether or not the places have been released yet" {
  play(() => {
    (study, ann) = (coffee_study(), joined("ann"))
    study.run_out(ann, everything)
    if each(true, false) { study.set_cap("Young southerners", 5) }  // This releases them.
    study.finish_now(ann)
    finished = study.stage_of(ann)
    wait(1m)
    study.finish_now(ann)
    expect finished is some(:finished(_)) and study.stage_of(ann) == finished
    expect study.picks_of(ann) == everything and study.totals() == [1, 0, 0, 0, 0]
    expect study.figures("Young southerners") == (1, 0, 4)
  })
}

test "it's refused, and changes nothing, unless time ran out with everything answered" {
  play(() => {
    (study, ann) = (coffee_study(), joined("ann"))
    expect_refusal(study, ann, "Answer the screening questions first")
    study.run_out(ann, [to_34, south, one, taste])
    expect_refusal(study, ann, "Where do you buy")
    expect study.screen(ann, everything)
    study.answer_picked_questions(ann, [cafe])
    expect_refusal(study, ann, "press Finish")
    wait(11m)
    study.set_open(false)
    expect_refusal(study, ann, "has closed")
    study.set_open(true)
    study.run_out(ann, everything)
    expect_refusal(study, ann, "no tries left")
  })
}

test "someone whose quota has filled is turned away, and keeps their answers" {
  play(() => {
    (study, ann) = (coffee_study(), joined("ann"))
    study.run_out(ann, everything)
    fill_young_southerners(study)
    study.finish_now(ann)
    expect study.totals() == [0, 5, 0, 1, 0] and study.picks_of(ann) == everything
    expect study.figures("Young southerners") == (0, 5, 0)
    expect study.figures("Whole sample") == (0, 5, 35)
    expect_refusal(study, ann, "don't have a place")
  })
}

test "other people's expired holds don't keep a late finisher out" {
  play(() => {
    (study, ann) = (coffee_study(), joined("ann"))
    study.run_out(ann, everything)
    fill_young_southerners(study)
    wait(11m)
    study.finish_now(ann)
    expect study.totals() == [1, 0, 5, 0, 0] and study.figures("Young southerners") == (1, 0, 4)
  })
}

test "a cap that was lowered to 0 screens a late finisher out" {
  play(() => {
    (study, ann) = (coffee_study(), joined("ann"))
    study.run_out(ann, everything)
    study.set_cap("Southerners", 0)
    study.finish_now(ann)
    study.set_cap("Southerners", 12)
    expect_refusal(study, ann, "don't qualify")
    expect study.totals() == [0, 0, 0, 0, 1] and study.figures("Southerners") == (0, 0, 12)
  })
}

test "two late finishers and a newcomer race for the last place, and one gets it" {
  play(() => {
    (study, people) = (coffee_study(), [joined("ann"), joined("bo"), joined("cy")])
    study.set_cap("Young southerners", 1)
    for person in people[..2] { study.run_out(person, everything) }
    statuses = simulate(only: [], () => tasks.map_index(3, i => match i {
      2 => people[i].post_call(Server.taking.screen(study.id, everything)).status()
      else => people[i].post_call(Server.taking.finish_now(study.id)).status()
    }))

    (completed, held, open) = study.figures("Young southerners")
    expect statuses.all(it => it == 200) and completed + held == 1 and open == 0
    expect study.totals() == [completed, held, 0, 2, 0]
  })
}

test "it takes all of its places or none, even if the server or its disk fails" {
  set_time_limit(5m)
  play(() => {
    (study, ann) = (coffee_study(), joined("ann"))
    study.run_out(ann, everything)
    reply = simulate(() => ann.post_call(Server.taking.finish_now(study.id)))
    completed = ["Whole sample", "Younger adults", "Southerners", "Young southerners"].map(
      name => study.figures(name).0
    )
    is_counted = study.totals() == [1, 0, 0, 0, 0] and completed == [1, 1, 1, 1]
    is_untouched = study.totals() == [0, 0, 1, 0, 0] and completed == [0, 0, 0, 0]
    expect is_counted or (reply.end is not :status(200) and is_untouched)
    expect study.picks_of(ann) == everything
  })
}

test "it races leaving, and just one wins" {
  play(() => {
    (study, ann) = (coffee_study(), joined("ann"))
    study.run_out(ann, everything)
    wins = simulate(only: [], () => tasks.map_index(2, i => match i {
      0 => ann.post_call(Server.taking.finish_now(study.id)).status() == 200
      else => ann.post_call(Server.taking.leave(study.id)).status() == 200
    }))

    expect wins[0] != wins[1] and study.totals() == [if wins[0] { 1 } else { 0 }, 0, 0, 0, 0]
    expect study.picks_of(ann) == if wins[0] { everything } else { [] }
  })
}
