// The server skips the questions that don't apply. These call it directly, as anyone could.
import tasks
import server/scenarios { TestClient }
import ./account { joined }
import ./main { play }
import ./taking
import ./testing/coffee {
  buy, cafe, card, cups, from_55, has_card, matters, no_cups, north, one, online, price,
  routed_draft, taste, to_34, under_18,
}
import ./testing/study { Study }

with scenarios

const everything: List<Int> = [to_34, north, one, cafe, taste, has_card]

fn with_all_answered() -> (Study, TestClient) {
  (study, ann) = (routed_draft().published(), joined("ann"))
  study.fill_in(ann, everything)
  (study, ann)
}

test "an answer to a question that isn't asked is refused, even an empty one" {
  play(() => {
    (study, ann) = (routed_draft().published(), joined("ann"))
    expect study.screen(ann, [to_34, north])
    if each(true, false) { study.answer_one_question(ann, cups, [no_cups]) }
    saved = study.picks_of(ann)
    for position in [buy, matters, card] {
      for picks in [everything, []] {
        expect study.answer_one_question(ann, position, picks) fails e
          and e.message.contains("doesn't apply to you")
      }
    }

    expect study.picks_of(ann) == saved
  })
}

test "taking an answer back erases those that hung on it, and no others" {
  play(() => {
    (study, ann) = with_all_answered()
    study.answer_one_question(ann, buy, [])
    expect study.picks_of(ann) == [to_34, north, one]
    expect study.finish(ann) fails e and e.message.contains("Where do you buy")
  })
}

test "someone who is screened out loses the answers that no longer apply" {
  play(() => {
    (study, ann) = with_all_answered()
    expect not study.screen(ann, [under_18, north])
    expect study.picks_of(ann) == [under_18, north, one, cafe, taste]
  })
}

test "a new hold after time ran out erases what its screening answers skip" {
  play(() => {
    (study, ann) = with_all_answered()
    scenarios.wait(10m)
    expect study.screen(ann, [from_55, north])
    expect study.picks_of(ann) == [from_55, north, one, cafe, taste]
    study.finish(ann)
  })
}

test "one person's tabs race, and leave no answer to a skipped question" {
  play(() => {
    (study, ann) = with_all_answered()
    listed = study.design().questions
    calls_made = [(cups, no_cups), (buy, online), (matters, price)]
    statuses = simulate(only: [], () => tasks.map_index(calls_made.size, i => {
      (position, pick) = calls_made[i]
      ann.post_call(Server.taking.answer(study.id, listed[position].id, [pick])).status()
    }))

    expect statuses[0] == 200 and statuses.all(it => it is 200 | 400)
    expect study.picks_of(ann) == [to_34, north, no_cups]
  })
}

test "Finish races an answer that brings a question back, and just one wins" {
  play(() => {
    (study, ann) = with_all_answered()
    study.answer_one_question(ann, cups, [no_cups])
    cups_id = copy study.design().questions[cups].id
    wins = simulate(only: [], () => tasks.map_index(2, i => match i {
      0 => ann.post_call(Server.taking.finish(study.id, [to_34, north, no_cups])).status() == 200
      else => ann.post_call(Server.taking.answer(study.id, cups_id, [one])).status() == 200
    }))

    expect wins[0] != wins[1]
    expect study.picks_of(ann) == [to_34, north, if wins[0] { no_cups } else { one }]
  })
}
