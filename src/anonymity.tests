// Nobody is told who has a place in which quota, or who was screened out. Each scene is played
// twice, with its people in each other's parts, and every route has to send the rest the same.
import calls { Edit, Seen }
import server/scenarios { Reply, TestClient, wait }
import server/two_worlds
import ../share/quota_terms { Terms }
import ./account { joined, signed_in }
import ./main { play }
import ./people
import ./quotas
import ./taking
import ./testing/coffee { coffee_draft, from_55, to_34, under_18 }
import ./testing/study { Study }
import ./testing/tea { elderly, green, milk, north, south, tea_study, young }
import ./testing/wordings { capped }

with scenarios

test "a researcher or an admin can't tell which of two people gave which screening answers" {
  set_time_limit(5m)
  (some_picks, other_picks) = ([each(to_34, under_18), coffee.north], [from_55, coffee.south])
  two_worlds.run(play, worlds => {
    (study, ann, bo) = (short_coffee_study(), joined("ann"), joined("bo"))
    _ = worlds.secretly_either(
      owner: ann,
      outsiders: [copy study.rae, signed_in("admin")],
      () => screen_in_turn(study, ann, some_picks, bo, other_picks),
      () => screen_in_turn(study, ann, other_picks, bo, some_picks),
    )
  })
}

// two_worlds makes up a call with the whole survey in it for each of its fields. With all three
// main questions, those are more than a test can hold.
fn short_coffee_study() -> Study {
  study = coffee_draft()
  for position in [coffee.matters, coffee.buy] { study.remove_question(position) }
  study.published()
}

fn screen_in_turn(
  study: Study,
  first: TestClient,
  first_picks: [Int],
  second: TestClient,
  second_picks: [Int],
) -> Reply {
  _ = study.screen(first, first_picks)
  wait(1m)
  _ = study.screen(second, second_picks)
  first.post_call(Server.taking.sitting(study.id))
}

type Part =
  | holds
  | holds_last_place
  | finishes
  | turned_away
  | screened_out
  | screened_out_and_leaves
  | runs_out_of_tries

type Afterwards = nothing | holds_expire | onlooker_finishes_late | survey_closes

test "nobody can tell who stands where, whatever has become of them or of the survey" {
  set_time_limit(20m)
  afterwards = each(Afterwards.nothing, :holds_expire, :onlooker_finishes_late, :survey_closes)
  two_worlds.run(play, worlds => {
    study = tea_study([
      capped("Youth", 9, [young]),
      capped("Scarce", 1, [elderly, south]),
      capped("Full", 1, [young, south]),
      capped("Unwanted", 0, [elderly, north]),
    ])
    (admin, onlooker) = (signed_in("admin"), joined("onlooker"))
    expect study.screen(onlooker, [young, south])
    crowd = List.filled_by(Part.all.size, i => joined("person{i}"))
    _ = worlds.secretly_either(
      owner: crowd[0],
      outsiders: [copy study.rae, copy admin, copy onlooker],
      () => act_in_turn(study, crowd, Part.all),
      () => act_in_turn(study, crowd, Part.all[1..] + Part.all[..1]),
    )

    _ = admin.send(Server.people.list())  // so that each route is tried with each person's id

    // two_worlds seldom makes up a call that's refused because of other people's places.
    _ = onlooker.post_call(Server.taking.retry(study.id))
    _ = admin.post_call(Server.taking.screen(study.id, [elderly, south]))
    _ = admin.post_call(Server.taking.retry(study.id))
    for quota in study.design().quotas {
      lowering = Edit.of(quota.terms(), Terms { ..quota.terms(), cap: 0 })
      _ = study.rae.post_call(Server.quotas.update(study.id, quota.id, lowering))
    }

    match afterwards {
      :nothing => {}
      :holds_expire => wait(10m)
      :onlooker_finishes_late => {
        study.answer_all_questions(onlooker, [green, milk])
        wait(10m)
        study.finish_now(onlooker)
      }
      :survey_closes => study.set_open(false)
    }
  })
}

fn act_in_turn(study: Study, crowd: [TestClient], parts: [Part]) -> Reply {
  for i, person in crowd {
    act(study, person, parts[i])
    wait(1s)
  }

  crowd[0].post_call(Server.taking.sitting(study.id))
}

fn act(study: Study, person: TestClient, part: Part) {
  match part {
    :holds => { expect study.screen(person, [young, north]) }
    :holds_last_place => { expect study.screen(person, [elderly, south]) }
    :finishes => study.complete(person, [young, north, green, milk])
    :turned_away => { expect not study.screen(person, [young, south]) }
    :screened_out => { expect not study.screen(person, [elderly, north]) }
    :screened_out_and_leaves => {
      act(study, person, :screened_out)
      study.leave(person)
    }
    :runs_out_of_tries => for _ in 0..3 {
      act(study, person, :holds)
      study.leave(person)
    }
  }
}
