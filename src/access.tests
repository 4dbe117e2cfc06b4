import calls { Edit, Seen }
import server/access_test { Customer }
import server/scenarios { Reply, TestClient, anonymous, wait }
import server/two_worlds
import ../share/questionnaire { Wording }
import ./account { joined, signed_in }
import ./main { play }
import ./people { invited }
import ./questions
import ./surveys
import ./quotas
import ./results
import ./taking
import ./testing/study { Study, empty_draft, researcher }
import ./testing/tea {
  black, elderly, green, lemon, milk, north, south, sugar, tea_draft, tea_study, young,
}
import ./testing/wordings { capped, yes_or_no }

// This fails if a user can see or change what's another's, or use what's only for staff. It finds
// each export by itself, and the list has what the app is meant to share.
test "each route keeps users apart" with scenarios {
  set_time_limit(5m)
  access_test.run(play, set_up_users, [
    :shared("/_calls/account/join"),
    :shared("/_calls/reset/*"),
    :shared("/_calls/taking/*"),
  ])
}

// The test above lets a `:shared` route send anything. This one plays a scene twice, changing only
// a secret, and fails if any route then sends an outsider something different.
test "only admins can tell what a member's email address is" with scenarios {
  set_time_limit(5m)
  two_worlds.run(play, worlds => {
    (admin, (bo, _)) = (signed_in("admin"), invited("bo"))
    _ = worlds.secretly_either(
      owner: admin,
      outsiders: [bo, anonymous()],
      () => admin.post_call(Server.people.invite("Ann", "ann@example.com", :respondent)),
      () => admin.post_call(Server.people.invite("Ann", "amy@example.com", :respondent)),
    )
  })
}

test "nobody else can tell what's in an unfinished survey, even its researcher" with scenarios {
  set_time_limit(5m)
  two_worlds.run(play, worlds => {
    (study, ann, bo) = (tea_study([]), joined("ann"), joined("bo"))
    expect study.screen(ann, [young, north]) and study.screen(bo, [young, north])
    question_id = copy study.design().questions[2].id
    _ = worlds.secretly_either(
      owner: ann,
      outsiders: [bo, copy study.rae],
      () => ann.post_call(Server.taking.answer(study.id, question_id, [green])),
      () => ann.post_call(Server.taking.answer(study.id, question_id, [black])),
    )
  })
}

test "other respondents and researchers can't tell what's in a finished survey" with scenarios {
  set_time_limit(5m)
  two_worlds.run(play, worlds => {
    (study, ann) = (tea_study([capped("Youth", 5, [young])]), joined("ann"))
    _ = worlds.secretly_either(
      owner: ann,
      outsiders: [joined("bo"), researcher("sam"), anonymous()],
      () => ann.post_call(Server.taking.screen(study.id, [young, north])),
      () => ann.post_call(Server.taking.screen(study.id, [elderly, north])),
    )
    study.answer_all_questions(ann, [green, milk])
    study.finish(ann)
  })
}

test "a researcher or an admin can't tell which of two people gave which answers" with scenarios {
  set_time_limit(5m)
  some_picks: List<Int> = [young, north, green, milk, sugar]
  other_picks: List<Int> = [elderly, south, black, lemon]
  two_worlds.run(play, worlds => {
    (study, ann, bo) = (tea_study([capped("Youth", 5, [young])]), joined("ann"), joined("bo"))
    _ = worlds.secretly_either(
      owner: ann,
      outsiders: [copy study.rae, signed_in("admin")],
      () => finish_in_turn(study, ann, some_picks, bo, other_picks),
      () => finish_in_turn(study, ann, other_picks, bo, some_picks),
    )
  })
}

fn finish_in_turn(
  study: Study,
  first: TestClient,
  first_picks: List<Int>,
  second: TestClient,
  second_picks: List<Int>,
) -> Reply {
  study.complete(first, first_picks)
  wait(1s)
  study.complete(second, second_picks)
  first.post_call(Server.taking.sitting(study.id))
}

test "a respondent isn't sent a survey's quotas" with scenarios {
  set_time_limit(5m)
  two_worlds.run(play, worlds => {
    (study, ann) = (tea_study([capped("Youth", 5, [young])]), joined("ann"))
    quota = copy study.design().quotas[0]
    change = Edit.of(quota.terms(), capped("Students", 7, [young]))
    _ = worlds.secretly(
      owner: study.rae,
      outsiders: [copy ann],
      () => study.rae.post_call(Server.quotas.update(study.id, quota.id, change)),
    )
    expect study.screen(ann, [young, north])
  })
}

// two_worlds can't make up these calls, each of which says what its sender thinks is saved.
test "an outsider can't check a guess at a draft by trying to change it" with scenarios {
  set_time_limit(5m)
  two_worlds.run(play, worlds => {
    study = tea_draft([capped("Youth", 5, [young])])
    (id, guess) = (study.id, study.design())
    outsiders: List<TestClient> = [researcher("sam"), joined("ann")]
    (question, gin) = (guess.questions[2], yes_or_no("Gin?", :single, 20, 21))
    rewording = Server.questions.update(id, question.id, Edit.of(question.wording(), gin))
    _ = worlds.secretly(
      owner: study.rae,
      outsiders: outsiders,
      () => study.rae.post_call(rewording),
    )
    (quota, terms) = (guess.quotas[0], capped("Gin lovers", 5, [20]))
    for outsider in outsiders {
      _ = outsider.post_call(Server.quotas.update(id, quota.id, Edit.of(quota.terms(), terms)))
      _ = outsider.post_call(rewording)
      _ = outsider.post_call(Server.questions.add(id, gin))
      _ = outsider.post_call(Server.questions.remove(id, Seen.of(question)))
      _ = outsider.post_call(Server.surveys.publish(Seen.of(guess)))
      _ = outsider.post_call(Server.surveys.delete(Seen.of(guess)))
      _ = outsider.post_call(Server.surveys.set_open(id, true))
      _ = outsider.post_call(Server.taking.retry(id))
    }
  })
}

// This is called for each of two users, on one server.
fn set_up_users(name: Str) -> Customer {
  (user, signed_out, admin) = (researcher(name), joined("old-{name}"), signed_in("admin"))
  expect signed_out.post("/_calls/sign_out", "").status() == 204
  (leaver, leaver_id) = invited("left-{name}", :admin)
  respondent = joined("new-{name}")
  run_survey(user, joined("keen-{name}"), name)
  Customer {
    people: [user],
    staff: [copy admin],  // They may see every user's data.
    staff_only: ["/_calls/people/*"],
    refused: [(signed_out, "/_calls/account/me"), (respondent, only_for_researchers)],
    leavers: [(leaver, admin.new_call(Server.people.set_disabled(leaver_id, true)))],
  }
}

const only_for_researchers = "/_calls/surveys/* /_calls/questions/* /_calls/quotas/* /_calls/fieldwork/* /_calls/results/* /surveys/*"

// The test can't make up these calls, so it learns them from here.
fn run_survey(author: TestClient, respondent: TestClient, name: Str) {
  study = empty_draft(author)
  id = study.id
  study.add_question(yes_or_no("Tea?", :screening, 1, 2))
  study.add_question(yes_or_no("Milk?", :single, 3, 4))
  study.add_question(yes_or_no("Sugar?", :multiple, 5, 6))
  questions = study.design().questions
  for question in questions {
    change = Edit.of(question.wording(), Wording { ..question.wording(), prompt: "Well?" })
    _ = author.send(Server.questions.update(id, question.id, change))
  }

  author.send(Server.questions.move(id, questions[1].id, questions[0].id))
  study.remove_question(0)

  for terms in [capped("Drinkers", 5, [1]), capped("Total", 5, [])] { study.add_quota(terms) }

  [drinkers, total] = study.design().quotas else panic("two were added")
  _ = author.send(
    Server.quotas.update(id, total.id, Edit.of(total.terms(), capped("All", 6, [1, 2])))
  )
  author.send(Server.quotas.remove(id, Seen.of(drinkers)))

  study.published().complete(respondent, if name == access_test.names[0] { [1, 5] } else { [2, 6] })
  _ = author.send(Server.results.tally(id, total.id))

  // Otherwise the other user may take it, which rightly changes this one's figures.
  study.set_open(false)
}
