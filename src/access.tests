import calls { Edit, Seen }
import server/access_test { Customer }
import server/scenarios { TestClient, anonymous }
import server/two_worlds
import ./account { joined, signed_in }
import ./fixtures { capped }
import ./main { play }
import ./people { invited }
import ./questions { questions_of, yes_or_no }
import ./surveys { new_draft, researcher }
import ./quotas

// This fails if a user can see or change what's another's, or use what's only for staff. It finds
// each export by itself, and the list has what the app is meant to share.
test "each route keeps users apart" with scenarios {
  set_time_limit(5m)
  access_test.run(play, set_up_users, [
    :shared("/_calls/account/join"),
    :shared("/_calls/reset/*"),
    :shared("/_calls/taking/*"),
  ])
}

// The test above lets a `:shared` route send anything. This one plays a scene twice, changing only
// a secret, and fails if any route then sends an outsider something different.
test "only admins can tell what a member's email address is" with scenarios {
  set_time_limit(5m)
  two_worlds.run(play, worlds => {
    (admin, (bo, _)) = (signed_in("admin"), invited("bo"))
    _ = worlds.secretly_either(
      owner: admin,
      outsiders: [bo, anonymous()],
      () => admin.post_call(Server.people.invite("Ann", "ann@example.com", :respondent)),
      () => admin.post_call(Server.people.invite("Ann", "amy@example.com", :respondent)),
    )
  })
}

// This is called for each of two users, on one server.
fn set_up_users(name: Str) -> Customer {
  (user, signed_out, admin) = (researcher(name), joined("old-{name}"), signed_in("admin"))
  expect signed_out.post("/_calls/sign_out", "").status() == 204
  (leaver, leaver_id) = invited("left-{name}", :admin)
  respondent = joined("new-{name}")
  publish_survey(user)
  Customer {
    people: [user],
    staff: [copy admin],  // They may see every user's data.
    staff_only: ["/_calls/people/*"],
    refused: [(signed_out, "/_calls/account/me"), (respondent, only_for_researchers)],
    leavers: [(leaver, admin.new_call(Server.people.set_disabled(leaver_id, true)))],
  }
}

const only_for_researchers = "/_calls/surveys/* /_calls/questions/* /_calls/quotas/* /_calls/fieldwork/* /_calls/results/* /surveys/*"

// The test can't make up these calls, so it learns them from here.
fn publish_survey(author: TestClient) {
  id = new_draft(author)
  author.send(Server.questions.add(id, yes_or_no("Tea?", :screening, 1, 2)))
  author.send(Server.questions.add(id, yes_or_no("Milk?", :single, 3, 4)))
  author.send(Server.questions.add(id, yes_or_no("Sugar?", :multiple, 5, 6)))
  [first, second, _] = questions_of(author, id) else panic("three were added")
  change = Edit.of(first.wording(), yes_or_no("Coffee?", :screening, 1, 2))
  _ = author.send(Server.questions.update(id, first.id, change))
  author.send(Server.questions.move(id, second.id, first.id))
  author.send(Server.questions.remove(id, Seen.of(second)))
  author.send(Server.quotas.add(id, capped("Drinkers", 5, [1])))
  quota = copy author.send(Server.surveys.design(id)).quotas[0]
  _ = author.send(
    Server.quotas.update(id, quota.id, Edit.of(quota.terms(), capped("Drinkers", 6, [1])))
  )
  author.send(Server.quotas.remove(id, Seen.of(author.send(Server.surveys.design(id)).quotas[0])))
  author.send(Server.quotas.add(id, capped("Total", 5, [])))
  author.send(Server.surveys.publish(Seen.of(author.send(Server.surveys.design(id)))))
}
