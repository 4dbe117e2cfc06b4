// Nobody is told who has a place in which quota, or who was screened out. Each scene is played
// twice, with its people in each other's parts, and every route has to send the rest the same.
import server/scenarios { Reply, TestClient, wait }
import server/two_worlds
import ./account { joined, signed_in }
import ./coffee { coffee_study, from_55, north, south, to_34, under_18 }
import ./fixtures { Study }
import ./main { play }
import ./taking

with scenarios

test "a researcher or an admin can't tell which of two people gave which screening answers" {
  set_time_limit(5m)
  (some_picks, other_picks) = ([each(to_34, under_18), north], [from_55, south])
  two_worlds.run(play, worlds => {
    (study, ann, bo) = (coffee_study(), joined("ann"), joined("bo"))
    _ = worlds.secretly_either(
      owner: ann,
      outsiders: [copy study.rae, signed_in("admin")],
      () => screen_in_turn(study, ann, some_picks, bo, other_picks),
      () => screen_in_turn(study, ann, other_picks, bo, some_picks),
    )
  })
}

fn screen_in_turn(
  study: Study,
  first: TestClient,
  first_picks: [Int],
  second: TestClient,
  second_picks: [Int],
) -> Reply {
  _ = study.screen(first, first_picks)
  wait(1m)
  _ = study.screen(second, second_picks)
  first.post_call(Server.taking.sitting(study.id))
}
