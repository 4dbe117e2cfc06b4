// A person gets three holds in each survey.
import tasks
import test_tabs { BrowserTab, css }
import server/scenarios { TestClient, kill, start, wait }
import ./account { joined }
import ./main { play }
import ./taking
import ./testing/coffee {
  coffee_study, fill_young_southerners, north, south, to_34, to_54, under_18,
}
import ./testing/study { Study }
import ./testing/tabs { click_each }

with scenarios

const no_tries = "You have no tries left"

// Starts and leaves until it's refused, and returns how many holds that took.
fn use_up_holds(study: Study, person: TestClient) -> Int {
  for count in 0..=3 {
    _ = study.screen(person, [to_34, north]) catch refusal {
      expect refusal.message == "{no_tries}."
      return count
    }

    study.leave(person)
  }

  panic("a fourth hold was given")
}

fn says_last_hold(tab: BrowserTab) -> Bool { tab.screen().contains("This hold is your last.") }

fn on_third_hold(study: Study, di: TestClient) -> BrowserTab {
  tab = study.open_survey(di)
  click_each(tab, ["18–34", "North", "Continue"])
  first_hold = study.stage_of(di)
  for _ in 0..4 {
    expect study.screen(di, [to_54, north]) and study.screen(di, [to_34, north])
  }

  expect study.stage_of(di) == first_hold and not says_last_hold(tab)
  wait(10m + 5s)
  tab.click("Get a new place")
  expect tab.is_visible("Finish") and not says_last_hold(tab)
  click_each(tab, ["Leave survey", "Leave", "Start Coffee habits", "18–34", "North", "Continue"])
  expect says_last_hold(tab)
  tab
}

test "someone can change an answer and finish within their last hold" with test_tabs {
  set_time_limit(2m)
  play(() => {
    study = coffee_study()
    tab = on_third_hold(study, joined("di"))
    tab.click("Change")
    expect says_last_hold(tab)
    click_each(tab, ["35–54", "Continue", "One", "Café", "Taste", "Finish"])
    expect tab.is_visible("Thank you!") and study.totals() == [1, 0, 0, 0, 0]
  })
}

test "once a last hold runs out, neither leaving nor a restart gives another" with test_tabs {
  set_time_limit(2m)
  play(() => {
    (study, di) = (coffee_study(), joined("di"))
    tab = on_third_hold(study, di)
    wait(10m + 5s)
    expect tab.is_visible(no_tries) and tab.texts(css("main button")) == ["Leave survey"]
    expect study.retry(di) fails e and e.message == "{no_tries}."
    expect study.totals() == [0, 0, 1, 0, 0]

    click_each(tab, ["Leave survey", "Leave"])
    expect tab.texts(css(".invitation .status")) == ["No tries left"]
    expect tab.is_visible("View Coffee habits") and use_up_holds(study, di) == 0
    kill()
    start([])
    expect use_up_holds(study, di) == 0
    expect study.picks_of(di).is_empty() and study.totals() == [0, 0, 0, 0, 0]
  })
}

test "being turned away uses no hold" {
  play(() => {
    (study, cy) = (coffee_study(), joined("cy"))
    fill_young_southerners(study)
    expect not study.screen(cy, [to_34, south])
    for _ in 0..5 { expect not study.retry(cy) }
    expect study.totals() == [0, 5, 0, 1, 0] and use_up_holds(study, cy) == 3
  })
}

test "a hold that's lost to a full quota counts, and a refused request changes nothing" {
  play(() => {
    (study, ed) = (coffee_study(), joined("ed"))
    fill_young_southerners(study)
    for _ in 0..3 {
      expect study.screen(ed, [to_34, north]) and not study.screen(ed, [to_34, south])
    }

    for age in [to_34, under_18] {
      expect study.screen(ed, [age, north]) fails e and e.message == "{no_tries}."
    }

    expect study.picks_of(ed) == [to_34, south] and study.totals() == [0, 5, 0, 1, 0]
  })
}

test "two tabs that race to start and leave get one last hold between them" {
  play(() => {
    (study, ann) = (coffee_study(), joined("ann"))
    for _ in 0..2 {
      expect study.screen(ann, [to_34, north])
      study.leave(ann)
    }

    // Each tab's second request follows a leave, by when the third hold has begun and ended.
    starting = Server.taking.screen(study.id, [to_34, north])
    replies = simulate(only: [], () => tasks.map_index(2, _ => {
      first = ann.post_call(starting)
      study.leave(ann)
      (first, ann.post_call(starting))
    }))

    expect replies.any(it => it.0.body == "true") and replies.all(it => it.1.contains(no_tries))
  })
}

test "someone who left with holds to spare is shown just what a newcomer is" {
  play(() => {
    (study, ann, bo) = (coffee_study(), joined("ann"), joined("bo"))
    expect study.screen(ann, [to_34, north])
    study.leave(ann)
    study.set_open(each(true, false))
    expect ann.send(Server.taking.invitations()) == bo.send(Server.taking.invitations())
    expect study.sitting_of(ann) == study.sitting_of(bo)
    expect study.retry(ann) fails e and e.message == "Answer the screening questions first."
  })
}
