// Someone whose last change came too late is told so, before they can press "Finish now".
import test_server { every_time }
import test_tabs { BrowserTab, css }
import server/scenarios { TestClient, wait }
import ./account { joined }
import ./main { play }
import ./testing/coffee {
  cafe, coffee_study, four_or_more, north, one, online, price, taste, to_34,
}
import ./testing/study { Study }
import ./testing/tabs { click_each }

with scenarios, test_tabs

const lost_matters = "Your last change to “What matters most when you choose?” wasn't saved."

const everything: List<Int> = [to_34, north, one, cafe, taste]

fn wait_until_left(study: Study, person: TestClient, left: Duration) {
  some(:holding(until)) = study.stage_of(person) else panic("they have no hold")
  wait(until - Clock.now() - left)
}

fn click_offline(tab: BrowserTab, labels: [Str], outage: Duration) {
  tab.set_network(:offline)
  click_each(tab, labels)
  wait(outage)
  tab.set_network(:ok)
  wait(10s)
}

fn notices(tab: BrowserTab) -> List<Text> { tab.texts(css(".outcome .alert")) }

test "a change that came too late is named above the buttons, and the earlier answer stands" {
  set_time_limit(2m)
  play(() => {
    study = coffee_study().with_time_limit(1)
    [bo, cy] = ["bo", "cy"].map(name => {
      person = joined(name)
      study.fill_in(person, everything)
      tab = study.open_survey(person)
      wait_until_left(study, person, 2s)
      click_offline(tab, ["Price"], 3s)
      expect tab.is_visible(lost_matters)
      wait(1m)
      expect notices(tab) == [lost_matters] and tab.count(css(".outcome .alert ~ .row")) == 1
      expect tab.texts(css(".outcome button")) == ["Leave survey", "Get a new place", "Finish now"]
      tab
    }) else panic("there are two")

    bo.click("Get a new place")
    expect not bo.is_visible(lost_matters) and bo.is_checked("Taste")
    click_each(bo, ["Price", "Finish"])
    cy.click("Finish now")
    expect cy.is_visible("Thank you!") and not cy.is_visible(lost_matters)
    tallies = study.open_panel("results").texts(css(".tally li"))
    expect tallies.has("Taste 1 50%") and tallies.has("Price 1 50%")
  })
}

test "a change that was saved isn't called lost, though its reply was" {
  set_time_limit(2m)
  play(() => {
    (study, di) = (coffee_study().with_time_limit(1), joined("di"))
    study.fill_in(di, everything)
    tab = study.open_survey(di)
    wait_until_left(study, di, 2s)
    tab.set_network(:lost_reply(1))
    tab.click("Price")
    click_offline(tab, [], each(3s, 45s))
    expect tab.is_visible("Your time ran out") and not tab.has_text(css("body"), "wasn't saved")
    tab.click("Finish now")
    expect tab.is_visible("Thank you!") and study.picks_of(di) == [to_34, north, one, cafe, price]
  })
}

type Afterward =
  | reloads
  | leaves_the_page
  | runs_out_again
  | starts_over
  | thinks_again
  | is_shut_out

test "the notice stays until they leave the page or take their next step" {
  set_time_limit(5m)
  play(() => {
    (study, bo) = (coffee_study().with_time_limit(1), joined("bo"))
    study.fill_in(bo, everything)
    tab = study.open_survey(bo)
    wait_until_left(study, bo, 2s)
    click_offline(tab, ["Price"], 3s)
    afterward = each(Afterward.all)
    match afterward {
      :reloads => tab.reload()
      :leaves_the_page => click_each(tab, ["Quorum", "Continue Coffee habits"])
      :runs_out_again => {
        tab.click("Get a new place")
        wait(65s)
      }
      :starts_over => {
        click_each(tab, ["Change", "South", "Continue"])
        wait(65s)
      }
      :thinks_again => click_each(tab, ["Change", "Cancel"])
      :is_shut_out => for is_open in [false, true] {
        study.set_open(is_open)
        wait(5s)
      }
    }

    expect tab.is_visible("Finish now")
    expect tab.is_visible(lost_matters) == (afterward is :thinks_again | :is_shut_out)
  })
}

test "the notice is there though they went back and forth while the change was on its way" {
  set_time_limit(2m)
  play(() => {
    (study, bo) = (coffee_study().with_time_limit(1), joined("bo"))
    study.fill_in(bo, everything)
    tab = study.open_survey(bo)
    wait_until_left(study, bo, 2s)
    click_each(tab, ["Quorum", "Continue Coffee habits"])
    tab.set_network(:offline)
    tab.click("Price")
    tab.back()
    click_offline(tab, [], 3s)
    tab.forward()
    wait(5s)
    expect notices(tab) == [lost_matters]
  })
}

test "only the last change to a question counts" {
  set_time_limit(2m)
  play(() => {
    (study, bo) = (coffee_study().with_time_limit(1), joined("bo"))
    study.fill_in(bo, everything)
    tab = study.open_survey(bo)
    wait_until_left(study, bo, 55s)
    click_offline(tab, ["Price"], 35s)
    tab.click("Origin")
    wait(9s)
    click_offline(tab, ["None", "Four or more"], 3s)
    expect notices(tab)
      == ["Your last change to “How many cups do you drink on a typical day?” wasn't saved."]
  })
}

test "quick clicks on one box all count" {
  play(() => {
    (study, bo) = (coffee_study().with_time_limit(1), joined("bo"))
    study.fill_in(bo, everything)
    tab = study.open_survey(bo)
    wait_until_left(study, bo, 50s)
    tab.double_click("Online")
    click_each(tab, ["From a roaster", "From a roaster"])
    expect study.picks_of(bo).sorted() == [to_34, north, one, cafe, taste]
  })
}

type Trouble =
  | none_at_all
  | brief_outage
  | long_outage
  | slow_request
  | slow_reply
  | lost_writes
  | lost_replies

// Each gives the question, a choice to click, and that choice's id.
const clicks: List<(Text, Text, Int)> = [
  ("How many cups do you drink on a typical day?", "Four or more", four_or_more),
  ("Where do you buy your coffee?", "Online", online),
  ("What matters most when you choose?", "Price", price),
]

test "whatever the network does, “Finish now” comes with a notice of just the changes that were lost" {
  set_time_limit(5m)
  play(() => {
    (study, ann, trouble) = (coffee_study().with_time_limit(1), joined("ann"), each(Trouble.all))
    study.fill_in(ann, everything)
    tab = study.open_survey(ann)
    wait_until_left(study, ann, each(1500ms, 10s))
    for i, click in clicks {
      if i == 1 { begin(tab, trouble) }
      tab.click(click.1)
    }

    for second in 0..50 {
      if second == (if trouble is :brief_outage { 3 } else { 40 }) { tab.set_network(:ok) }
      wait(1s)
      if tab.count(css(".outcome")) == 0 { continue }
      saved = study.picks_of(ann)
      lost = clicks.filter(click => not saved.has(click.2))
      expect notices(tab) == lost.map(click => "Your last change to “{click.0}” wasn't saved.")
    }

    expect tab.is_visible("Finish now")
  })
}

fn begin(tab: BrowserTab, trouble: Trouble) {
  tab.set_network(match trouble {
    :none_at_all => :ok
    :brief_outage | :long_outage => :offline
    :slow_request => :late_request(5s)
    :slow_reply => :late_reply(5s)
    :lost_writes => :lost_request(every_time)
    :lost_replies => :lost_reply(every_time)
  })
}
