// Someone who is late for Finish uses "Finish now" on the page.
import test_tabs { BrowserTab, css }
import server/scenarios { TestClient, becomes_true, kill, start, wait }
import ./account { joined }
import ./main { play }
import ./testing/coffee {
  buy, cafe, coffee_draft, coffee_study, cups, fill_young_southerners, from_55, matters, north, one,
  south, taste, to_34, to_54,
}
import ./testing/tabs { click_each, click_while_behind }

with scenarios, test_tabs

const all_answered = "You've answered everything."

fn buttons(tab: BrowserTab) -> List<Text> { tab.texts(css(".outcome button")) }
fn main_buttons(tab: BrowserTab) -> List<Text> { tab.texts(css("main .primary")) }

fn expect_no_offer(tab: BrowserTab) {
  expect tab.is_visible("Your time ran out") and not tab.is_visible(all_answered)
  expect buttons(tab) == ["Leave survey", "Get a new place"]
  expect main_buttons(tab) == ["Get a new place"]
}

test "one press counts someone who answered everything, like anyone else who finished" {
  play(() => {
    study = coffee_study()
    tab = study.open_survey(joined("ann"))
    click_each(tab, ["18–34", "South", "Continue", "One", "Café", "Taste"])
    wait(11m)
    expect tab.is_visible("Your time ran out") and tab.is_visible(all_answered)
    expect buttons(tab) == ["Leave survey", "Get a new place", "Finish now"]
    expect main_buttons(tab) == ["Finish now"]
    expect study.totals() == [0, 0, 1, 0, 0] and study.figures("Young southerners") == (0, 0, 5)

    tab.click("Finish now")
    expect tab.is_visible("Thank you!") and study.totals() == [1, 0, 0, 0, 0]
    expect study.figures("Whole sample") == (1, 0, 39)
    expect study.figures("Younger adults") == (1, 0, 19)
    expect study.figures("Southerners") == (1, 0, 11)
    expect study.figures("Young southerners") == (1, 0, 4)
    expect study.open_panel("results").is_visible("From 1 finished survey.")
    expect study.sheet_rows() == ["18–34,South,One,Café,Taste"]
    tab.click("See other surveys")
    expect tab.texts(css(".invitation .status")) == ["Finished"]
  })
}

test "it takes every answer, and is still there a day later" {
  set_time_limit(2m)
  play(() => {
    (study, bo) = (coffee_study(), joined("bo"))
    study.run_out(bo, [from_55, north, one])
    tab = study.open_survey(bo)
    expect_no_offer(tab)
    expect study.finish_now(bo) fails e and e.message.contains("Where do you buy")
    expect study.totals() == [0, 0, 1, 0, 0]

    click_each(tab, ["Get a new place", "Café", "Taste"])
    wait(10m + 24h)
    tab.click("Finish now")
    expect tab.is_visible("Thank you!") and study.figures("Older adults") == (1, 0, 19)
  })
}

test "it takes an answer to just the questions that are asked" {
  play(() => {
    (draft, cy, di) = (coffee_draft(), joined("cy"), joined("di"))
    draft.reword(buy, it => { it.condition = [one] })
    draft.reword(matters, it => { it.condition = [cafe] })
    study = draft.published()
    study.run_out(cy, [to_34, north, coffee.no_cups])
    tab = study.open_survey(cy)
    study.run_out(di, [to_34, north, one])
    expect_no_offer(study.open_survey(di))

    tab.click("Finish now")
    expect study.sheet_rows() == ["18–34,North,None,,"] and study.totals() == [1, 0, 1, 0, 0]
    results = study.open_panel("results")
    expect results.texts(css(".tally"))
      .any(it => it.starts_with("Where do you buy") and it.contains("Nobody was asked"))
  })
}

test "someone who is asked no main question can use it" {
  play(() => {
    draft = coffee_draft()
    for position in [cups, buy, matters] {
      draft.reword(position, it => { it.condition = [north] })
    }

    (study, ann) = (draft.published(), joined("ann"))
    study.run_out(ann, [to_34, south])
    study.open_survey(ann).click("Finish now")
    expect study.sheet_rows() == ["18–34,South,,,"]
  })
}

test "two tabs that press it at once after a restart count once, and leave others' holds alone" {
  play(() => {
    (study, ed, flo) = (coffee_study(), joined("ed"), joined("flo"))
    study.run_out(ed, [to_54, north, one, cafe, taste])
    expect study.screen(flo, [from_55, south])
    hold = study.stage_of(flo)
    kill()
    start([])

    tabs = [study.open_survey(ed), study.open_survey(ed, browser: "phone")]
    for tab in tabs { tab.set_network(:late_request(1s)) }
    for tab in tabs { tab.click("Finish now") }
    wait(5s)
    expect tabs.all(it => it.is_visible("Thank you!") and not it.screen().contains("already"))
    expect study.totals() == [1, 1, 0, 0, 0] and study.figures("Older adults") == (1, 1, 18)
    expect study.stage_of(flo) == hold
  })
}

test "a closed survey doesn't offer it, or take it, until it's reopened" {
  play(() => {
    (study, gus) = (coffee_study(), joined("gus"))
    study.run_out(gus, [to_34, north, one, cafe, taste])
    tab = study.open_survey(gus)
    click_while_behind(tab, "Finish now", () => { study.set_open(false) })

    expect tab.received_text().contains("This survey has closed.")
    expect tab.is_visible("This survey has closed") and buttons(tab) == ["Leave survey"]
    expect study.totals() == [0, 0, 1, 0, 0]

    study.set_open(true)
    expect becomes_true(5s, () => tab.is_visible("Finish now"))
    tab.click("Finish now")
    expect tab.is_visible("Thank you!") and study.totals() == [1, 0, 0, 0, 0]
  })
}

test "an ordinary Finish from a page that's out of date is refused" {
  play(() => {
    study = coffee_study()
    tab = study.open_survey(joined("ida"))
    click_each(tab, ["18–34", "North", "Continue", "One", "Café", "Taste"])
    click_while_behind(tab, "Finish", () => wait(11m))
    expect tab.received_text().contains("Your time ran out, so your place was released.")
    expect tab.is_visible("Finish now") and study.totals() == [0, 0, 1, 0, 0]
  })
}

test "they can get a new place instead, or leave" {
  play(() => {
    (study, hal, ida) = (coffee_study(), joined("hal"), joined("ida"))
    study.run_out(hal, [to_34, north, one, cafe, taste])
    tab = study.open_survey(hal)
    study.run_out(ida, [to_34, north, one, cafe, taste])
    stale = study.open_survey(ida)
    tab.click("Get a new place")
    expect tab.is_visible("Your place is held for 10:00")
    click_each(tab, ["Price", "Finish"])

    click_while_behind(stale, "Finish now", () => {
      click_each(study.open_survey(ida, browser: "phone"), ["Leave survey", "Leave"])
    })

    expect stale.received_text().contains("Answer the screening questions first.")
    expect stale.is_visible("Continue") and study.totals() == [1, 0, 0, 0, 0]
    results = study.open_panel("results")
    expect results.is_visible("From 1 finished survey.")
    expect results.texts(css(".tally li"))
      .any(it => it.starts_with("Price") and it.contains("100%"))
  })
}

test "someone whose quota has filled is told so, and can finish when a place opens" {
  play(() => {
    (study, ann) = (coffee_study(), joined("ann"))
    study.run_out(ann, [to_34, south, one, cafe, taste])
    tab = study.open_survey(ann)
    fill_young_southerners(study)
    tab.click("Finish now")
    expect tab.is_visible("There's no place for you right now")
    expect main_buttons(tab) == ["Check again"] and study.totals() == [0, 5, 0, 1, 0]
    wait(10m)
    click_each(tab, ["Check again", "Finish"])
    expect study.sheet_rows() == ["18–34,South,One,Café,Taste"]
  })
}

test "it's offered after a second hold, but not after the last" {
  play(() => {
    (study, ann) = (coffee_study(), joined("ann"))
    study.run_out(ann, [to_34, south, one, cafe, taste])
    tab = study.open_survey(ann)
    for _ in 0..2 {
      expect tab.is_visible("Finish now")
      tab.click("Get a new place")
      wait(11m)
    }

    expect tab.is_visible("You have no tries left") and buttons(tab) == ["Leave survey"]
  })
}

test "it counts them once, whatever the network does to the press" {
  play(() => {
    (study, ann) = (coffee_study(), joined("ann"))
    study.run_out(ann, [to_34, south, one, cafe, taste])
    tab = study.open_survey(ann)
    tab.set_network(each(:lost_request(1), :lost_reply(1), :repeat(5s)))
    tab.click("Finish now")
    wait(45s)
    expect tab.is_visible("Thank you!") and study.totals() == [1, 0, 0, 0, 0]
  })
}
