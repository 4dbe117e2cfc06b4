// The page shows each person just the questions that they're asked.
import test_tabs { BrowserTab, css }
import server/scenarios { TestClient, kill, start, wait }
import ./account { joined }
import ./main { play }
import ./testing/coffee {
  buy, cafe, card, cups, from_55, matters, never_buys, no_cups, north, one, online, price,
  routed_draft, taste, to_34, to_54,
}
import ./testing/study { Study }
import ./testing/tabs { click_each, click_while_behind }

with scenarios, test_tabs

const as_young_northerner: [Str] = ["18–34", "North", "Continue"]

// Returns the positions of the main questions on the screen, in the screen's order.
fn shown(study: Study, tab: BrowserTab) -> List<Int> {
  listed = study.design().questions
  tab.texts(css(".question legend")).filter_map(legend => {
    position: Int =
      listed.find_where(it => legend.starts_with(it.prompt)) else panic("it's not in the survey")
    if listed[position].kind is :screening { none } else { some(position) }
  })
}

fn ticked(tab: BrowserTab) -> List<Text> { tab.texts(css(".choice:has(:checked)")) }

test "each answer brings in the questions that hang on it, and Finish takes just those" {
  play(() => {
    study = routed_draft().published()
    ann = study.open_survey(joined("ann"))
    click_each(ann, as_young_northerner)
    expect shown(study, ann) == [cups] and ann.is_visible("0 of 1 answered")
    click_each(ann, ["None", "Finish"])
    expect ann.is_visible("Thank you!")

    bo = study.open_survey(joined("bo"))
    click_each(bo, as_young_northerner)
    click_each(bo, ["One", "Finish"])
    expect shown(study, bo) == [cups, buy] and bo.is_visible("1 of 2 answered")
    expect bo.is_visible("Choose an answer to “Where do you buy your coffee?”")
    bo.click("Café")
    expect shown(study, bo) == [cups, buy, matters, card] and bo.is_visible("2 of 4 answered")
    click_each(bo, ["Taste", "Yes", "Finish"])
    expect bo.is_visible("Thank you!")
  })
}

test "a changed answer erases those down its chain for good, and leaves the hold alone" {
  play(() => {
    (study, cy) = (routed_draft().published(), joined("cy"))
    tab = study.open_survey(cy)
    click_each(tab, as_young_northerner)
    hold = (study.stage_of(cy), study.held())
    click_each(tab, ["One", "Café", "Online", "Price", "No", "Café"])
    expect study.picks_of(cy).sorted() == [to_34, north, one, online, price]
    expect tab.is_visible("3 of 3 answered")

    stale = study.open_survey(cy, browser: "phone")
    click_while_behind(stale, "Taste", () => {
      tab.click("None")
      expect study.picks_of(cy) == [to_34, north, no_cups]
    })

    expect stale.received_text().contains("doesn't apply to you") and shown(study, stale) == [cups]
    expect study.picks_of(cy) == [to_34, north, no_cups]

    kill()
    start([])
    tab.reload()
    tab.click("One")
    expect ticked(tab) == ["One"] and tab.is_visible("1 of 2 answered")
    expect (study.stage_of(cy), study.held()) == hold
  })
}

test "a changed screening answer erases what it skips, even if it costs the places" {
  play(() => {
    study = routed_draft().published()
    study.set_cap("Older adults", 1)
    (di, ed) = (joined("di"), joined("ed"))
    (di_tab, ed_tab) = (study.open_survey(di), study.open_survey(ed))
    for tab in [di_tab, ed_tab] {
      click_each(tab, as_young_northerner)
      click_each(tab, ["One", "Café", "Taste", "Yes"])
    }

    hold = study.stage_of(di)
    click_each(di_tab, ["Change", "55+", "Continue"])
    expect study.stage_of(di) == hold and study.picks_of(di) == [from_55, north, one, cafe, taste]
    expect di_tab.is_visible("3 of 3 answered")
    di_tab.click("Finish")
    expect di_tab.is_visible("Thank you!")

    click_each(ed_tab, ["Change", "35–54", "Continue"])
    expect study.stage_of(ed) is some(:turned_away)
    expect study.picks_of(ed) == [to_54, north, one, cafe, taste]
    click_each(ed_tab, ["Change", "18–34", "Continue", "Finish"])
    expect ticked(ed_tab) == ["One", "Café", "Taste"] and ed_tab.is_visible("3 of 4 answered")
    expect ed_tab.is_visible("Choose an answer to “Do you have a café loyalty card?”")

    // That was his second hold, so the next is his last.
    expect not study.sitting_of(ed).is_last_hold
    wait(10m + 5s)
    ed_tab.click("Get a new place")
    expect study.sitting_of(ed).is_last_hold
    click_each(ed_tab, ["No", "Finish"])
    expect ed_tab.is_visible("Thank you!")
  })
}

test "an exclusive choice takes away the questions that hung on the other ticks" {
  play(() => {
    (study, flo) = (routed_draft().published(), joined("flo"))
    tab = study.open_survey(flo)
    click_each(tab, as_young_northerner)
    click_each(tab, ["One", "Supermarket", "Café", "Taste", "Yes", "I never buy it"])
    expect ticked(tab) == ["One", "I never buy it"]
    expect shown(study, tab) == [cups, buy] and tab.is_visible("2 of 2 answered")
    tab.click("Online")
    expect ticked(tab) == ["One", "Online"]
    expect shown(study, tab) == [cups, buy, matters] and tab.is_visible("2 of 3 answered")

    expect study.answer_one_question(flo, buy, [online, never_buys]) fails e and e.kind is :invalid
    expect study.picks_of(flo) == [to_34, north, one, online]
  })
}

test "the page follows each answer at once on a slow connection, and agrees with what's saved" {
  play(() => {
    (study, ann) = (routed_draft().published(), joined("ann"))
    tab = study.open_survey(ann)
    click_each(tab, as_young_northerner)
    click_each(tab, ["One", "Café", "Taste", "Yes"])
    tab.set_network(each(:late_request(1s), :late_reply(1s), :lost_reply(1)))
    tab.click("None")
    expect shown(study, tab) == [cups] and tab.is_visible("1 of 1 answered")
    tab.click("One")
    expect ticked(tab) == ["One"] and tab.is_visible("1 of 2 answered")
    click_each(tab, ["Online", "Price", "Finish"])
    wait(20s)
    expect tab.is_visible("Thank you!")
      and study.picks_of(ann) == [to_34, north, one, online, price]
  })
}

test "someone who is asked no main question still has to press Finish" {
  play(() => {
    study = routed_draft()
    study.reword(cups, it => { it.condition = [north] })
    tab = study.published().open_survey(joined("gus"))
    click_each(tab, ["55+", "South", "Continue"])
    expect tab.is_visible("There's nothing more to answer. Press Finish to be counted.")
    expect shown(study, tab).is_empty() and study.totals() == [0, 1, 0, 0, 0]
    tab.click("Finish")
    expect study.progress().fills
        .filter(it => it.completed > 0)
        .map(it => "{it.quota.name}: {it.completed}")
      == ["Whole sample: 1", "Older adults: 1", "Southerners: 1"]
  })
}

test "the preview skips and erases as a respondent's page does" {
  play(() => {
    study = routed_draft()
    study.move(card, matters)
    study.reword(cups, it => { it.kind = :screening })
    tab = study.open_panel("preview")
    expect shown(study, tab).is_empty() and not tab.is_visible("There's nothing more to answer.")
    click_each(tab, ["18–34", "North", "One", "Café", "Yes"])
    expect shown(study, tab) == [3, 4, 5] and tab.is_visible("2 of 3 answered")
    tab.click("None")
    expect shown(study, tab).is_empty() and tab.is_visible("There's nothing more to answer.")
    tab.click("One")
    expect ticked(tab) == ["18–34", "North", "One"] and tab.is_visible("0 of 1 answered")
  })
}
