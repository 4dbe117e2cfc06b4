// A cap of 0 keeps people out for good.
import tasks
import test_tabs { css }
import server/scenarios { kill, start, wait }
import ./account { joined }
import ./main { play }
import ./taking
import ./testing/coffee {
  coffee_draft, coffee_study, fill_young_southerners, north, south, to_34, under_18,
}
import ./testing/tabs { click_each, click_while_behind }

with scenarios

const not_qualified = "You don't qualify for this survey"

test "the screening form warns that a screen-out is final, at first and at a change"
    with test_tabs {
  play(() => {
    tab = coffee_study().open_survey(joined("ann"))
    if each(false, true) { click_each(tab, ["18–34", "North", "Continue", "Change"]) }
    expect tab.has_text(
      css(".alert"),
      "If your answers mean that you don't qualify, you can't try again.",
    )
  })
}

test "each form that sets a cap says that 0 is final" with test_tabs {
  play(() => {
    tab = coffee_draft().open_panel("quotas")
    tab.click(each("Add a quota", "Edit Minors", "Split by a question"))
    expect tab.is_visible("A cap of 0 keeps people out for good, even if you raise it later.")
  })
}

test "someone who is screened out isn't told why, and can only leave" with test_tabs {
  play(() => {
    (study, ann) = (coffee_study(), joined("ann"))
    (tab, phone) = (study.open_survey(ann), study.open_survey(ann, browser: "phone"))
    click_each(phone, ["18–34", "North"])
    click_while_behind(phone, "Continue", () => click_each(tab, ["Under 18", "North", "Continue"]))
    expect tab.is_visible(not_qualified) and phone.is_visible(not_qualified)
    expect not tab.screen().contains("Under 18") and not tab.received_text().contains("Minors")
    expect tab.texts(css("main button")) == ["Leave survey"]
    expect study.picks_of(ann) == [under_18, north] and study.totals() == [0, 0, 0, 0, 1]

    click_each(tab, ["Leave survey", "Leave"])
    expect tab.texts(css(".invitation .status")) == ["You don't qualify"]
    tab.click("View Coffee habits")
    expect tab.is_visible(not_qualified) and tab.count(css("main button")) == 0
  })
}

test "a screen-out outlasts leaving, a restart and a higher cap, but only in its own survey" {
  play(() => {
    (study, ann) = (coffee_study(), joined("ann"))
    expect not study.screen(ann, [under_18, north])
    study.leave(ann)
    kill()
    start([])
    study.set_cap("Minors", 5)
    for age in [under_18, to_34] {
      expect study.screen(ann, [age, north]) fails e and e.message == "{not_qualified}."
    }

    expect study.retry(ann) fails e and e.message == "{not_qualified}."
    expect study.picks_of(ann).is_empty() and study.totals() == [0, 0, 0, 0, 1]
    expect study.screen(joined("bo"), [under_18, north])

    second = study.copied()
    expect second.published().screen(ann, [to_34, north])
  })
}

test "a holder who changes to an answer with a cap of 0 loses every place, for good" {
  play(() => {
    (study, bo) = (coffee_study(), joined("bo"))
    expect study.screen(bo, [to_34, south]) and study.held() == [1, 0, 1, 0, 1, 1]
    expect not study.screen(bo, [under_18, south])
    expect study.screen(bo, [to_34, south]) fails e and e.message == "{not_qualified}."
    expect study.held() == [0, 0, 0, 0, 0, 0] and study.totals() == [0, 0, 0, 0, 1]
  })
}

test "a cap of 0 screens someone out even if another of their quotas is full" {
  play(() => {
    study = coffee_study()
    fill_young_southerners(study)
    study.set_cap("Southerners", 5)
    expect not study.screen(joined("flo"), [under_18, south])
    expect study.totals() == [0, 5, 0, 0, 1]
  })
}

test "checking again after a cap has fallen to 0 screens someone out" with test_tabs {
  play(() => {
    study = coffee_study()
    study.set_cap("Whole sample", 1)
    expect study.screen(joined("bo"), [to_34, north])
    tab = study.open_survey(joined("ann"))
    click_each(tab, ["55+", "North", "Continue"])
    study.set_cap("Older adults", 0)
    expect study.totals() == [0, 1, 0, 1, 0]

    tab.click("Check again")
    expect tab.is_visible(not_qualified) and not tab.is_visible("No place has opened up yet.")
    expect study.totals() == [0, 1, 0, 0, 1]
  })
}

test "two tabs race with different ages, and whichever is first, their person is screened out" {
  play(() => {
    (study, ann, ages) = (coffee_study(), joined("ann"), [under_18, to_34])
    replies = simulate(
      only: [],
      () => tasks.map_index(2, i => ann.post_call(Server.taking.screen(study.id, [
        ages[i],
        north,
      ]))),
    )
    expect replies[0].body == "false"
      and (replies[1].body == "true" or replies[1].contains(not_qualified))
    expect study.held() == [0, 0, 0, 0, 0, 0] and study.totals() == [0, 0, 0, 0, 1]
  })
}
