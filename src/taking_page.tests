// Respondents take a survey through the page.
import test_tabs { BrowserTab, css, open_tab, role }
import server/scenarios { becomes_true, wait }
import ./account { join_by_form, joined }
import ./main { play }
import ./testing/coffee { coffee_study, to_34 }
import ./testing/study { Study, empty_draft }
import ./testing/tabs { click_each, click_while_behind }
import ./testing/tea { black, elderly, green, lemon, milk, north, south, tea_study, young }
import ./testing/wordings { capped }

with scenarios, test_tabs

fn full_up_north() -> Study {
  study = tea_study([capped("Up north", 1, [north])])
  study.complete(joined("nora"), [young, north, green, milk])
  study
}

test "a newcomer follows a survey's link, joins, and finishes it" {
  play(() => {
    tab = open_tab("/take/{tea_study([]).id}")
    join_by_form(tab, "ann")
    click_each(tab, ["Young", "Continue"])
    expect tab.is_visible("Choose an answer to “Region?”") and not tab.is_visible("Green")
    click_each(tab, ["South", "Continue"])
    expect tab.texts(css(".about-you .badge")) == ["Young", "South"]
    expect tab.is_visible("Your place is held for 10:00") and tab.is_visible("0 of 2 answered")

    click_each(tab, ["Milk", "Lemon", "Finish"])
    expect tab.is_visible("Choose an answer to “Which tea?”") and tab.is_visible("1 of 2 answered")
    wait(90s)
    expect tab.is_visible("Your place is held for 8:30")
    click_each(tab, ["Green", "Finish", "See other surveys"])
    expect tab.is_visible("Finished")
  })
}

// A tab here shares the server's clock, so test/countdown.py tries those that are wrong.
test "the countdown has no figure until it has learned the time, and then outlasts an outage" {
  play(() => {
    tab = tea_study([]).open_survey(joined("ann"))
    click_each(tab, ["Young", "South", "Continue", "Quorum"])
    tab.set_network(:offline)
    tab.back()
    wait(15s)
    expect tab.texts(role(:timer)) == ["Your place is held"]
    tab.set_network(:ok)
    wait(15s)
    expect tab.texts(role(:timer)) == ["Your place is held for 9:30"]
    tab.set_network(:offline)
    wait(1m)
    expect tab.texts(role(:timer)) == ["Your place is held for 8:30"]
  })
}

test "answers outlast a reload and an expired hold" {
  play(() => {
    (study, ann) = (tea_study([capped("Total", 1, [])]), joined("ann"))
    tab = ann.open_tab("/")
    click_each(tab, ["Start Tea", "Young", "North", "Continue"])
    click_each(tab, ["Green", "Black", "Milk", "Lemon", "Milk"])
    tab.reload()
    wait(10m)
    expect becomes_true(5s, () => tab.is_visible("Your time ran out"))
    wait(1s)
    tab.click("Get a new place")
    expect tab.is_checked("Black") and tab.is_checked("Lemon") and not tab.is_checked("Milk")
    tab.click("Finish")
    expect tab.is_visible("Thank you!")
    expect study.picks_of(ann) == [young, north, black, lemon]
  })
}

test "the slower of two people loses the last place, and gets it when the other leaves" {
  play(() => {
    study = tea_study([capped("Youth", 1, [young])])
    (ann, bo) = (study.open_survey(joined("ann")), study.open_survey(joined("bo")))
    bo.set_network(:late_request(1s))
    click_each(bo, ["Young", "South", "Continue"])
    click_each(ann, ["Young", "North", "Continue"])
    wait(3s)
    expect ann.is_visible("Finish") and bo.is_visible("There's no place for you right now")
    bo.click("Check again")
    expect bo.is_visible("No place has opened up yet.")

    click_each(ann, ["Leave survey", "Leave"])
    expect ann.is_visible("Start Tea")
    wait(1s)
    bo.click("Check again")
    expect bo.is_visible("Finish")
  })
}

test "a respondent is warned before changing a screening answer" {
  play(() => {
    tab = full_up_north().open_survey(joined("ann"))
    click_each(tab, ["Young", "South", "Continue", "Change"])
    expect tab.is_checked("South") and tab.has_text(css(".alert"), "you'll lose your place")
    click_each(tab, ["North", "Cancel", "Change", "Elderly", "Continue"])
    expect tab.texts(css(".about-you .badge")) == ["Elderly", "South"] and tab.is_visible("Finish")
    click_each(tab, ["Change", "North", "Continue"])
    expect tab.is_visible("There's no place for you right now")
  })
}

test "a holder who meets a full quota in a closed survey can go back once it's reopened" {
  play(() => {
    study = coffee_study()
    study.set_cap("Young southerners", 1)
    expect study.screen(joined("ed"), [to_34, coffee.south])
    flo = study.open_survey(joined("flo"))
    click_each(flo, ["18–34", "North", "Continue", "One", "Café", "Taste"])
    study.set_open(false)
    click_each(flo, ["Change", "South", "Continue"])
    expect flo.is_visible("This survey has closed")
    expect study.totals() == [0, 1, 0, 1, 0] and study.figures("Whole sample") == (0, 1, 39)

    study.set_open(true)
    expect becomes_true(5s, () => flo.is_visible("There's no place for you right now"))
    click_each(flo, ["Change", "North", "Continue"])
    expect flo.texts(css(".choice:has(:checked)")) == ["One", "Café", "Taste"]
    expect study.totals() == [0, 2, 0, 0, 0]
  })
}

test "a reload before Continue clears the screening answers, and saves nothing" {
  play(() => {
    study = coffee_study()
    gus = study.open_survey(joined("gus"))
    click_each(gus, ["Under 18", "North"])
    gus.reload()
    expect gus.is_visible("Continue") and gus.count(css(".choice:has(:checked)")) == 0
    expect study.totals() == [0, 0, 0, 0, 0]
  })
}

test "a respondent finishes, whatever the network does to their last press" {
  play(() => {
    tab = tea_study([capped("Total", 1, [])]).open_survey(joined("ann"))
    click_each(tab, ["Young", "South", "Continue", "Green", "Milk"])
    tab.set_network(each(:lost_request(1), :lost_reply(1), :repeat(5s)))
    tab.click("Finish")
    wait(45s)
    expect tab.is_visible("Thank you!") and not tab.has_text(css("body"), "already finished")
  })
}

test "the first screen lists open surveys, and closed ones only for those who began them" {
  play(() => {
    (study, ann) = (tea_study([]), joined("ann"))
    _ = empty_draft(study.rae)
    bo = joined("bo").open_tab("/")
    expect bo.texts(css(".invitation small")) == ["4 questions, from rae"]
    expect study.rae.open_tab("/").count(css(".invitation")) == 0

    expect study.screen(ann, [young, north])
    study.set_open(false)
    expect becomes_true(5s, () => bo.is_visible("There are no surveys for you to take right now."))
    expect ann.open_tab("/").is_visible("Place held")
  })
}

test "ticks show at once on a slow connection, and none is lost" {
  play(() => {
    tab = tea_study([]).open_survey(joined("ann"))
    click_each(tab, ["Young", "South", "Continue"])
    tab.set_network(:late_request(1s))
    click_each(tab, ["Milk", "Lemon"])
    expect tab.is_visible("1 of 2 answered")
    wait(5s)
    tab.reload()
    expect tab.is_checked("Milk") and tab.is_checked("Lemon")
  })
}

test "Finish counts an answer that was still being saved when it was pressed" {
  play(() => {
    (study, ann) = (tea_study([]), joined("ann"))
    tab = study.open_survey(ann)
    click_each(tab, ["Young", "South", "Continue", "Green"])
    tab.set_network(each(:late_request(1s), :late_reply(1s), :lost_reply(1)))
    click_each(tab, ["Lemon", "Black", "Finish"])
    wait(10s)
    expect tab.is_visible("Thank you!")
    expect study.picks_of(ann) == [young, south, lemon, black]
  })
}

test "a press of Finish that arrives after the deadline isn't counted" {
  play(() => {
    tab = tea_study([]).open_survey(joined("ann"))
    click_each(tab, ["Young", "South", "Continue", "Green", "Milk"])
    wait(10m - 1s)
    tab.set_network(:late_request(1500ms))
    tab.click("Finish")
    wait(5s)
    expect tab.is_visible("Your time ran out") and not tab.is_visible("Thank you!")
  })
}

test "checking again on a screen that's out of date doesn't undo a corrected answer" {
  play(() => {
    (study, ann) = (full_up_north(), joined("ann"))
    tab = study.open_survey(ann)
    click_each(tab, ["Young", "North", "Continue"])
    click_while_behind(tab, "Check again", () => { expect study.screen(ann, [young, south]) })
    expect tab.texts(css(".about-you .badge")) == ["Young", "South"] and tab.is_visible("Finish")
  })
}

test "Finish doesn't count an answer that the screen didn't show" {
  play(() => {
    (study, ann) = (tea_study([]), joined("ann"))
    tab = study.open_survey(ann)
    click_each(tab, ["Young", "South", "Continue", "Green", "Milk"])
    click_while_behind(tab, "Finish", () => study.answer_all_questions(ann, [black, lemon]))
    expect study.stage_of(ann) is some(:holding(_)) and tab.is_checked("Black")
    tab.click("Finish")
    expect tab.is_visible("Thank you!")
  })
}

type Elsewhere = nothing | changes_screening | changes_answers | leaves

test "whatever a screen has missed, its button changes no answer, and counts only what it showed" {
  set_time_limit(5m)
  play(() => {
    (study, ann) = (full_up_north(), joined("ann"))
    (tab, button) = (study.open_survey(ann), each("Finish", "Get a new place", "Check again"))
    click_each(tab, ["Young", "South", "Continue", "Green", "Milk"])
    if button == "Get a new place" { wait(10m) }
    if button == "Check again" { click_each(tab, ["Change", "North", "Continue"]) }
    wait(5s)

    shown = copy study.picks_of(ann)
    var latest = copy shown
    click_while_behind(tab, button, () => {
      match each(Elsewhere.nothing, :changes_screening, :changes_answers, :leaves) {
        :nothing => {}
        :changes_screening => { expect study.screen(ann, [elderly, south]) }
        :changes_answers => {
          expect study.screen(ann, [young, south])
          study.answer_all_questions(ann, [black, lemon])
        }
        :leaves => study.leave(ann)
      }

      latest = study.picks_of(ann)
    })

    after = study.sitting_of(ann)
    expect after.picks == latest
    expect (after.stage is some(:finished(_))) == (button == "Finish" and latest == shown)
  })
}
