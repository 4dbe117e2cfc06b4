// Finishing and being screened out are for good, so only their buttons may do either.
import test_tabs { css }
import server/scenarios
import ./account { joined }
import ./main { play }
import ./testing/coffee { coffee_study }
import ./testing/tabs { click_each }

with scenarios, test_tabs

test "Enter on a choice does nothing, while Space ticks it and Enter presses a button" {
  play(() => {
    (study, eve) = (coffee_study(), joined("eve"))
    tab = study.open_survey(eve)
    click_each(tab, ["Under 18", "North"])
    tab.press_in("North", "enter")
    expect tab.is_visible("Continue") and study.totals() == [0, 0, 0, 0, 0]

    tab.click("18–34")
    tab.press_in("Continue", "enter")
    click_each(tab, ["One", "Café", "Taste"])
    for label in ["From a roaster", "Taste"] { tab.press_in(label, "enter") }
    expect not tab.is_checked("From a roaster") and study.totals() == [0, 1, 0, 0, 0]

    tab.press_in("From a roaster", "space")
    tab.press_in("Finish", "enter")
    expect tab.is_visible("Thank you!")
    expect study.rae.get("/surveys/{study.id}/results.csv").body.contains("Café; From a roaster")
  })
}

test "no way of pressing Enter on any choice changes anything, even with every question answered" {
  set_time_limit(2m)
  play(() => {
    (study, eve) = (coffee_study(), joined("eve"))
    tab = study.open_survey(eve)
    click_each(tab, ["18–34", "North"])
    form = each("screening", "main", "change")
    if form != "screening" { click_each(tab, ["Continue", "One", "Café", "Taste"]) }
    if form == "change" { click_each(tab, ["Change", "Under 18"]) }

    (labels, ticked) = (tab.texts(css(".choice")), tab.texts(css(".choice:has(:checked)")))
    saved = (study.stage_of(eve), study.picks_of(eve))
    expect labels.size == if form == "main" { 12 } else { 7 }
    for label in labels {
      for key in ["enter", "shift+enter", "ctrl+enter", "alt+enter"] {
        tab.press_in(label, key)
        expect (study.stage_of(eve), study.picks_of(eve)) == saved
        expect tab.texts(css(".choice:has(:checked)")) == ticked
      }
    }
  })
}
