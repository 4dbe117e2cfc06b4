import test_tabs { css }
import server/scenarios { anonymous, consistently, wait }
import ./account { joined, signed_in }
import ./main { play }
import ./testing/coffee {
  buy, cafe, coffee_draft, coffee_study, cups, matters, one, online, price, taste, to_34,
}
import ./testing/study { Study, researcher }
import ./testing/tabs { click_each }
import ./testing/tea { black, elderly, green, lemon, milk, north, south, sugar, tea_study, young }
import ./testing/wordings { capped }

with scenarios

// Three people finish, and their answers sort in neither the order of joining nor that of
// finishing. Di answers everything but doesn't finish.
fn answered_study() -> Study {
  study = tea_study([capped("Youth", 9, [young])])
  (ann, bo, cy, di) = (joined("ann"), joined("bo"), joined("cy"), joined("di"))
  study.complete(bo, [elderly, south, black, milk])
  wait(1s)
  study.complete(cy, [young, north, green, milk, sugar])
  wait(1s)
  study.complete(ann, [young, south, black, milk])
  expect study.screen(di, [young, north])
  study.answer_all_questions(di, [green, lemon])
  study
}

test "the tallies count only finished surveys, from everyone or from one quota" with test_tabs {
  play(() => {
    tab = answered_study().open_panel("results")
    expect tab.is_visible("From 3 finished surveys.")
    expect tab.texts(css(".tally li")) == [
      "Green 1 33%", "Black 2 67%", "Milk 3 100%", "Sugar 1 33%", "Lemon 0 0%",
      "Young 2 67%", "Elderly 1 33%", "North 1 33%", "South 2 67%",
    ]
    expect tab.attribute(css(".tally:first-child li:last-child .bar"), "style") == "width: 67%;"

    tab.type("Whose answers", "Youth")
    expect tab.is_visible("From 2 finished surveys.")
    expect tab.texts(css(".tally li"))[..5]
      == ["Green 1 50%", "Black 1 50%", "Milk 2 100%", "Sugar 1 50%", "Lemon 0 0%"]
  })
}

test "an admin who takes a survey is counted, and halves round up" with test_tabs {
  play(() => {
    study = coffee_study()
    study.complete(signed_in("admin"), [to_34, coffee.north, one, cafe, price])
    for i in 0..7 {
      study.complete(joined("person{i}"), [to_34, coffee.north, one, cafe, taste])
    }

    tab = study.open_panel("results")
    expect tab.is_visible("From 8 finished surveys.")
    expect tab.texts(css(".tally:nth-child(3) li"))[..2] == ["Taste 7 88%", "Price 1 13%"]
  })
}

test "a caller can't be tallied twice, or under a screening answer that they slip in later" {
  play(() => {
    (study, mal) = (tea_study([capped("Youth", 0, [young])]), joined("mal"))
    expect study.screen(mal, [elderly, elderly, north, lemon])
    study.answer_all_questions(mal, [black, milk])
    study.answer_all_questions(mal, [young, green, green, milk, milk, 99])
    study.finish(mal)

    expect study.rae.send(Server.results.tally(study.id, none)).counts
        .map((id, count) => (id, count))
      == [(elderly, 1), (north, 1), (green, 1), (milk, 1)]
    expect study.rae.send(Server.results.tally(study.id, study.design().quotas[0].id)).base == 0
  })
}

test "there are no tallies until someone finishes" with test_tabs {
  play(() => {
    expect tea_study([])
      .open_panel("results")
      .is_visible("Tallies will appear here as people finish.")
  })
}

test "the results go back to everyone when their quota is deleted in another tab" with test_tabs {
  play(() => {
    study = coffee_draft()
    (tab, other) = (study.open_panel("results"), study.open_panel("quotas"))
    tab.type("Whose answers", "Southerners")
    click_each(other, ["Delete Southerners", "Delete"])
    expect consistently(10s, () => not tab.has_text(css("body"), "no such quota"))
    expect tab.is_visible("From 0 finished surveys.")
    expect tab.texts(css("option:checked")) == ["Everyone who finished"]
  })
}

test "only its researcher downloads the spreadsheet, whose rows are in the order of their answers" {
  play(() => {
    study = answered_study()
    path = "/surveys/{study.id}/results.csv"
    expect study.rae.get(path).body.lines() == [
      "Age?,Region?,Which tea?,With what?",
      `"Young","North","Green","Milk; Sugar"`,
      "Young,South,Black,Milk",
      "Elderly,South,Black,Milk",
    ]
    expect study.rae.get(path).header("content-type") == "text/csv; charset=utf-8"
    expect researcher("sam").get(path).status() == 404
    expect joined("ed").get(path).status() == 404
    expect anonymous().get(path).status() == 401
  })
}

test "the spreadsheet keeps repeated headings and semicolons, and marks what Excel would convert" {
  play(() => {
    study = coffee_draft()
    for position in [cups, matters] {
      study.reword(position, it => { it.prompt = "Why?" })
    }

    study.reword(0, it => { it.choices[1].label = "18-34" })
    study.reword(buy, it => { it.choices[1].label = "Café; bar" })
    study.reword(matters, it => { it.choices[0].label = "$10" })
    study.published().complete(joined("di"), [to_34, coffee.north, one, cafe, online, taste])
    expect study.rae.get("/surveys/{study.id}/results.csv").body.lines() == [
      "How old are you?,Where do you live?,Why?,Where do you buy your coffee?,Why?",
      `"'18-34","North","One","Café; bar; Online","'$10"`,
    ]
  })
}
