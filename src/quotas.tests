import test_tabs { css }
import server/scenarios { wait }
import ./account { joined }
import ./main { play }
import ./questions
import ./testing/coffee { cafe, coffee_draft, one, taste, to_34 }
import ./testing/study { Study }
import ./testing/tabs { click_each, table_rows }
import ./testing/tea { elderly, green, north, tea_draft, young }
import ./testing/wordings { capped, worded, yes_or_no }

with scenarios

test "a researcher sets, changes and deletes quotas" with test_tabs {
  play(() => {
    tab = tea_draft([capped("Total", 50, [])]).open_panel("quotas")
    tab.click("Add a quota")
    tab.type("Name", "Students")
    tab.type("Cap", "-1")
    click_each(tab, ["Young", "North", "South"])
    expect tab.is_visible("Who counts: Young and (North or South)")
    tab.click("Add quota")
    expect tab.is_visible("Choose a cap from 0 to 100,000.")
    tab.type("Cap", "20")
    tab.click("Add quota")
    expect table_rows(tab)
      == ["Total | Everyone | 50", "Students | Young and (North or South) | 20"]

    tab.click("Edit Students")
    tab.click("North")
    tab.click("Save")
    tab.click("Delete Total")
    tab.click("Delete")
    expect table_rows(tab) == ["Students | Young and South | 20"]
  })
}

test "a new quota is saved without its tick in a question that has been deleted" with test_tabs {
  play(() => {
    study = coffee_draft()
    (tab, other) = (study.open_panel("quotas"), study.open_panel("quotas"))
    click_each(other, ["Delete Southerners", "Delete"])
    tab.click("Add a quota")
    tab.type("Name", "Mine")
    tab.type("Cap", "10")
    click_each(tab, ["North", "18–34"])
    click_each(other, ["Delete Young southerners", "Delete"])
    click_each(other, ["Questions", "Delete Where do you live?", "Delete"])
    wait(5s)
    expect tab.is_visible("Who counts: 18–34")
    tab.click("Add quota")
    expect study.design().quotas.last()?.terms() == capped("Mine", 10, [to_34])
  })
}

type Elsewhere = deletes_question | replaces_choices | makes_it_main | publishes

// Each of these takes away the box for North.
fn change_elsewhere(study: Study, change: Elsewhere) {
  match change {
    :deletes_question => study.remove_question(1)
    :publishes => _ = study.published()
    :replaces_choices =>
      study.reword(1, it => { it = worded("Region?", :screening, 20, ["East", "West"]) })
    :makes_it_main => study.reword(1, it => { it.kind = :single })
  }
}

test "however a ticked box is taken away, a quota's form saves the group that it shows"
    with test_tabs {
  set_time_limit(5m)
  play(() => {
    (study, change) =
      (tea_draft([capped("Seniors", 5, [elderly])]), Elsewhere.all[each(0..Elsewhere.all.size)])
    (tab, is_adding) = (study.open_panel("quotas"), change is not :publishes and each(true, false))
    click_each(tab, if is_adding { ["Add a quota", "Elderly"] } else { ["Edit Seniors"] })
    tab.type("Name", "Mine")
    tab.type("Cap", "10")
    tab.click("North")
    expect tab.is_visible("Who counts: Elderly and North")

    change_elsewhere(study, change)
    wait(5s)
    expect tab.is_visible("Who counts: Elderly")
    tab.click(if is_adding { "Add quota" } else { "Save" })
    expect study.design().quotas.last()?.terms() == capped("Mine", 10, [elderly])
  })
}

test "an edit is saved after its quota and then a question have changed elsewhere" with test_tabs {
  play(() => {
    study = tea_draft([capped("Some", 5, [young, north])])
    (tab, quota) = (study.open_panel("quotas"), copy study.design().quotas[0])
    tab.click("Edit Some")
    tab.type("Cap", "10")
    tab.set_network(each(:ok, :offline))
    regrouping = Edit.of(quota.terms(), capped("Some", 5, [elderly]))
    _ = study.rae.send(Server.quotas.update(study.id, quota.id, regrouping))
    change_elsewhere(study, :deletes_question)
    tab.set_network(:ok)
    wait(20s)
    expect tab.is_visible("Who counts: Elderly")

    tab.click("Save")  // The first press is stopped, to point out the other change.
    wait(1s)
    tab.click("Save")
    expect study.design().quotas[0].terms() == capped("Some", 10, [elderly])
  })
}

test "a quota can only name the choices of screening questions" {
  play(() => {
    study = tea_draft([])
    expect study.add_quota(capped("Odd", 5, [each(green, 99)])) fails e
      and e.message == "One of those answers is no longer in a screening question."
  })
}

test "a question that a quota depends on stays a screening question" with test_tabs {
  play(() => {
    tab = tea_draft([capped("Youth", 5, [young])]).open_panel("questions")
    if each(true, false) {
      tab.click("Delete Age?")
      tab.click("Delete")
    } else {
      tab.click("Edit Age?")
      tab.type("Kind", "single")
      tab.click("Save")
    }

    expect tab.is_visible("The quota “Youth” depends on that. Change or delete the quota first.")
  })
}

test "a survey has at most 100 quotas" {
  play(() => {
    study = tea_draft(List.filled(100, capped("Total", 5, [])))
    expect study.add_quota(capped("More", 5, [])) fails e
      and e.message == "A survey can have up to 100 quotas."
  })
}

test "splitting by a question adds a quota for each of its answers" with test_tabs {
  play(() => {
    tab = tea_draft([]).open_panel("quotas")
    tab.click("Split by a question")
    tab.type("Screening question", "Region?")
    tab.type("Cap for each answer", "25")
    tab.click("Add quotas")
    expect table_rows(tab) == ["North | North | 25", "South | South | 25"]
  })
}

test "a quota follows its choice when that's retyped, and keeps its name" with test_tabs {
  play(() => {
    study = coffee_draft()
    study.rae.send(Server.quotas.split(study.id, study.design().questions[1].id, 5))
    study.reword(1, it => { it.choices[0].label = "Scotland" })
    study.published().complete(joined("cy"), [to_34, coffee.north, one, cafe, taste])
    expect study.sheet_rows() == ["18–34,Scotland,One,Café,Taste"]
    expect table_rows(study.open_panel("quotas"))[6] == "North | Scotland | 1 | 0 | 4 | 5"
    expect study.open_panel("results").texts(css("option"))[7..] == ["North", "Midlands", "South"]
  })
}

test "the results tell apart the quotas from two questions with the same answers" with test_tabs {
  play(() => {
    study = tea_draft([capped("Total", 9, [])])
    study.add_question(yes_or_no("Car?", :screening, 20, 21))
    study.add_question(yes_or_no("Dog?", :screening, 22, 23))
    for question in study.design().questions[4..] {
      study.rae.send(Server.quotas.split(study.id, question.id, 5))
    }

    expect study.open_panel("results").texts(css("option"))[1..]
      == ["Total", "Yes (Car? Yes)", "No (Car? No)", "Yes (Dog? Yes)", "No (Dog? No)"]
  })
}

test "wherever a quota is named by itself, it can be told from a namesake" with test_tabs {
  play(() => {
    groups: List<List<Int>> = [[], [young], [north], [young, north], [young, elderly]]
    first = each(1..groups.size)
    study = tea_draft([capped("Twin", 5, groups[first]), capped("Twin", 5, groups[each(0..first)])])
    names = study.open_panel("results").texts(css("option"))[1..].list()
    expect names[0] != names[1]

    preview = study.open_panel("preview")
    click_each(preview, ["Young", "North"])
    expect names.all(name => preview.has_text(css(".alert"), "“{name}”"))

    needed = study.design().questions.first_where(it => it.offers(groups[first][0]))
      else panic("a quota names a question's choices")
    expect study.rae.send(Server.questions.remove(study.id, Seen.of(needed))) fails e
      and e.message.contains("“{names[0]}”")
  })
}

test "a screen that's out of date can't undo someone's new cap, or delete that quota" {
  play(() => {
    study = tea_draft([capped("Total", 5, [])])
    (rae, id, seen) = (study.rae, study.id, copy study.design().quotas[0])
    study.set_cap("Total", 9)

    renaming = Server.quotas.update(id, seen.id, Edit.of(seen.terms(), capped("All", 5, [])))
    expect rae.send(renaming) fails e and e.code == "changed_elsewhere"
    expect rae.send(Server.quotas.remove(id, Seen.of(seen))) fails e
      and e.code == "changed_elsewhere"
  })
}
