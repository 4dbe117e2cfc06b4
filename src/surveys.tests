import test_tabs
import server/scenarios { TestClient, anonymous, wait }
import ./account { joined, signed_in }
import ./main { play }
import ./people { id_of, invited }
import ./questions
import ./quotas
import ./testing/coffee { coffee_study }
import ./testing/study { empty_draft, researcher }
import ./testing/tabs { click_each, table_rows }
import ./testing/tea { elderly, north, tea_draft, tea_study, young }
import ./testing/wordings { capped, yes_or_no }

with scenarios

test "a researcher starts a survey, and is told what's wrong with its details" with test_tabs {
  play(() => {
    tab = researcher("rae").open_tab("/")
    tab.click("Research")
    expect tab.is_visible("You haven't written a survey yet.")
    tab.click("New survey")
    tab.type("Title", "Tea")
    tab.type("Minutes to hold a respondent's place", "0")
    tab.click("Create")
    expect tab.is_visible("Choose from 1 to 1,440 minutes.")
    tab.type("Minutes to hold a respondent's place", "10")
    tab.click("Create")
    expect tab.is_visible("Tea")
  })
}

test "a survey is listed for its author and for admins, and only researchers start one" {
  play(() => {
    (rae, sam) = (researcher("rae"), researcher("sam"))
    creating = Server.surveys.create(Details { title: "Tea" })
    _ = rae.send(creating)
    expect rae.send(Server.surveys.list()).map(it => it.title) == ["Tea"]
    expect signed_in("admin").send(Server.surveys.list()).map(it => it.author) == ["rae"]
    expect sam.send(Server.surveys.list()).is_empty()
    expect joined("ann").send(creating) fails e and e.kind is :forbidden
    expect anonymous().send(creating) fails e and e.kind is :signed_out
  })
}

test "the newest survey is listed first" {
  play(() => {
    rae = researcher("rae")
    (older, newer) = (empty_draft(rae), empty_draft(rae))
    expect rae.send(Server.surveys.list()).map(it => it.id) == [newer.id, older.id]
  })
}

test "a researcher publishes, renames, closes and reopens a survey" with test_tabs {
  play(() => {
    tab = tea_draft([]).open_panel("questions")
    tab.click("Publish")
    tab.click("Publish it")
    expect tab.is_visible("Open") and not tab.is_visible("Edit Age?")

    tab.click("More")
    tab.click("Edit details")
    tab.type("Title", "Chai")
    tab.click("Save")
    tab.click("Close survey")
    expect tab.is_visible("Chai") and tab.is_visible("Closed")
    tab.click("Reopen")
    expect tab.is_visible("Open")
  })
}

test "an empty draft can be deleted, but not published or opened" with test_tabs {
  play(() => {
    study = empty_draft(researcher("rae"))
    expect study.set_open(true) fails e and e.kind is :invalid
    tab = study.open_panel("questions")
    tab.click("Publish")
    tab.click("Publish it")
    expect tab.is_visible("Add at least one screening question and one main question first.")

    tab.click("More")
    tab.click("Delete draft")
    tab.click("Delete")
    expect tab.is_visible("You haven't written a survey yet.")
  })
}

test "a survey that has changed since it was seen isn't published" {
  play(() => {
    study = tea_draft([])
    seen = Seen.of(study.design())
    signed_in("admin").send(Server.quotas.add(study.id, capped("Nobody", 0, [])))
    expect study.rae.send(Server.surveys.publish(seen)) fails e and e.code == "changed_elsewhere"
  })
}

type Chosen = results_filter | previewed_answer | edited_quota | edited_question

test "once what a screen had chosen is deleted elsewhere, it shows what a new tab does"
    with test_tabs {
  set_time_limit(5m)
  play(() => {
    study = tea_draft([capped("Total", 9, []), capped("Up north", 5, [north])])
    (panel, chosen) = each(
      ("results", Chosen.results_filter),
      ("preview", :previewed_answer),
      ("quotas", :edited_quota),
      ("questions", :edited_question),
    )
    (tab, design) = (study.open_panel(panel), study.design())
    match chosen {
      :results_filter => tab.type("Whose answers", "Up north")
      :previewed_answer => tab.click("North")
      :edited_quota => tab.click("Edit Up north")
      :edited_question => tab.click("Edit Region?")
    }

    tab.set_network(each(:ok, :offline))
    study.rae.send(Server.quotas.remove(study.id, Seen.of(design.quotas[1])))
    study.remove_question(1)
    wait(5s)
    tab.set_network(:ok)
    wait(20s)
    expect tab.screen() == study.open_panel(panel).screen()
  })
}

test "the server refuses each change that the page stops offering once a survey is published" {
  play(() => {
    study = tea_study([capped("Youth", 5, [young])])
    (rae, id, published) = (study.rae, study.id, study.design())
    (question, quota) = (published.questions[2], published.quotas[0])
    gin = yes_or_no("Gin?", :single, 20, 21)
    for reply in [
      rae.post_call(Server.questions.add(id, gin)),
      rae.post_call(Server.questions.update(id, question.id, Edit.of(question.wording(), gin))),
      rae.post_call(Server.questions.move(id, question.id, none)),
      rae.post_call(Server.questions.remove(id, Seen.of(question))),
      rae.post_call(Server.quotas.add(id, capped("All", 5, []))),
      rae.post_call(
        Server.quotas.update(id, quota.id, Edit.of(quota.terms(), capped("Youth", 5, [elderly])))
      ),
      rae.post_call(Server.quotas.remove(id, Seen.of(quota))),
      rae.post_call(Server.surveys.delete(Seen.of(published))),
    ] {
      expect reply.contains("This survey has been published")
    }

    expect study.design() == published
  })
}

test "a copy is a draft with the same quotas, and none of their places taken" with test_tabs {
  play(() => {
    study = tea_study([capped("Youth", 1, [young])])
    expect study.screen(joined("ann"), [young, north])
    tab = study.open_panel("quotas")
    click_each(tab, ["More", "Copy to a new draft", "Publish", "Publish it"])
    expect tab.is_visible("Tea (copy)") and table_rows(tab) == ["Youth | Young | 0 | 0 | 1 | 1"]
  })
}

test "a copy's title only ends in “(copy)” if there's room" {
  play(() => {
    (size, ending) = each((93, " (copy)"), (94, ""))
    (study, title) = (coffee_study(), "é".repeat(size))
    details = study.design().details
    _ = study.rae.send(Server.surveys.update(study.id, Edit.of(details, Details {
      ..details,
      title,
    })))

    expect study.copied().design().details.title == "{title}{ending}"
  })
}

test "the example's quotas count whom their names say" with test_tabs {
  play(() => {
    tab = researcher("rae").open_tab("/surveys")
    tab.click("Start from an example")
    tab.click("Quotas")
    expect table_rows(tab) == [
      "Whole sample | Everyone | 40",
      "Minors | Under 18 | 0",
      "Younger adults | 18–34 | 20",
      "Older adults | 35–54 or 55+ | 20",
      "Southerners | South | 12",
      "Young southerners | 18–34 and South | 5",
    ]
  })
}

test "the preview says which quotas some answers would count in" with test_tabs {
  play(() => {
    tab = tea_draft([
      capped("Youth", 5, [young]),
      capped("Up north", 5, [north]),
      capped("Retired north", 0, [elderly, north]),
    ]).open_panel("preview")
    tab.click("Young")
    expect tab.is_visible("Answer the screening questions to see which quotas they match.")
    tab.click("North")
    expect tab.is_visible("These answers need a place in “Youth” and “Up north”.")
    tab.click("Elderly")
    expect tab.is_visible("These answers are kept out by “Retired north”.")
    tab.click("South")
    expect tab.is_visible("These answers match no quota, so there's always room.")
  })
}

test "an open survey's link can be copied" with test_tabs {
  play(() => {
    study = tea_study([])
    tab = study.open_panel("quotas")
    tab.click("Copy link")
    expect tab.copied() is some(link) and link.ends_with("/take/{study.id}")
  })
}

test "an admin can close the survey of a researcher who has lost that role" {
  play(() => {
    (study, admin) = (tea_study([]), signed_in("admin"))
    admin.send(Server.people.set_role(id_of(admin, "rae"), :respondent))
    closing = Server.surveys.set_open(study.id, false)
    expect study.rae.send(closing) fails e and e.kind is :forbidden
    admin.send(closing)
    expect admin.send(Server.surveys.design(study.id)).status is :closed
  })
}
