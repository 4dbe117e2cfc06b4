import test_tabs { BrowserTab, css }
import server/scenarios { TestClient }
import ./main { play }
import ./testing/study { empty_draft, researcher }
import ./testing/tabs { move_up }
import ./testing/wordings { yes_or_no }

with scenarios

fn write_question(tab: BrowserTab, section: Str, prompt: Str, labels: [Str]) {
  tab.click("Add a {section} question")
  tab.type("Question", prompt)
  for i, label in labels {
    if i >= 2 { tab.click("Add a choice") }
    tab.type("Choice {i + 1}", label)
  }

  tab.click("Add question")
}

test "a researcher writes, corrects, reorders and deletes questions" with test_tabs {
  play(() => {
    study = empty_draft(researcher("rae"))
    tab = study.rae.open_tab("/surveys/{study.id}")  // With no panel named, its status decides.
    write_question(tab, "main", "Milk?", ["Yes", "No"])
    write_question(tab, "screening", "Age?", ["Young", "Middling", "Old"])
    write_question(tab, "main", "Sugar?", ["Yes", "No"])
    expect tab.texts(css(".screening-questions strong")) == ["Age?"]
    expect tab.texts(css(".main-questions strong")) == ["Milk?", "Sugar?"]

    tab.click("Edit Age?")
    tab.click("Remove choice 2")
    tab.type("Choice 2", "Older")
    move_up(tab, "choice 2")
    tab.click("Save")
    expect tab.texts(css(".screening-questions .badge")) == ["Older", "Young"]

    move_up(tab, "Sugar?")
    tab.reload()
    expect tab.texts(css(".main-questions strong")) == ["Sugar?", "Milk?"]

    tab.click("Delete Milk?")
    tab.click("Delete")
    expect tab.texts(css(".questions strong")) == ["Age?", "Sugar?"]

    tab.click("Publish")
    tab.click("Publish it")
    expect tab.is_visible("Answering now")  // A published survey opens at its quotas.
    tab.click("Questions")
    expect tab.texts(css(".questions strong")) == ["Age?", "Sugar?"]
  })
}

test "a stray click beside a half-written question doesn't throw it away" with test_tabs {
  play(() => {
    tab = empty_draft(researcher("rae")).open_panel("questions")
    tab.click("Add a main question")
    tab.type("Question", "Milk?")
    tab.point_at(css("dialog[open]"), -20.0, 20.0)
    tab.pointer_down()
    tab.pointer_up()
    expect tab.is_visible("New question") and tab.value("Question") == "Milk?"
    expect tab.attribute(css("dialog[open]"), "role") == "dialog"
    tab.press("escape")
    expect not tab.is_visible("New question")
  })
}

test "a choice can't be listed twice, however it's spelled" with test_tabs {
  play(() => {
    tab = empty_draft(researcher("rae")).open_panel("questions")
    write_question(tab, "main", "Milk?", ["Yes", "No", "YES"])
    expect tab.is_visible("“YES” is listed twice.") and tab.value("Question") == "Milk?"
  })
}

test "two questions can't share a choice's id" {
  play(() => {
    study = empty_draft(researcher("rae"))
    study.add_question(yes_or_no("Milk?", :single, 1, 2))
    expect study.add_question(yes_or_no("Sugar?", :single, 3, 1)) fails e
      and e.message.contains("clashes with another choice")
  })
}

test "a screen that's out of date can't undo or delete someone's correction" {
  play(() => {
    study = empty_draft(researcher("rae"))
    study.add_question(yes_or_no("Milk?", :single, 1, 2))
    (rae, id, seen) = (study.rae, study.id, copy study.design().questions[0])
    study.reword(0, it => { it.prompt = "Cream?" })

    late = Edit.of(seen.wording(), yes_or_no("Lemon?", :single, 1, 2))
    expect rae.send(Server.questions.update(id, seen.id, late)) fails e
      and e.code == "changed_elsewhere"
    expect rae.send(Server.questions.remove(id, Seen.of(seen))) fails e
      and e.code == "changed_elsewhere"
    expect study.design().questions.map(it => it.prompt) == ["Cream?"]
  })
}

test "a survey has at most 50 questions" {
  play(() => {
    study = empty_draft(researcher("rae"))
    for i in 1..=50 { study.add_question(yes_or_no("Tea?", :single, i, -i)) }

    expect study.add_question(yes_or_no("More?", :single, 51, -51)) fails e
      and e.message == "A survey can have up to 50 questions."
  })
}
