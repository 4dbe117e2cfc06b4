// A researcher writes conditions.
import calls { Seen }
import test_tabs { css, role }
import server/scenarios { wait }
import ./main { play }
import ./testing/coffee { buy, cafe, card, cups, matters, no_cups, online, routed_draft, to_34 }
import ./testing/study { Study }
import ./testing/tabs { click_each, move_up }
import ./testing/tea { green, lemon, north, tea_draft, young }
import ./testing/wordings { worded }

with scenarios

fn expect_refusal(study: Study, named: Int, change: fn() fails calls.CallError) {
  before = study.design()
  expect change() fails e
    and e.kind is :invalid
    and e.message.contains("“{before.questions[named].prompt}”")
  expect study.design() == before
}

test "a change that would break a condition is refused, and names the question that has it" {
  play(() => {
    study = routed_draft()
    expect_refusal(
      study,
      matters,
      () => study.reword(buy, it => it.choices.retain(choice => choice.id != online)),
    )
    expect_refusal(study, buy, () => study.remove_question(cups))
    expect_refusal(study, buy, () => study.move(cups, none))
    expect_refusal(study, card, () => study.move(card, buy))
    expect_refusal(study, card, () => study.reword(card, it => { it.kind = :screening }))
    for id in [cafe, no_cups, 99] {
      expect_refusal(study, cups, () => study.reword(cups, it => { it.condition = [id] }))
    }

    expect_refusal(study, card, () => study.remove_question(0))  // Some quotas depend on it too.
  })
}

test "a change that leaves each condition whole is accepted" {
  play(() => {
    study = routed_draft()
    conditions = Map.of(study.design().questions, it => (copy it.id, copy it.condition))
    study.reword(buy, it => { it.choices[0].label = "Grocer" })
    study.move(card, matters)
    study.reword(cups, it => { it.kind = :screening })
    expect Map.of(study.design().questions, it => (copy it.id, copy it.condition)) == conditions
  })
}

test "a condition can name a screening question that was added later, while it stays one" {
  play(() => {
    study = routed_draft()
    study.add_question(worded("Dog?", :screening, 70, ["Yes", "No"]))
    study.reword(cups, it => { it.condition = [70] })
    expect_refusal(study, cups, () => study.reword(card + 1, it => { it.kind = :single }))
  })
}

test "publishing fixes the conditions and marks, and a copy can change its own" {
  play(() => {
    study = routed_draft().published()
    published = study.design().questions
    expect study.reword(card, it => { it.condition = [to_34] }) fails e
      and e.message.contains("has been published")
    expect study.reword(buy, it => { it.choices[4].is_exclusive = false }) fails e
      and e.message.contains("has been published")

    other = study.copied()
    expect other.design().questions == published
    other.reword(card, it => { it.condition = [to_34] })
    other.reword(buy, it => { it.choices[4].is_exclusive = false })
    expect other.design().questions[card].condition == [to_34]
    expect not other.design().questions[buy].choices[4].is_exclusive
    expect study.design().questions == published
  })
}

test "the list of questions shows each condition in words, and each mark" with test_tabs {
  play(() => {
    study = routed_draft()
    tab = (if each(true, false) { study.published() } else { study }).open_panel("questions")
    expect tab.texts(css(".main-questions .condition")) == [
      "Asked only if “How many cups do you drink on a typical day?” is “One” or “Two or three” or “Four or more”",
      "Asked only if “Where do you buy your coffee?” includes “Supermarket” or “Café” or “Online” or “From a roaster”",
      "Asked only if “How old are you?” is “18–34”, and “Where do you buy your coffee?” includes “Café”",
    ]
    expect tab.is_visible("I never buy it (exclusive)")
  })
}

test "a researcher ticks choices of screening questions and of earlier main ones" with test_tabs {
  play(() => {
    study = tea_draft([])
    tab = study.open_panel("questions")
    expect tab.count(css(".condition")) == 0
    tab.click("Add a screening question")
    expect not tab.is_visible("Ask only if")
    click_each(tab, ["Cancel", "Edit With what?"])
    expect tab.texts(css(".conditions legend")) == ["Age?", "Region?", "Which tea?"]
    expect tab.is_visible("Everyone is asked")
    click_each(tab, [role(:checkbox, "Green"), role(:checkbox, "Young"), "Save"])
    expect tab.texts(css(".condition"))
      == ["Asked only if “Age?” is “Young”, and “Which tea?” is “Green”"]

    tab.click("Add a main question")
    for field in ["Question", "Choice 1", "Choice 2"] { tab.type(field, "My {field}") }
    click_each(tab, [role(:checkbox, "Lemon"), "Add question"])
    expect study.design().questions[4].condition == [lemon]

    tab.click("Edit Region?")
    tab.type("Kind", "single")
    expect tab.texts(css(".conditions legend")) == ["Age?"]
  })
}

test "a question only becomes a screening question once its ticks are cleared" with test_tabs {
  play(() => {
    study = tea_draft([])
    study.reword(3, it => { it.condition = [young] })
    tab = study.open_panel("questions")
    tab.click("Edit With what?")
    tab.type("Kind", "screening")
    tab.click("Save")
    expect tab.is_visible(
      "“With what?” can't have a condition, since screening questions are always asked."
    )
    click_each(tab, [role(:checkbox, "Young"), "Save"])
    expect tab.texts(css(".screening-questions strong")) == ["Age?", "Region?", "With what?"]
  })
}

test "a question that's dropped where its condition would break goes back" with test_tabs {
  play(() => {
    study = tea_draft([])
    study.reword(3, it => { it.condition = [green] })
    tab = study.open_panel("questions")
    move_up(tab, "With what?")
    expect tab.screen().contains("That would break the condition of “With what?”")
    expect tab.texts(css(".main-questions strong")) == ["Which tea?", "With what?"]
  })
}

type Elsewhere = deletes_question | replaces_choices | moves_it_down

test "however a ticked box is taken away, a question's form saves the condition that it shows"
    with test_tabs {
  set_time_limit(5m)
  play(() => {
    study = tea_draft([])
    tab = study.open_panel("questions")
    click_each(tab, ["Edit With what?", role(:checkbox, "North"), role(:checkbox, "Green")])
    match each(Elsewhere.deletes_question, :replaces_choices, :moves_it_down) {
      :deletes_question => study.remove_question(2)
      :replaces_choices => study.reword(2, it => { it.choices[0].id = 99 })
      :moves_it_down => study.move(2, none)
    }

    wait(5s)
    expect tab.is_visible("Asked only if “Region?” is “North”")
    tab.click("Save")
    expect study.design().questions.first_where(it => it.prompt == "With what?")?.condition
      == [north]
  })
}
