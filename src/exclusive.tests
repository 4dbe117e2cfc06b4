// An exclusive choice is only ever given by itself.
import test_tabs { BrowserTab, css }
import server/scenarios
import ./account { joined }
import ./main { play }
import ./testing/study { Study }
import ./testing/tabs { click_each }
import ./testing/tea { green, lemon, milk, north, sugar, tea_draft, young }

with scenarios

// Sugar and Lemon are exclusive.
fn marked_draft() -> Study {
  study = tea_draft([])
  study.reword(3, wording => {
    for i in 1..3 { wording.choices[i].is_exclusive = true }
  })

  study
}

fn badges(tab: BrowserTab) -> List<Text> { tab.texts(css(".main-questions li:last-child .badge")) }

test "a researcher marks a choice as exclusive, until the question's kind changes" with test_tabs {
  play(() => {
    tab = tea_draft([]).open_panel("questions")
    click_each(tab, ["Edit With what?", "Exclusive choice 3", "Save"])
    expect badges(tab) == ["Milk", "Sugar", "Lemon (exclusive)"]

    tab.click("Edit With what?")
    tab.type("Kind", "single")
    expect not tab.is_visible("Exclusive choice 3")
    tab.type("Kind", "multiple")
    expect not tab.is_checked("Exclusive choice 3")
    tab.click("Save")
    expect badges(tab) == ["Milk", "Sugar", "Lemon"]
  })
}

test "the server drops the marks of a question that takes one answer" {
  play(() => {
    study = marked_draft()
    study.reword(3, wording => { wording.kind = each(:single, :screening) })
    expect study.design().questions[3].choices.map(it => it.is_exclusive) == [false, false, false]
  })
}

test "ticking an exclusive choice clears the others, and ticking another clears it" with test_tabs {
  play(() => {
    study = marked_draft().published()
    tab = if each(true, false) {
      study.open_panel("preview")
    } else {
      ann = joined("ann")
      expect study.screen(ann, [young, north])
      study.open_survey(ann)
    }

    tab.click("Green")
    for label in ["Milk", "Lemon", "Sugar", "Milk"] {
      tab.click(label)
      expect ["Green", "Milk", "Sugar", "Lemon"].filter(it => tab.is_checked(it))
        == ["Green", label]
    }
  })
}

test "a request that gives an exclusive choice along with another changes nothing" {
  play(() => {
    (study, ann) = (marked_draft().published(), joined("ann"))
    expect study.screen(ann, [young, north])
    study.answer_all_questions(ann, [green, sugar, sugar])
    expect study.answer_one_question(ann, 3, [each(milk, lemon), sugar]) fails e
      and e.message == "“Sugar” can't be chosen along with another answer."
    expect study.picks_of(ann) == [young, north, green, sugar]
  })
}
