// No text that the limits allow may widen a page or a form.
import test_tabs { BrowserTab, css, role }
import server/scenarios { anonymous, checkpoint, wait }
import ../share/questionnaire { Kind, Label }
import ../share/survey_details { Details }
import ./account { joined, mailed_code, signed_in }
import ./main { play }
import ./people
import ./reset
import ./surveys
import ./testing/coffee { coffee_draft, matters }
import ./testing/study { Study, researcher }
import ./testing/tabs { click_each }
import ./testing/wordings { capped, worded }

with scenarios, test_tabs

// These are drawn over the page, or could hide what doesn't fit.
const boxes = "dialog[open], .fields, :popover-open, [role=alert], [role=tooltip], .card, .badge, .choice, .alert"

fn expect_fit(tab: BrowserTab, width: Int) {
  wait(500ms)  // A dialog grows as it opens.
  expect not tab.overflows_horizontally(css("html"))
  expect tab.bounding_boxes(css(boxes)).all(box => box.x >= 0.0 and box.x + box.width <= F64(width))
  expect tab.count(css(boxes)) == 0 or not tab.overflows_horizontally(css(boxes))
}

fn expect_whole_form(tab: BrowserTab, opener: Str, accept: Str, width: Int) {
  tab.click(opener)
  expect_fit(tab, width)
  expect [accept, "Cancel"].map(it => tab.bounding_box(it)).all(it => it.y + it.height <= 800.0)
  tab.click("Cancel")
}

test "long choices wrap on a phone, for a researcher and a respondent" {
  set_time_limit(2m)
  play(() => {
    fair = "Whether the growers were paid a fair price for their beans and their work"
    region = "In the North of England, including Yorkshire, the North East and the North West"
    study = coffee_draft()
    study.reword(1, it => { it.choices[0].label = region })
    study.reword(matters, it => {
      it.choices[0].label = fair
      it.choices[1].label = "W".repeat(100)
    })

    tab = study.open_panel("questions")
    tab.resize(390, 800)
    for panel in ["Quotas", "Preview", "Questions"] {
      tab.click(panel)
      expect_fit(tab, 390)
    }

    expect_whole_form(tab, "Edit What matters most when you choose?", "Save", 390)
    expect_whole_form(tab, "Add a main question", "Add question", 390)

    hal = study.published().open_survey(joined("hal"), browser: "phone")
    hal.resize(390, 800)
    click_each(hal, ["18–34", region, "Continue", "One", "Café", fair])
    expect_fit(hal, 390)
    expect hal.texts(css(".about-you .badge")) == ["18–34", region]
    hal.click("Finish")

    tab.click("Results")
    expect tab.is_visible("From 1 finished survey.")
    expect_fit(tab, 390)
  })
}

type Filler = one_word | short_words

fn longest(filler: Filler, start: Str, size: Size) -> Text {
  "{start}{(if filler is :one_word { "WWWWW" } else { " WWWW" }).repeat(size)}".first_bytes(size)
}

// Every text in it is as long as it may be. Its choices' ids are 0 to 5, and each question but the
// first has a condition.
fn wordy_draft(filler: Filler) -> Study {
  rae = researcher("rae")
  details = Details {
    title: longest(filler, "T", 100),
    introduction: longest(filler, "I", 1_000),
    hold_minutes: 1,
  }

  study = Study { rae, id: rae.send(Server.surveys.create(details)) }
  for i, kind in [Kind.screening, :single, :multiple] {
    labels: List<Label> = List.filled_by(2, n => longest(filler, "C{2 * i + n}", 100))
    var wording = worded(longest(filler, "Q{i}", 300), kind, 2 * i, labels)
    wording.choices[1].is_exclusive = true
    if i > 0 { wording.condition = [0, 1] }
    study.add_question(wording)
  }

  for i in 0..2 {
    study.add_quota(capped(longest(filler, "N{i}", 100), 5, [i]))
  }

  study
}

test "the longest texts widen none of a researcher's pages, forms or messages" {
  set_time_limit(5m)
  play(() => {
    (filler, width) = (each(Filler.all), each(390, 700))
    (study, prompt) = (wordy_draft(filler), longest(filler, "Q0", 300))
    quota = longest(filler, "N0", 100)
    tab = study.open_panel("questions")
    tab.resize(width, 800)
    expect_whole_form(tab, "Edit {longest(filler, "Q2", 300)}", "Save", width)
    expect_whole_form(tab, "Add a main question", "Add question", width)

    // Each of these ends in a refusal that quotes a question.
    expect_fit_after_each(tab, width, ["Edit {prompt}"])
    tab.type("Kind", "Choose one")
    expect_fit_after_each(tab, width, ["Save", "Cancel", "Delete {prompt}", "Delete"])
    expect tab.is_visible(role(:alert))

    expect_fit_after_each(tab, width, [
      "Quotas",
      "Add a quota",
      "Cancel",
      "Split by a question",
      "Cancel",
      "Edit {quota}",
      "Cancel",
      "Delete {quota}",
      "Cancel",
      "More",
      "Edit details",
      "Cancel",
      "Preview",
      longest(filler, "C0", 100),
    ])

    study.published().complete(joined("hal"), [0, 2, 4])
    wait(2s)
    expect_fit_after_each(tab, width, ["Quotas", "Edit {quota}"])
    tab.type("Cap", "0")
    expect_fit_after_each(tab, width, ["Save", "Cancel", "Results"])
    tab.type("Whose answers", quota)
    expect_fit_after_each(tab, width, ["Research"])
  })
}

test "the longest texts widen none of a respondent's pages or messages" {
  set_time_limit(5m)
  play(() => {
    (filler, width) = (each(Filler.all), each(390, 700))
    study = wordy_draft(filler).published()
    tab = joined("hal").open_tab("/")
    tab.resize(width, 800)
    expect_fit(tab, width)
    expect_fit_after_each(tab, width, [
      "Start {study.design().details.title}",
      "Continue",
      longest(filler, "C0", 100),
      "Continue",
      "Finish",
    ])

    // Hovering scrolls to its target, and a scroll hides a tooltip, so that has to be over first.
    tab.hover(css(".about-you .muted"))
    wait(1s)
    tab.hover(css(".about-you .badge"))
    wait(1s)
    expect tab.is_visible(role(:tooltip))
    expect_fit(tab, width)

    tab.set_network(:offline)
    wait(1m)
    tab.click(longest(filler, "C2", 100))
    tab.set_network(:ok)
    wait(10s)
    expect tab.has_text(css(".outcome"), "wasn't saved")
    expect_fit(tab, width)
  })
}

test "the longest name and address widen no page" {
  set_time_limit(5m)
  play(() => {
    (name, width) = (longest(each(Filler.all), "A", 100), each(390, 700))
    (address, admin, since) = ("w".repeat(64), signed_in("admin"), checkpoint())
    admin.send(Server.people.invite(name, "{address}@example.com", :admin))
    tab = admin.open_tab("/people")
    tab.resize(width, 800)
    expect_fit(tab, width)

    anonymous().send(Server.reset.set_password(mailed_code(address, since), "a-password"))
    author = signed_in(address)
    _ = Study { rae: author, id: author.send(Server.surveys.create_example()) }.published()
    expect_fit_after_each(tab, width, ["Take a survey", "Research"])
    own = author.open_tab("/account", browser: "phone")
    own.resize(width, 800)
    expect_fit(own, width)
  })
}

fn expect_fit_after_each(tab: BrowserTab, width: Int, labels: [Str]) {
  for label in labels {
    tab.click(label)
    expect_fit(tab, width)
  }
}
