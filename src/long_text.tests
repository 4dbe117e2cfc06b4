// No text that the limits allow may widen a page or a form.
import test_tabs { BrowserTab, css }
import server/scenarios { wait }
import ./account { joined }
import ./coffee { coffee_draft, matters }
import ./fixtures { click_each }
import ./main { play }

with scenarios, test_tabs

// These are drawn over the page, or could hide what doesn't fit.
const boxes = "dialog[open], dialog[open] form, .fields, :popover-open, [role=alert], [role=tooltip], .card, .badge, .choice, .alert"

fn expect_fit(tab: BrowserTab, width: Int) {
  wait(500ms)  // A dialog grows as it opens.
  expect not tab.overflows_horizontally(css("html"))
  expect tab.bounding_boxes(css(boxes)).all(box => box.x >= 0.0 and box.x + box.width <= F64(width))
  expect tab.count(css(boxes)) == 0 or not tab.overflows_horizontally(css(boxes))
}

fn expect_whole_form(tab: BrowserTab, opener: Str, accept: Str, width: Int) {
  tab.click(opener)
  expect_fit(tab, width)
  expect [accept, "Cancel"].map(it => tab.bounding_box(it)).all(it => it.y + it.height <= 800.0)
  tab.click("Cancel")
}

test "long choices wrap on a phone, for a researcher and a respondent" {
  set_time_limit(2m)
  play(() => {
    fair = "Whether the growers were paid a fair price for their beans and their work"
    region = "In the North of England, including Yorkshire, the North East and the North West"
    study = coffee_draft()
    study.reword(1, it => { it.choices[0].label = region })
    study.reword(matters, it => {
      it.choices[0].label = fair
      it.choices[1].label = "W".repeat(100)
    })

    tab = study.open_panel("questions")
    tab.resize(390, 800)
    for panel in ["Quotas", "Preview", "Questions"] {
      tab.click(panel)
      expect_fit(tab, 390)
    }

    expect_whole_form(tab, "Edit What matters most when you choose?", "Save", 390)
    expect_whole_form(tab, "Add a main question", "Add question", 390)

    hal = joined("hal").open_tab("/take/{study.published().id}", browser: "phone")
    hal.resize(390, 800)
    click_each(hal, ["18–34", region, "Continue", "One", "Café", fair])
    expect_fit(hal, 390)
    expect hal.texts(css(".about-you .badge")) == ["18–34", region]
    hal.click("Finish")

    tab.click("Results")
    expect tab.is_visible("From 1 finished survey.")
    expect_fit(tab, 390)
  })
}
