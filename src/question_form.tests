// A question's form is longer than the screen.
import test_tabs { BrowserTab, css, role }
import server/scenarios { wait }
import ./main { play }
import ./testing/coffee { cafe, coffee_draft, matters }
import ./testing/tabs { click_each }

with scenarios, test_tabs

const fields = ".question-form .fields"

// Whether all of the target is inside that element, and inside the window.
fn is_in_view(tab: BrowserTab, target: Str, inside: Str = "dialog[open]") -> Bool {
  (box, frame) = (tab.bounding_box(target), tab.bounding_box(css(inside)))
  box.y >= max(frame.y, 0.0)
    and box.y + box.height <= min(frame.y + frame.height, 800.0)
    and not tab.overflows_horizontally(css(inside))
}

fn scroll_to_end(tab: BrowserTab) {
  tab.scroll_by(css(fields), 0.0, 2_000.0)
  wait(1s)
}

test "its buttons stay in view, while its last box and its condition are scrolled to" {
  set_time_limit(2m)
  play(() => {
    (study, is_new) = (coffee_draft(), each(false, true))
    tab = study.open_panel("questions")
    tab.resize(each(1280, 390), 800)
    (opener, accept, last_box) = if is_new {
      ("Add a main question", "Add question", "Convenience")
    } else {
      ("Edit What matters most when you choose?", "Save", "From a roaster")
    }

    tab.click(opener)
    expect is_in_view(tab, accept) and is_in_view(tab, "Cancel")
    expect not is_in_view(tab, role(:checkbox, last_box), inside: fields)
    if is_new {
      for field in ["Question", "Choice 1", "Choice 2"] { tab.type(field, "My {field}") }
    }

    scroll_to_end(tab)
    expect is_in_view(tab, role(:checkbox, last_box), inside: fields)
    tab.click(role(:checkbox, last_box))
    scroll_to_end(tab)  // The words now take more lines.
    words = css("dialog .condition")
    expect tab.has_text(words, "“{last_box}”") and is_in_view(tab, words, inside: fields)
    expect is_in_view(tab, accept) and is_in_view(tab, "Cancel")

    tab.click(accept)
    expect tab.has_text(css(".main-questions .condition"), "“{last_box}”")
  })
}

test "a refusal is in view, though Save was pressed at the top of the form" {
  set_time_limit(2m)
  play(() => {
    study = coffee_draft()
    study.reword(matters, it => { it.condition = [cafe] })
    tab = study.open_panel("questions")
    tab.resize(each(1280, 390), 800)
    click_each(tab, ["Edit Where do you buy your coffee?", "Remove choice 2", "Save"])
    expect tab.has_text(css(".form-error"), "That would break the condition")
    expect is_in_view(tab, css(".form-error")) and is_in_view(tab, "Save")
  })
}

test "a blank field is brought into view, though Save was pressed at the end of the form" {
  set_time_limit(2m)
  play(() => {
    tab = coffee_draft().open_panel("questions")
    tab.resize(390, 800)
    click_each(tab, ["Add a main question", role(:checkbox, "Convenience"), "Add question"])
    wait(1s)
    expect is_in_view(tab, role(:field, "Question"), inside: fields)
  })
}
