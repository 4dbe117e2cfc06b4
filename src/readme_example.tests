// README.md's first survey, step by step. Change both together.
import test_tabs { css, open_tab }
import server/scenarios { wait }
import ./account { join_by_form, signed_in }
import ./main { play }
import ./testing/tabs { click_each, table_rows }

with scenarios, test_tabs

test "the example in README.md ends with the figures that it gives" {
  set_time_limit(2m)
  play(() => {
    admin = signed_in("admin").open_tab("/")
    click_each(admin, ["Research", "Start from an example", "Publish", "Publish it"])
    ann = open_tab("/")
    join_by_form(ann, "ann")
    click_each(ann, ["Start Coffee habits", "18–34", "South", "Continue"])
    expect ann.is_visible("Your place is held for 10:00")
    wait(5s)
    expect table_rows(admin).count(it => it.contains("| 0 | 1 |")) == 4

    click_each(ann, ["One", "Café", "Taste", "Finish"])
    wait(5s)
    expect ann.is_visible("Thank you!")
      and admin.texts(css(".stats dd")) == ["1", "0", "0", "0", "0"]
    expect table_rows(admin) == [
      "Whole sample | Everyone | 1 | 0 | 39 | 40",
      "Minors | Under 18 | Kept out | 0 | 0 | 0 | 0",
      "Younger adults | 18–34 | 1 | 0 | 19 | 20",
      "Older adults | 35–54 or 55+ | 0 | 0 | 20 | 20",
      "Southerners | South | 1 | 0 | 11 | 12",
      "Young southerners | 18–34 and South | 1 | 0 | 4 | 5",
    ]

    admin.click("Results")
    expect admin.is_visible("From 1 finished survey.")
    expect admin.texts(css(".tally li")).filter(it => not it.ends_with(" 0 0%"))
      == ["One 1 100%", "Café 1 100%", "Taste 1 100%", "18–34 1 100%", "South 1 100%"]
  })
}
