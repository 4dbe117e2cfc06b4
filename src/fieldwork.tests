import test_tabs { css }
import server/scenarios { becomes_true, wait }
import ./account { joined, signed_in }
import ./main { play }
import ./people { id_of }
import ./testing/coffee { cafe, coffee_study, one, taste, to_34 }
import ./testing/tabs { table_rows }
import ./testing/tea { elderly, green, milk, north, south, tea_study, young }
import ./testing/wordings { capped }

with scenarios, test_tabs

test "the researcher's screen follows places as they're held, completed and released" {
  play(() => {
    study = tea_study([
      capped("Total", 10, []),
      capped("Youth", 4, [young]),
      capped("Up north", 1, [north]),
    ])
    tab = study.open_panel("quotas")
    study.complete(joined("ann"), [young, south, green, milk])
    expect study.screen(joined("bo"), [young, north]) and study.screen(joined("cy"), [young, south])
    wait(6m)
    expect study.screen(joined("di"), [elderly, south])
    for name in ["ed", "flo", "gus", "hal"] {
      expect not study.screen(joined(name), [young, north])
    }

    wait(5s)
    expect tab.texts(css(".stats dt"))
      == ["Finished", "Answering now", "Ran out of time", "Turned away", "Screened out"]
    expect tab.texts(css(".stats dd")) == ["1", "3", "0", "4", "0"]
    expect tab.texts(css("thead th"))[3..7] == ["Completed", "Held", "Open", "Cap"]
    expect table_rows(tab) == [
      "Total | Everyone | 1 | 3 | 6 | 10",
      "Youth | Young | 1 | 2 | 1 | 4",
      "Up north Full for now | North | 0 | 1 | 0 | 1",
    ]
    expect tab.attribute(css(".fill[aria-label$='of 4'] .completed"), "style") == "width: 25%;"
    expect tab.attribute(css(".fill[aria-label$='of 4'] .held"), "style") == "width: 50%;"

    // Bo's and Cy's holds end without anyone saving anything.
    wait(4m)
    expect tab.texts(css(".stats dd")) == ["1", "1", "2", "4", "0"]
    expect table_rows(tab) == [
      "Total | Everyone | 1 | 1 | 8 | 10",
      "Youth | Young | 1 | 0 | 3 | 4",
      "Up north | North | 0 | 0 | 1 | 1",
    ]

    study.complete(joined("ivy"), [elderly, north, green, milk])
    expect becomes_true(5s, () => table_rows(tab)[2] == "Up north Full | North | 1 | 0 | 0 | 1")
    expect tab.texts(css(".stats dd")) == ["2", "1", "2", "4", "0"]
    tab.visit("/surveys")
    expect table_rows(tab) == ["Tea | Open | rae | 2"]
  })
}

test "raising a cap opens a place for someone who was turned away" {
  play(() => {
    study = tea_study([capped("Youth", 1, [young]), capped("Seniors", 0, [elderly])])
    ann = joined("ann")
    expect study.screen(joined("bo"), [young, north])
    expect not study.screen(ann, [young, north])
    for name in ["cy", "di"] { expect not study.screen(joined(name), [elderly, north]) }
    tab = study.open_panel("quotas")
    expect tab.texts(css(".stats dd")) == ["0", "1", "0", "1", "2"]
    expect table_rows(tab) == [
      "Youth Full for now | Young | 0 | 1 | 0 | 1",
      "Seniors | Elderly | Kept out | 0 | 0 | 0 | 0",
    ]
    tab.click("Edit Youth")
    tab.type("Cap", "3")
    tab.click("Save")
    expect table_rows(tab)[0] == "Youth | Young | 0 | 1 | 2 | 3"
    expect study.screen(ann, [young, north])
  })
}

test "a phone's first screen has the five totals and the first quota's figures" {
  play(() => {
    tab = coffee_study().open_panel("quotas")
    tab.resize(390, 800)
    expect table_rows(tab)[0] == "Whole sample | Everyone | 0 | 0 | 40 | 40"

    (totals, cells) = (tab.bounding_boxes(css(".stats dd")), tab.bounding_boxes(css("tbody td")))
    first_quota = cells[..tab.count(css("thead th"))]
    bottom_bar = tab.bounding_box(css("nav"))
    expect totals.size == 5 and bottom_bar.y < 800.0
    expect (totals + first_quota).all(box => box.y >= 0.0 and box.y + box.height <= bottom_bar.y)
    expect not tab.overflows_horizontally(css("html"))
  })
}

test "disabling an account gives back none of its places" {
  play(() => {
    (study, admin) = (coffee_study(), signed_in("admin"))
    study.complete(joined("ann"), [to_34, coffee.south, one, cafe, taste])
    expect study.screen(joined("bo"), [to_34, coffee.south])
    for name in ["ann", "bo"] {
      admin.send(Server.people.set_disabled(id_of(admin, name), true))
    }

    expect study.figures("Young southerners") == (1, 1, 3)
    expect study.sheet_rows() == ["18–34,South,One,Café,Taste"]

    wait(10m)
    expect study.figures("Young southerners") == (1, 0, 4) and study.totals() == [1, 0, 1, 0, 0]
  })
}
