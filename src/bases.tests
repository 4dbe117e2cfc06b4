// A question's percentages are of those who were asked it.
import test_tabs { BrowserTab, css }
import server/scenarios
import ./account { joined }
import ./main { play }
import ./testing/coffee {
  cafe, cups, four_or_more, from_55, has_card, midlands, never_buys, no_card, no_cups, north, one,
  online, price, routed_draft, south, supermarket, taste, to_34, to_54, two_or_three,
}
import ./testing/study { Study }

with scenarios

// A sixth answers everything, but doesn't finish.
fn five_finished() -> Study {
  study = routed_draft().published()
  finished: List<List<Int>> = [
    [to_34, north, no_cups],
    [to_34, north, one, cafe, taste, has_card],
    [to_34, south, two_or_three, supermarket, cafe, price, no_card],
    [from_55, south, one, never_buys],
    [to_54, midlands, four_or_more, cafe, online, taste],
  ]
  for i, picks in finished { study.complete(joined("person{i}"), picks) }

  late = joined("late")
  study.fill_in(late, finished[1])
  study
}

// Returns the base and the rows of a main question's card. The first is number 1.
fn card_texts(tab: BrowserTab, number: Int) -> List<Text> {
  tab.texts(css(".tally:nth-child({number}) .base, .tally:nth-child({number}) li"))
}

test "each question's percentages are of the counted surveys that were asked it" with test_tabs {
  play(() => {
    tab = five_finished().open_panel("results")
    expect tab.is_visible("From 5 finished surveys.")
    expect card_texts(tab, 1)
      == ["None 1 20%", "One 2 40%", "Two or three 1 20%", "Four or more 1 20%"]
    expect card_texts(tab, 2) == [
      "Asked of 4 of 5",
      "Supermarket 1 25%",
      "Café 3 75%",
      "Online 1 25%",
      "From a roaster 0 0%",
      "I never buy it 1 25%",
    ]
    expect card_texts(tab, 3)
      == ["Asked of 3 of 5", "Taste 2 67%", "Price 1 33%", "Origin 0 0%", "Convenience 0 0%"]
    expect card_texts(tab, 4) == ["Asked of 2 of 5", "Yes 1 50%", "No 1 50%"]
    expect tab.count(css(".condition")) == 3

    tab.type("Whose answers", "Older adults")
    expect card_texts(tab, 2)[..3] == ["Asked of 2 of 2", "Supermarket 0 0%", "Café 1 50%"]
    expect card_texts(tab, 3)[..2] == ["Asked of 1 of 2", "Taste 1 100%"]
    expect card_texts(tab, 4) == ["Nobody was asked"]
    expect tab.texts(css(".tally:nth-child(4) .condition")) == [
      "Asked only if “How old are you?” is “18–34”, and “Where do you buy your coffee?” includes “Café”",
    ]
  })
}

test "a skipped question's cell in the spreadsheet is empty" {
  play(() => {
    study = five_finished()
    expect study.rae.get("/surveys/{study.id}/results.csv").body.lines()[1..] == [
      "18–34,North,None,,,",
      "18–34,North,One,Café,Taste,Yes",
      `"18–34","South","Two or three","Supermarket; Café","Price","No"`,
      `"35–54","Midlands","Four or more","Café; Online","Taste",""`,
      `"'55+","South","One","I never buy it","",""`,
    ]
  })
}

test "a survey that was asked no main question is in none of their bases" with test_tabs {
  play(() => {
    study = routed_draft()
    study.reword(cups, it => { it.condition = [north] })
    study.published().complete(joined("gus"), [from_55, south])
    tab = study.open_panel("results")
    expect tab.is_visible("From 1 finished survey.")
    for number in 1..=4 { expect card_texts(tab, number) == ["Nobody was asked"] }
  })
}
