// The example survey, for the scenes that start from it.
import /share/questionnaire { Choice, Wording }
import ../account { joined }
import ../surveys
import ./study { Study, researcher }
import ./wordings { worded }

// The ids of its screening choices.
pub const under_18 = 10
pub const to_34 = 11
pub const to_54 = 12
pub const from_55 = 13
pub const north = 20
pub const midlands = 21
pub const south = 22

// The ids of its main choices, with those that `routed_draft` adds.
pub const no_cups = 30
pub const one = 31
pub const two_or_three = 32
pub const four_or_more = 33
pub const supermarket = 40
pub const cafe = 41
pub const online = 42
pub const roaster = 43
pub const never_buys = 44
pub const taste = 50
pub const price = 51
pub const has_card = 60
pub const no_card = 61

// The positions of its main questions.
pub const cups = 2
pub const buy = 3
pub const matters = 4
pub const card = 5

pub fn coffee_draft() -> Study {
  rae = researcher("rae")
  Study { rae, id: rae.send(Server.surveys.create_example()) }
}

pub fn coffee_study() -> Study { coffee_draft().published() }

// Only drinkers are asked where they buy it, and only buyers what matters. Only the young who buy
// at a café are asked about a card.
pub fn routed_draft() -> Study {
  study = coffee_draft()
  study.reword(buy, wording => {
    wording.choices.push(Choice { id: never_buys, label: "I never buy it", is_exclusive: true })
    wording.condition = [one, two_or_three, four_or_more]
  })

  study.reword(matters, wording => { wording.condition = [supermarket, cafe, online, roaster] })

  loyalty = worded("Do you have a café loyalty card?", :single, has_card, ["Yes", "No"])
  study.add_question(Wording { ..loyalty, condition: [to_34, cafe] })
  study
}

pub fn fill_young_southerners(study: Study) {
  for i in 0..5 { expect study.screen(joined("southerner{i}"), [to_34, south]) }
}
