// The example survey, for the scenes that start from it.
import ./account { joined }
import ./fixtures { Study }
import ./surveys { researcher }

// The ids of its screening choices.
pub const under_18 = 10
pub const to_34 = 11
pub const to_54 = 12
pub const from_55 = 13
pub const north = 20
pub const south = 22

pub fn coffee_draft() -> Study {
  rae = researcher("rae")
  Study { rae, id: rae.send(Server.surveys.create_example()) }
}

pub fn coffee_study() -> Study { coffee_draft().published() }

pub fn fill_young_southerners(study: Study) {
  for i in 0..5 { expect study.screen(joined("southerner{i}"), [to_34, south]) }
}
