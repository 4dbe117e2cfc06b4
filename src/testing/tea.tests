// A short survey, with whichever quotas a scene asks for.
import /share/quota_terms { Terms }
import ./study { Study, empty_draft, researcher }
import ./wordings { worded }

// The ids of its choices.
pub const young = 1
pub const elderly = 2
pub const north = 3
pub const south = 4
pub const green = 5
pub const black = 6
pub const milk = 7
pub const sugar = 8
pub const lemon = 9

// Rae writes a survey that holds places for ten minutes.
pub fn tea_draft(caps: [Terms]) -> Study {
  study = empty_draft(researcher("rae"))
  for wording in [
    worded("Age?", :screening, young, ["Young", "Elderly"]),
    worded("Region?", :screening, north, ["North", "South"]),
    worded("Which tea?", :single, green, ["Green", "Black"]),
    worded("With what?", :multiple, milk, ["Milk", "Sugar", "Lemon"]),
  ] {
    study.add_question(wording)
  }

  for terms in caps { study.add_quota(terms) }
  study
}

pub fn tea_study(caps: [Terms]) -> Study { tea_draft(caps).published() }
