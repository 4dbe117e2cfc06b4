// A short survey, with whichever quotas a scene asks for.
import /share/quota_terms { Terms }
import ../questions
import ../quotas
import ./study { Study, new_draft, researcher }
import ./wordings { worded }

// The ids of its choices.
pub const young = 1
pub const elderly = 2
pub const north = 3
pub const south = 4
pub const green = 5
pub const black = 6
pub const milk = 7
pub const sugar = 8
pub const lemon = 9

// Rae writes a survey that holds places for ten minutes.
pub fn tea_draft(caps: [Terms]) -> Study {
  rae = researcher("rae")
  id = new_draft(rae)
  for wording in [
    worded("Age?", :screening, young, ["Young", "Elderly"]),
    worded("Region?", :screening, north, ["North", "South"]),
    worded("Which tea?", :single, green, ["Green", "Black"]),
    worded("With what?", :multiple, milk, ["Milk", "Sugar", "Lemon"]),
  ] {
    rae.send(Server.questions.add(id, wording))
  }

  for terms in caps { rae.send(Server.quotas.add(id, terms)) }
  Study { rae, id }
}

pub fn tea_study(caps: [Terms]) -> Study { tea_draft(caps).published() }
