// A draft that shows a new researcher how overlapping quotas are set up.
import ../share/questionnaire { Choice, Kind, Label, Prompt, Question }
import ../share/quota_terms { Quota }
import ../share/survey_details { Details }
import ./survey { Survey }

pub const coffee_survey = Survey {
  author_id: "",
  details: Details {
    title: "Coffee habits",
    introduction: "Tell us how you drink your coffee, and help a small roaster plan its next blend.",
    hold_minutes: 10,
  },
  questions: [
    question(10, :screening, "How old are you?", ["Under 18", "18–34", "35–54", "55+"]),
    question(20, :screening, "Where do you live?", ["North", "Midlands", "South"]),
    question(30, :single, "How many cups do you drink on a typical day?", [
      "None", "One", "Two or three", "Four or more",
    ]),
    question(40, :multiple, "Where do you buy your coffee?", [
      "Supermarket", "Café", "Online", "From a roaster",
    ]),
    question(50, :single, "What matters most when you choose?", [
      "Taste", "Price", "Origin", "Convenience",
    ]),
  ],
  quotas: [
    Quota { id: "total", name: "Whole sample", cap: 40, choice_ids: [] },
    Quota { id: "minors", name: "Minors", cap: 0, choice_ids: [10] },
    Quota { id: "younger", name: "Younger adults", cap: 20, choice_ids: [11] },
    Quota { id: "older", name: "Older adults", cap: 20, choice_ids: [12, 13] },
    Quota { id: "south", name: "Southerners", cap: 12, choice_ids: [22] },
    Quota { id: "young-south", name: "Young southerners", cap: 5, choice_ids: [11, 22] },
  ],
}

// Its choices' ids count up from `first_id`.
fn question(first_id: Int, kind: Kind, prompt: Prompt, labels: [Label]) -> Question {
  choices = List.filled_by(labels.size, i => Choice { id: first_id + i, label: labels[i] })
  Question { id: "example-{first_id}", prompt, kind, choices }
}
