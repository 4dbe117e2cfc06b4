// The smallest useful survey, for the tests that build a State by hand and start no server.
import /share/questionnaire { Question }
import /share/quota_terms { Quota }
import /share/survey_details { Details }
import ../survey { Survey }
import ./wordings { yes_or_no }

// Rae's open survey has one place for the young, who are those who pick 1.
pub fn tiny_survey() -> Survey {
  Survey {
    author_id: "rae",
    details: Details { title: "Tiny" },
    status: :open,
    questions: [
      Question("age", yes_or_no("Young?", :screening, 1, 2)),
      Question("milk", yes_or_no("Milk?", :single, 3, 4)),
    ],
    quotas: [
      Quota { id: "all", name: "All", cap: 5, choice_ids: [] },
      Quota { id: "young", name: "Young", cap: 1, choice_ids: [1] },
    ],
  }
}
