// Quotas, and who counts in each.
import ./questionnaire { Question }

// This has room for any choice's label.
pub type QuotaName = Text
  where not it.is_blank() and it.char_count() <= 100, "Enter a name of up to 100 characters."

pub type Cap = Int where 0 <= it <= 100_000, "Choose a cap from 0 to 100,000."

// A quota that names no choices counts everyone.
pub data Quota { key id: Text, name: QuotaName, cap: Cap, choice_ids: List<Int> }

// The part of a quota that its researcher sets.
pub data Terms { name: QuotaName, cap: Cap, choice_ids: List<Int> = [] }

pub fn Quota.new(id: Str, terms: Terms) -> Quota {
  Quota { id, name: terms.name, cap: terms.cap, choice_ids: terms.choice_ids }
}

pub fn Quota.terms(self) -> Terms { Terms { name: @name, cap: @cap, choice_ids: @choice_ids } }

// Someone matches a quota if, for each question that it names choices of, they picked one of those.
pub fn Quota.matches(self, questions: [Question], picks: [Int]) -> Bool {
  questions.all(question => {
    named = question.chosen(@choice_ids)
    named.is_empty() or named.any(choice => picks.has(choice.id))
  })
}

// Says who counts, as in "18–34 and (North or South)".
pub fn describe_group(questions: [Question], choice_ids: [Int]) -> Text {
  conditions = questions.map(it => it.chosen(choice_ids)).filter(it => not it.is_empty())
  if conditions.is_empty() { return "Everyone" }

  parts = conditions.map(choices => {
    either = choices.map(choice => Text(choice.label)).join(" or ")
    if choices.size > 1 and conditions.size > 1 { "({either})" } else { either }
  })

  parts.join(" and ")
}
