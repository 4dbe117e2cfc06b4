// Quotas, and who counts in each.
import ./questionnaire { ChoiceIds, Question, meets, screening_questions }

// This has room for any choice's label.
pub type QuotaName = Text
  where not it.is_blank() and it.char_count() <= 100, "Enter a name of up to 100 characters."

pub type Cap = Int where 0 <= it <= 100_000, "Choose a cap from 0 to 100,000."

// A quota that names no choices counts everyone.
pub data Quota { key id: Text, name: QuotaName, cap: Cap, choice_ids: ChoiceIds }

// The part of a quota that its researcher sets.
pub data Terms { name: QuotaName, cap: Cap, choice_ids: ChoiceIds = [] }

pub fn Quota.new(id: Str, terms: Terms) -> Quota {
  Quota { id, name: terms.name, cap: terms.cap, choice_ids: terms.choice_ids }
}

pub fn Quota.terms(self) -> Terms { Terms { name: @name, cap: @cap, choice_ids: @choice_ids } }

// Someone matches a quota if, for each question that it names choices of, they picked one of those.
pub fn Quota.matches(self, questions: [Question], picks: [Int]) -> Bool {
  claim result == every question in questions {
    if any choice in question.choices { @choice_ids.has(choice.id) } {
      any choice in question.choices { @choice_ids.has(choice.id) and picks.has(choice.id) }
    }
  }

  meets(@choice_ids, questions, picks)
}

// Adds who counts if another quota has the same name, as after splitting by two yes-or-no
// questions.
pub fn Quota.full_name(self, quotas: [Quota], questions: [Question]) -> Text {
  has_namesake = quotas.any(other => other.id != @id and other.name == @name)
  if has_namesake { "{@name} ({describe_group(questions, @choice_ids)})" } else { @name }
}

// Says who counts, as in "18–34 and (North or South)".
pub fn describe_group(questions: [Question], choice_ids: [Int]) -> Text {
  screening = screening_questions(questions)
  deciding = screening.filter(question => not question.chosen(choice_ids).is_empty())
  if deciding.is_empty() { return "Everyone" }

  parts = deciding.map(question => {
    labels = question.chosen(choice_ids).map(choice => Text(choice.label))

    // An answer such as "Yes" says nothing without its question, if another question has it too.
    is_ambiguous = labels.any(label => screening.count(it => it.has_label(label)) > 1)
    either = if is_ambiguous {
      "{question.prompt} {labels.join(" or ")}"
    } else {
      labels.join(" or ")
    }

    if deciding.size > 1 and (labels.size > 1 or is_ambiguous) { "({either})" } else { either }
  })

  parts.join(" and ")
}
