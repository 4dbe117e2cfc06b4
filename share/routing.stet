// Conditions, which decide who is asked each main question.
import ./questionnaire { Question, main_questions, meets, screening_questions }

// Returns the main questions that someone with these picks is asked, in order.
pub fn asked_questions(questions: [Question], picks: [Int]) -> List<Question> {
  main_questions(questions).filter(question => meets(question.condition, questions, picks))
}

// Erases the answer to each question that isn't asked. That can skip another, so it goes on until
// there's none to erase. `screening` has any screening answers that aren't among the picks.
pub fn without_skipped(questions: [Question], picks: [Int], screening: [Int] = []) -> List<Int> {
  var kept = picks.list()
  loop {
    count = kept.size
    for question in questions {
      if question.condition.is_empty() { continue }
      if not meets(question.condition, questions, screening + copy kept) {
        kept = kept.filter(pick => not question.offers(pick))
      }
    }

    if kept.size == count { return kept }
  }
}

// Returns the questions that the condition of a main question at this position may name.
pub fn nameable_questions(questions: [Question], position: Size) -> List<Question> {
  screening_questions(questions) + main_questions(questions[..position])
}

// Says who is asked, as in: Asked only if “Age?” is “Young”, and “With?” includes “Milk” or “Sugar”
pub fn describe_condition(questions: [Question], condition: [Int]) -> Text {
  if condition.is_empty() { return "Everyone is asked" }

  parts = (screening_questions(questions) + main_questions(questions)).filter_map(question => {
    labels = question.chosen(condition).map(choice => "“{choice.label}”")
    verb = if question.kind is :multiple { "includes" } else { "is" }
    if labels.is_empty() { none } else { some("“{question.prompt}” {verb} {labels.join(" or ")}") }
  })

  "Asked only if {parts.join(", and ")}"
}
