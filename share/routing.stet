// Conditions, which decide who is asked each main question.
import ./questionnaire { Question, main_questions, screening_questions }

// Returns the questions that the condition of a main question at this position may name.
pub fn nameable_questions(questions: [Question], position: Size) -> List<Question> {
  screening_questions(questions) + main_questions(questions[..position])
}

// Says who is asked, as in: Asked only if “Age?” is “Young”, and “With?” includes “Milk” or “Sugar”
pub fn describe_condition(questions: [Question], condition: [Int]) -> Text {
  if condition.is_empty() { return "Everyone is asked" }

  parts = (screening_questions(questions) + main_questions(questions)).filter_map(question => {
    labels = question.chosen(condition).map(choice => "“{choice.label}”")
    verb = if question.kind is :multiple { "includes" } else { "is" }
    if labels.is_empty() { none } else { some("“{question.prompt}” {verb} {labels.join(" or ")}") }
  })

  "Asked only if {parts.join(", and ")}"
}
