// Conditions, which decide who is asked each main question.
import ./questionnaire { Question, main_questions, meets, screening_questions }

// What claims mean by "asked". A skipped question has no answer, so it meets no condition.
pub spec fn is_asked(
  question: Question,
  questions: [Question],
  screening: [Int],
  answers: [Int],
) -> Bool {
  every named in questions {
    if any choice in named.choices { question.condition.has(choice.id) } {
      any choice in named.choices {
        question.condition.has(choice.id) and (screening.has(choice.id) or answers.has(choice.id))
      }
    }
  }
}

// Whether a pick is for a question that isn't asked.
pub spec fn is_skipped(id: Int, questions: [Question], screening: [Int], answers: [Int]) -> Bool {
  any question in questions {
    question.offers(id) and not is_asked(question, questions, screening, answers)
  }
}

// Returns the main questions that someone with these picks is asked, in order.
pub fn asked_questions(questions: [Question], picks: [Int]) -> List<Question> {
  main_questions(questions).filter(question => meets(question.condition, questions, picks))
}

// Erases the answer to each question that isn't asked. That can skip another, so it goes on until
// there's none to erase. `screening` has any screening answers that aren't among the picks.
pub fn without_skipped(questions: [Question], picks: [Int], screening: [Int] = []) -> List<Int> {
  claim every id: Int {
    result.has(id) == (picks.has(id) and not is_skipped(id, questions, screening, result))
  }

  claim result == picks or any id in picks { not result.has(id) }
  claim every question in questions {
    is_asked(question, questions, screening, result)
      or every choice in question.choices { not result.has(choice.id) }
  }

  var kept = picks.list()
  loop {
    invariant erases_only_skipped(questions, screening, picks, kept)

    var is_settled = true
    for at, question in questions {
      invariant erases_only_skipped(questions, screening, picks, kept)
      invariant not is_settled or every earlier in questions[..at] {
        is_asked(earlier, questions, screening, kept) or every id in kept { not earlier.offers(id) }
      }

      if question.condition.is_empty() or not kept.any(pick => question.offers(pick)) { continue }
      if meets(question.condition, questions, screening + copy kept) { continue }
      spec before = kept
      kept = kept.filter(pick => not question.offers(pick))
      proof erasing_asks_no_more(questions, screening, before, kept)
      is_settled = false
    }

    if is_settled { return kept }
  }
}

spec fn erases_only_skipped(
  questions: [Question],
  screening: [Int],
  picks: [Int],
  kept: [Int],
) -> Bool {
  (kept == picks or any id in picks { not kept.has(id) }) and every id: Int {
    if kept.has(id) {
      picks.has(id)
    } else {
      not picks.has(id) or is_skipped(id, questions, screening, kept)
    }
  }
}

proof fn erasing_asks_no_more(
  questions: [Question],
  screening: [Int],
  before: [Int],
  after: [Int],
) {
  require every id in after { before.has(id) }
  claim every question in questions {
    if is_asked(question, questions, screening, after) {
      is_asked(question, questions, screening, before)
    }
  }
}

// Returns the questions that the condition of a main question at this position may name.
pub fn nameable_questions(questions: [Question], position: Size) -> List<Question> {
  screening_questions(questions) + main_questions(questions[..position])
}

// Says who is asked, as in: Asked only if “Age?” is “Young”, and “With?” includes “Milk” or “Sugar”
pub fn describe_condition(questions: [Question], condition: [Int]) -> Text {
  if condition.is_empty() { return "Everyone is asked" }

  parts = (screening_questions(questions) + main_questions(questions)).filter_map(question => {
    labels = question.chosen(condition).map(choice => "“{choice.label}”")
    verb = if question.kind is :multiple { "includes" } else { "is" }
    if labels.is_empty() { none } else { some("“{question.prompt}” {verb} {labels.join(" or ")}") }
  })

  "Asked only if {parts.join(", and ")}"
}
