// Multiple-choice questions. Someone's answers are their `picks`, the ids of the choices they made.

pub type Prompt = Text
  where not it.is_blank() and it.char_count() <= 300, "Enter a question of up to 300 characters."

pub type Label = Text
  where not it.is_blank() and it.char_count() <= 100, "Enter a choice of up to 100 characters."

// No two choices in a survey have the same id, even in different questions. An exclusive one can't
// be given along with another.
pub data Choice { key id: Int, label: Label, is_exclusive: Bool = false }

pub const max_choices = 20

pub type Choices = List<Choice> where 2 <= it.size <= max_choices, "Give from 2 to 20 choices."

pub const max_questions = 50

// The server searches such a list while other writers wait, so a caller can't make it any longer.
pub type ChoiceIds = List<Int>
  where it.size <= max_questions * max_choices, "No survey has that many choices."

// A screening question comes before a respondent has a place, and takes one choice.
pub table Kind | label: Str {
  screening    | "Screening"
  single       | "Choose one"
  multiple     | "Choose all that apply"
}

pub data Question {
  key id: Text,
  prompt: Prompt,
  kind: Kind,
  choices: Choices,
  condition: ChoiceIds = [],  // The choices that are ticked under "Ask only if".
}

// The part of a question that its researcher types.
pub data Wording { prompt: Prompt, kind: Kind, choices: Choices, condition: ChoiceIds = [] }

// Only a question that takes several choices keeps its exclusive marks.
pub fn Question.new(id: Str, wording: Wording) -> Question {
  choices = wording.choices.map(choice => Choice {
    ..choice,
    is_exclusive: choice.is_exclusive and wording.kind is :multiple,
  })

  Question { id, prompt: wording.prompt, kind: wording.kind, choices, condition: wording.condition }
}

pub fn Question.wording(self) -> Wording {
  Wording { prompt: @prompt, kind: @kind, choices: @choices, condition: @condition }
}

pub fn Question.offers(self, choice_id: Int) -> Bool {
  @choices.any(choice => choice.id == choice_id)
}

pub fn Question.has_label(self, label: Str) -> Bool {
  @choices.any(choice => choice.label == label)
}

// Returns those of its choices whose ids are listed.
pub fn Question.chosen(self, ids: [Int]) -> List<Choice> {
  @choices.filter(choice => ids.has(choice.id))
}

pub fn Question.is_answered(self, picks: [Int]) -> Bool {
  spec picked = @choices.count(choice => picks.has(choice.id))
  claim result == if @kind is :multiple { picked >= 1 } else { picked == 1 }

  count = @chosen(picks).size
  count == 1 or (count > 1 and @kind is :multiple)
}

// Returns `picks`, with `answer` in place of what they had for this question.
pub fn Question.with_answer(self, picks: [Int], answer: [Int]) -> List<Int> {
  claim every id: Int {
    result.has(id) == if @offers(id) { answer.has(id) } else { picks.has(id) }
  }

  picks.filter(pick => not @offers(pick)) + @chosen(answer).map(choice => choice.id)
}

// Whether, for each question that has a ticked choice, one of those is among the picks.
pub fn meets(ticked: [Int], questions: [Question], picks: [Int]) -> Bool {
  claim result == every question in questions {
    if any choice in question.choices { ticked.has(choice.id) } {
      any choice in question.choices { ticked.has(choice.id) and picks.has(choice.id) }
    }
  }

  ticked.is_empty() or questions.all(question => {
    named = question.chosen(ticked)
    named.is_empty() or named.any(choice => picks.has(choice.id))
  })
}

pub fn screening_questions(questions: [Question]) -> List<Question> {
  questions.filter(question => question.kind is :screening)
}

pub fn main_questions(questions: [Question]) -> List<Question> {
  questions.filter(question => question.kind is not :screening)
}

// Returns the picks that answer these questions, once each.
pub fn picks_for(questions: [Question], picks: [Int]) -> List<Int> {
  claim every id: Int {
    result.has(id) == (picks.has(id) and any question in questions { question.offers(id) })
  }

  claim every question in questions { question.is_answered(result) == question.is_answered(picks) }

  questions.flat_map(question => question.chosen(picks)).map(choice => choice.id)
}
