// Conditions, which decide who is asked each main question.
import ./questionnaire { Question, main_questions, screening_questions }

// Returns the questions that the condition of a main question at this position may name.
pub fn nameable_questions(questions: [Question], position: Size) -> List<Question> {
  screening_questions(questions) + main_questions(questions[..position])
}
