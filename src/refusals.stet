// Why a respondent's request is refused, and what they're told.
import calls
import server/backend { User }
import ../share/questionnaire { Question, meets }
import ../share/routing { asked_questions, is_asked }
import ./access
import ./census { saved_picks }
import ./response { Response, Stage }
import ./survey { Survey }

// ## By where they stand

pub type Request =
  | get_places  // screening, or checking again
  | use_hold    // answering a main question, or Finish
  | finish_now

pub table Refusal  | message: Str {
  not_screened     | "Answer the screening questions first."
  already_finished | "You've already finished this survey."
  not_qualified    | "You don't qualify for this survey."
  no_place         | "You don't have a place in this survey."
  has_place        | "You have a place, so check your answers and press Finish."
  ran_out          | "Your time ran out, so your place was released."
  no_tries         | "You have no tries left."
  has_closed       | "This survey has closed."
}

// The first row that fits decides.
pub table refusal_for(request: Request, stage: Stage, has_tries: Bool, is_open: Bool) -> Refusal? {
  _                          | :screened_out | _     | _     => :not_qualified

  // A second "Finish now" is from another tab, and they have what they pressed it for.
  :finish_now                | :finished(_)  | _     | _     => none
  _                          | :finished(_)  | _     | _     => :already_finished

  // A holder may carry on, even on their last hold or in a closed survey. They have to use Finish,
  // which checks the answers on their screen.
  :finish_now                | :holding(_)   | _     | _     => :has_place
  _                          | :holding(_)   | _     | _     => none

  // Nobody below has a hold. Those who ask for places are told if they can't have any.
  :get_places or :finish_now | _             | false | _     => :no_tries
  :get_places                | _             | _     | true  => none
  :get_places                | _             | _     | false => :has_closed
  :finish_now                | :timed_out    | _     | true  => none
  :finish_now                | :timed_out    | _     | false => :has_closed

  // The rest pressed a button on a page that's out of date, so they're told what it missed.
  _                          | :timed_out    | _     | _     => :ran_out
  _                          | :turned_away  | _     | _     => :no_place
  _                          | :left         | _     | _     => :not_screened
}

pub fn Refusal.error(self) -> calls.CallError { calls.invalid(@message) }

// ## By their answers

pub fn check_complete(user: User, survey: Survey, mine: Response) {
  claim if succeeds {
    (screening, answers) = (saved_picks(mine.screening), saved_picks(mine.answers))
    every question in survey.questions {
      question.kind is :screening
        or question.is_answered(answers)
        or not is_asked(question, survey.questions, screening, answers)
    }
  }

  picks = access.all_own_picks(user, mine)
  check_answered(asked_questions(survey.questions, picks), access.own_picks(user, mine.answers))
  prove every question in survey.questions {
    is_asked(question, survey.questions, saved_picks(mine.screening), saved_picks(mine.answers))
      == meets(question.condition, survey.questions, picks)
  }
}

pub fn check_answered(questions: [Question], picks: [Int]) {
  claim succeeds == every question in questions { question.is_answered(picks) }

  for question in questions {
    if not question.is_answered(picks) {
      fail calls.invalid("Choose an answer to “{question.prompt}”")
    }
  }
}

pub fn check_choices_combine(question: Question, picks: [Int]) {
  chosen = question.chosen(picks)
  if chosen.size <= 1 { return }
  if question.kind is not :multiple {
    fail calls.invalid("Choose just one answer to “{question.prompt}”")
  }

  if chosen.first_where(choice => choice.is_exclusive) is some(exclusive) {
    fail calls.invalid("“{exclusive.label}” can't be chosen along with another answer.")
  }
}
