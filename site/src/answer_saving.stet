// Saves the answers to main questions, and keeps track of those that aren't saved. That takes two
// lists, for two jobs:
// - To show an answer at once, `Server.taking.answer.pending` has every call that's on its way, in
//   order. The order matters, as one change can erase another's answer. A call that fails drops
//   out, so the form goes back to what's saved.
// - To say what was lost when time runs out, `unsaved` has the last change to each question. One
//   that fails stays in it.
import ../../share/questionnaire { ChoiceIds, Question }
import ../../share/routing { without_skipped }
import ../../src/taking { ShownStage, Sitting }

// The hold is named by its deadline.
data Change {
  number: Int,
  survey_id: Text,
  hold: Moment,
  question: Question,
  picks: ChoiceIds,
  is_refused: Bool = false,
}

// This outlasts the screen, as a save can.
var unsaved: List<Change> = []
var changes_made = 0

pub action save_answer(survey_id: Text, hold: Moment, question: Question, picks: ChoiceIds) {
  overlap if running

  @changes_made += 1
  number = @changes_made
  @unsaved.retain(it => it.survey_id != survey_id or it.question.id != question.id)
  @unsaved.push(Change { number, survey_id, hold, question, picks })
  await Server.taking.answer(survey_id, question.id, picks) catch error {
    for edit change in @unsaved {
      if change.number == number { change.is_refused = error.kind is not :uncertain }
    }

    fail error
  }

  @unsaved.retain(it => it.number != number)
}

// Returns the saved picks, with the changes that are on their way.
pub fn picks_to_show(sitting: Sitting) -> List<Int> {
  var picks: List<Int> = sitting.picks
  for call in Server.taking.answer.pending {
    if call.args.id != sitting.id { continue }
    question =
      sitting.main_questions.first_where(it => it.id == call.args.question_id) else continue
    picks = without_skipped(all_questions(sitting), question.with_answer(picks, call.args.picks))
  }

  picks
}

pub fn all_questions(sitting: Sitting) -> List<Question> {
  sitting.screening_questions + sitting.main_questions
}

// Once time has run out the saved answers are final, so they settle any change that had no reply.
pub fn questions_with_lost_changes(sitting: Sitting) -> List<Question> {
  @unsaved
    .filter(it => it.survey_id == sitting.id)
    .filter(
      it => it.is_refused or it.question.chosen(it.picks) != it.question.chosen(sitting.picks)
    )
    .map(it => copy it.question)
}

// Forgets the lost changes once they're old news, which is when a new hold begins, or when the
// respondent moves on from being told. It runs for as long as a survey's screen shows one stage.
pub fn forget_lost_changes(survey_id: Text, stage: ShownStage?) {
  match stage {
    some(:holding(until)) => @unsaved.retain(it => it.survey_id != survey_id or it.hold == until)
    some(:timed_out) if not has_gone_elsewhere(survey_id) => {
      on_exit(() => @unsaved.retain(it => it.survey_id != survey_id))
      await sleep(forever)
    }
    else => {}
  }
}

// Back changes the window's address at once, but the survey's screen stays until its saves have
// ended. If one was too late, that screen says "Your time ran out" for an instant before it goes.
// Nobody can read that, so they haven't been told yet, and only the address shows the difference.
fn has_gone_elsewhere(survey_id: Str) -> Bool { not Window.address().contains(survey_id) }
