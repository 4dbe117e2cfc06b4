// Saves the answers to main questions, and remembers each change until it's known to be saved.
import ../../share/questionnaire { ChoiceIds, Question }
import ../../src/taking { Sitting }

// The hold is named by its deadline.
data Change {
  number: Int,
  survey_id: Text,
  hold: Moment,
  question: Question,
  picks: ChoiceIds,
  is_refused: Bool = false,
}

// This has just the last change to each question. It outlasts the screen, as a save can.
var unsaved: List<Change> = []
var changes_made = 0

pub action save_answer(survey_id: Text, hold: Moment, question: Question, picks: ChoiceIds) {
  overlap if running

  @changes_made += 1
  number = @changes_made
  @unsaved.retain(it => it.survey_id != survey_id or it.question.id != question.id)
  @unsaved.push(Change { number, survey_id, hold, question, picks })
  await Server.taking.answer(survey_id, question.id, picks) catch error {
    for edit change in @unsaved {
      if change.number == number { change.is_refused = error.kind is not :uncertain }
    }

    fail error
  }

  @unsaved.retain(it => it.number != number)
}

// Once time has run out the saved answers are final, so they settle any change that had no reply.
pub fn questions_with_lost_changes(sitting: Sitting) -> List<Question> {
  @unsaved
    .filter(it => it.survey_id == sitting.id)
    .filter(
      it => it.is_refused or it.question.chosen(it.picks) != it.question.chosen(sitting.picks)
    )
    .map(it => copy it.question)
}

// Forgets what was lost when a new hold begins, or its respondent moves on from being told.
pub view LostChangeUpkeep(sitting: Sitting) {
  live stage = sitting.stage

  task forget {
    restart on @stage

    match @stage {
      some(:holding(until)) => @unsaved.retain(it => it.survey_id != sitting.id or it.hold == until)
      // Back waits for a save, so this can be drawn for an instant after they've left, unseen.
      some(:timed_out) if Window.address().contains(sitting.id) => {
        id = copy sitting.id
        on_exit(() => @unsaved.retain(it => it.survey_id != id))
        await sleep(forever)
      }
      else => {}
    }
  }
}
