// The two steps of taking a survey.
import ../../share/questionnaire { Question }
import ../../share/routing { asked_questions, without_skipped }
import ../../src/taking { Sitting }
import ./answer_saving
import ./hold_timer { HoldTimer }
import ./question_field { QuestionField, QuestionFields }

pub view ScreeningForm(sitting: Sitting, on.close) {
  var picks: List<Int> = sitting.picks

  <form
    on.submit={
      _ = await Server.taking.screen(sitting.id, @picks)
      await on.close()
    }
  >
    <p class="alert" class.warning={sitting.stage is some(:holding(_))}>
      if sitting.stage is some(:holding(_)) {
        "Your time is still running. If your new answers put you in a group that's full, you'll lose your place."
      } else {
        "First, a little about you. If there's room, we'll hold your place for {sitting.details.hold_minutes.with_noun("minute", "minutes")} while you answer the rest."
      }
      " If your answers mean that you don't qualify, you can't try again."
    </p>
    <QuestionFields questions={sitting.screening_questions} picks={edit @picks}/>
    <footer>
      if sitting.stage is not none {
        <button type="button" on.click={on.close()}>"Cancel"</button>
      }
      <button class="primary">"Continue"</button>
    </footer>
  </form>
}

pub view MainForm(sitting: Sitting, until: Moment, children: view()) {
  live picks = with_pending_answers(sitting)
  live asked = asked_questions(all_questions(sitting), @picks)
  live answered = @asked.count(question => question.is_answered(@picks))

  <HoldTimer until={until} answered={@answered} total={@asked.size}/>
  <form on.submit={await Server.taking.finish(sitting.id, @picks)}>
    if @asked.is_empty() {
      <p class="empty">"There's nothing more to answer. Press Finish to be counted."</p>
    }
    for question in @asked {
      <QuestionField
        question={question}
        picks={@picks}
        on.answer={answer_saving.save_answer(sitting.id, until, question, value)}
      />
    }
    <footer>
      children()
      <button class="primary">"Finish"</button>
    </footer>
  </form>
}

// An answer shows at once, while it's still being saved.
fn with_pending_answers(sitting: Sitting) -> List<Int> {
  var picks: List<Int> = sitting.picks
  for call in Server.taking.answer.pending {
    if call.args.id != sitting.id { continue }
    question =
      sitting.main_questions.first_where(it => it.id == call.args.question_id) else continue
    picks = without_skipped(all_questions(sitting), question.with_answer(picks, call.args.picks))
  }

  picks
}

fn all_questions(sitting: Sitting) -> List<Question> {
  sitting.screening_questions + sitting.main_questions
}
