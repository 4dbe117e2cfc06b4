// The two steps of taking a survey.
import ../../share/routing { asked_questions }
import ../../src/taking { Sitting }
import ./answer_saving { all_questions, picks_to_show }
import ./hold_timer { HoldTimer }
import ./question_field { QuestionField, QuestionFields }

pub view ScreeningForm(sitting: Sitting, on.close) {
  var picks: List<Int> = sitting.picks

  <form
    on.submit={
      _ = await Server.taking.screen(sitting.id, @picks)
      await on.close()
    }
  >
    <p class="alert" class.warning={sitting.stage is some(:holding(_))}>
      if sitting.stage is some(:holding(_)) {
        "Your time is still running. If your new answers put you in a group that's full, you'll lose your place."
      } else {
        "First, a little about you. If there's room, we'll hold your place for {sitting.details.hold_minutes.with_noun("minute", "minutes")} while you answer the rest."
      }
      " If your answers mean that you don't qualify, you can't try again."
    </p>
    <QuestionFields questions={sitting.screening_questions} picks={edit @picks}/>
    <footer>
      if sitting.stage is not none {
        <button type="button" on.click={on.close()}>"Cancel"</button>
      }
      <button class="primary">"Continue"</button>
    </footer>
  </form>
}

pub view MainForm(sitting: Sitting, until: Moment, children: view()) {
  live picks = picks_to_show(sitting)
  live asked = asked_questions(all_questions(sitting), @picks)
  live answered = @asked.count(question => question.is_answered(@picks))

  <HoldTimer until={until} answered={@answered} total={@asked.size}/>
  <form on.submit={await Server.taking.finish(sitting.id, @picks)}>
    if @asked.is_empty() {
      <p class="empty">"There's nothing more to answer. Press Finish to be counted."</p>
    }
    for question in @asked {
      <QuestionField
        question={question}
        picks={@picks}
        on.answer={answer_saving.save_answer(sitting.id, until, question, value)}
      />
    }
    <footer>
      children()
      <button class="primary">"Finish"</button>
    </footer>
  </form>
}
