// The dialogs that add a question and edit one.
import editing { Draft }
import ../../share/questionnaire { Kind, Question, Wording }
import ../../share/routing { describe_condition, nameable_questions }
import ../../src/questions
import ../../src/surveys { Design }
import ./choice_boxes { ChoiceBoxes }
import ./choice_fields { ChoiceFields, new_choice_id }
import ./layout { DialogButtons, Field, FormDialog }

pub view NewQuestionDialog(survey: Design, kind: Kind, on.close) {
  var first_ids = [new_choice_id(), new_choice_id()]
  var draft = Draft<Wording>.blank().preset((edit new) => {
    new.kind.set(kind)
    for id in @first_ids { new.choices.add().id.set(id) }
  })

  <FormDialog title="New question" on.close={on.close()}>
    <form
      class="question-form"
      edits={edit @draft}
      key={survey.id}
      on.submit={
        await Server.questions.add(survey.id, form)
        on.close()
      }
    >
      <div class="stack fields">
        <WordingFields wording={edit @draft}/>
        <ConditionFields
          nameable={nameable_questions(survey.questions, survey.questions.size)}
          wording={edit @draft}
        />
      </div>
      <DialogButtons accept="Add question" on.cancel={on.close()}/>
    </form>
  </FormDialog>
}

pub view EditQuestionDialog(survey: Design, question: Question, on.close) {
  var draft = Draft.of(question.wording())

  <FormDialog title="Edit question" on.close={on.close()}>
    <form
      class="question-form"
      edits={edit @draft}
      key={question.id}
      on.submit={
        await Server.questions.update(survey.id, question.id, form)
        on.close()
      }
    >
      <div class="stack fields">
        <WordingFields wording={edit @draft}/>
        <ConditionFields nameable={nameable_by(question, survey)} wording={edit @draft}/>
      </div>
      <DialogButtons accept="Save" on.cancel={on.close()}/>
    </form>
  </FormDialog>
}

view WordingFields(edit wording: Draft<Wording>) {
  fn drop_marks() {
    for i in 0..@wording.choices.size { @wording.choices[i].is_exclusive.set(false) }
  }

  <Field label="Question" value={edit @wording.prompt} required autofocus/>
  <label>
    "Kind"
    <select value={edit @wording.kind} on.change={drop_marks()}>
      for kind in Kind.all { <option value={kind.name}>{kind.label}</option> }
    </select>
  </label>
  <ChoiceFields wording={edit @wording}/>
}

// A screening question may be about to become a main one, which can't name itself.
fn nameable_by(question: Question, survey: Design) -> List<Question> {
  position = survey.questions.find_where(it => it.id == question.id) else return []
  nameable_questions(survey.questions, position).filter(it => it.id != question.id)
}

view ConditionFields(nameable: [Question], edit wording: Draft<Wording>) {
  live ticked = @wording.condition.value() else []

  // A screening question can't be saved with ticks, so their boxes stay until they're cleared.
  if not @ticked.is_empty()
      or (@wording.kind.value() is not some(:screening) and not nameable.is_empty()) {
    <fieldset class="stack">
      <legend><strong>"Ask only if"</strong></legend>
      <small class="muted">
        "They gave at least one of the ticked choices, in each question that has a tick."
      </small>
      <ChoiceBoxes questions={nameable} choice_ids={edit @wording.condition}/>
    </fieldset>
    <p class="alert primary condition" role="status">{describe_condition(nameable, @ticked)}</p>
  }
}
