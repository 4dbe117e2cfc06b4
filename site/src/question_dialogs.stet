// The dialogs that add a question and edit one.
import editing { Draft }
import ../../share/questionnaire { Kind, Question, Wording }
import ../../src/questions
import ./choice_fields { ChoiceFields, new_choice_id }
import ./layout { DialogButtons, Field, FormDialog }

pub view NewQuestionDialog(survey_id: Text, kind: Kind, on.close) {
  var first_ids = [new_choice_id(), new_choice_id()]
  var draft = Draft<Wording>.blank().preset((edit new) => {
    new.kind.set(kind)
    for id in @first_ids { new.choices.add().id.set(id) }
  })

  <FormDialog title="New question" on.close={on.close()}>
    <form
      edits={edit @draft}
      key={survey_id}
      on.submit={
        await Server.questions.add(survey_id, form)
        on.close()
      }
    >
      <WordingFields wording={edit @draft}/>
      <DialogButtons accept="Add question" on.cancel={on.close()}/>
    </form>
  </FormDialog>
}

pub view EditQuestionDialog(survey_id: Text, question: Question, on.close) {
  var draft = Draft.of(question.wording())

  <FormDialog title="Edit question" on.close={on.close()}>
    <form
      edits={edit @draft}
      key={question.id}
      on.submit={
        await Server.questions.update(survey_id, question.id, form)
        on.close()
      }
    >
      <WordingFields wording={edit @draft}/>
      <DialogButtons accept="Save" on.cancel={on.close()}/>
    </form>
  </FormDialog>
}

view WordingFields(edit wording: Draft<Wording>) {
  fn drop_marks() {
    for i in 0..@wording.choices.size { @wording.choices[i].is_exclusive.set(false) }
  }

  <Field label="Question" value={edit @wording.prompt} required autofocus/>
  <label>
    "Kind"
    <select value={edit @wording.kind} on.change={drop_marks()}>
      for kind in Kind.all { <option value={kind.name}>{kind.label}</option> }
    </select>
  </label>
  <ChoiceFields wording={edit @wording}/>
}
