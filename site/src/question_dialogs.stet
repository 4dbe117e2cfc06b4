// The dialogs that add a question and edit one.
import editing { Draft }
import widgets/dialog
import ../../share/questionnaire { Kind, Question, Wording }
import ../../src/questions
import ./choice_fields { ChoiceFields, new_choice_id }
import ./layout { DialogButtons, Field }

pub view NewQuestionDialog(survey_id: Text, kind: Kind, on.close) {
  var first_ids = [new_choice_id(), new_choice_id()]
  var draft = Draft<Wording>.blank().preset((edit new) => {
    new.kind.set(kind)
    for id in @first_ids { new.choices.add().id.set(id) }
  })

  <dialog.Dialog aria-label="New question" on.close={on.close()}>
    <h2>"New question"</h2>
    <form
      edits={edit @draft}
      key={survey_id}
      on.submit={
        await Server.questions.add(survey_id, form)
        on.close()
      }
    >
      <WordingFields wording={edit @draft}/>
      <DialogButtons accept="Add question" on.cancel={on.close()}/>
    </form>
  </dialog.Dialog>
}

pub view EditQuestionDialog(survey_id: Text, question: Question, on.close) {
  var draft = Draft.of(question.wording())

  <dialog.Dialog aria-label="Edit question" on.close={on.close()}>
    <h2>"Edit question"</h2>
    <form
      edits={edit @draft}
      key={question.id}
      on.submit={
        await Server.questions.update(survey_id, question.id, form)
        on.close()
      }
    >
      <WordingFields wording={edit @draft}/>
      <DialogButtons accept="Save" on.cancel={on.close()}/>
    </form>
  </dialog.Dialog>
}

view WordingFields(edit wording: Draft<Wording>) {
  <Field label="Question" value={edit @wording.prompt} required autofocus/>
  <label>
    "Kind"
    <select value={edit @wording.kind}>
      for kind in Kind.all { <option value={kind.name}>{kind.label}</option> }
    </select>
  </label>
  <ChoiceFields wording={edit @wording}/>
}
