// The dialogs that add a question and edit one.
import editing { Draft }
import icons { Icon }
import widgets/dialog
import ../../share/questionnaire { Kind, Question, Wording, max_choices }
import ../../src/questions
import ./layout { DialogButtons, Field }

fn new_choice_id() -> Int { Random.below(1 << 50) }

pub view NewQuestionDialog(survey_id: Text, kind: Kind, on.close) {
  var first_ids = [new_choice_id(), new_choice_id()]
  var draft = Draft<Wording>.blank().preset((edit new) => {
    new.kind.set(kind)
    for id in @first_ids { new.choices.add().id.set(id) }
  })

  <dialog.Dialog aria-label="New question" on.close={on.close()}>
    <h2>"New question"</h2>
    <form
      edits={edit @draft}
      key={survey_id}
      on.submit={
        await Server.questions.add(survey_id, form)
        on.close()
      }
    >
      <WordingFields wording={edit @draft}/>
      <DialogButtons accept="Add question" on.cancel={on.close()}/>
    </form>
  </dialog.Dialog>
}

pub view EditQuestionDialog(survey_id: Text, question: Question, on.close) {
  var draft = Draft.of(question.wording())

  <dialog.Dialog aria-label="Edit question" on.close={on.close()}>
    <h2>"Edit question"</h2>
    <form
      edits={edit @draft}
      key={question.id}
      on.submit={
        await Server.questions.update(survey_id, question.id, form)
        on.close()
      }
    >
      <WordingFields wording={edit @draft}/>
      <DialogButtons accept="Save" on.cancel={on.close()}/>
    </form>
  </dialog.Dialog>
}

view WordingFields(edit wording: Draft<Wording>) {
  fn add_choice() {
    @wording.choices.add().id.set(new_choice_id())
    Window.focus("choice-{@wording.choices.size}")
  }

  <Field label="Question" value={edit @wording.prompt} required autofocus/>
  <label>
    "Kind"
    <select value={edit @wording.kind}>
      for kind in Kind.all { <option value={kind.name}>{kind.label}</option> }
    </select>
  </label>
  <fieldset class="choice-fields">
    <legend>"Choices"</legend>
    for i, _ in @wording.choices {
      <div class="choice-field">
        <div>
          <input
            id="choice-{i + 1}"
            aria-label="Choice {i + 1}"
            value={edit @wording.choices[i].label}
            required
          />
        </div>
        <button
          type="button"
          class="ghost icon"
          aria-label="Remove choice {i + 1}"
          disabled={@wording.choices.size <= 2}
          on.click={_ = @wording.choices.remove(i)}
        >
          <Icon name={icons.x}/>
        </button>
      </div>
    }
    <button
      type="button"
      class="small"
      disabled={@wording.choices.size >= max_choices}
      on.click={add_choice()}
    >
      <Icon name={icons.plus}/>
      "Add a choice"
    </button>
  </fieldset>
}
