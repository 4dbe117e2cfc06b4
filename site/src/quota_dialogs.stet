// The dialogs that add quotas and edit one.
import editing { Draft }
import ../../share/questionnaire { screening_questions }
import ../../share/quota_terms { Quota, Terms, describe_group }
import ../../src/quotas
import ../../src/surveys { Design }
import ./layout { DialogButtons, Field, FormDialog }

pub view NewQuotaDialog(survey: Design, on.close) {
  var draft = Draft<Terms>.blank()

  <FormDialog title="New quota" on.close={on.close()}>
    <form
      edits={edit @draft}
      key={survey.id}
      on.submit={
        await Server.quotas.add(survey.id, form)
        on.close()
      }
    >
      <TermsFields survey={survey} terms={edit @draft}/>
      <DialogButtons accept="Add quota" on.cancel={on.close()}/>
    </form>
  </FormDialog>
}

pub view SplitDialog(survey: Design, on.close) {
  <FormDialog title="A quota for each answer" on.close={on.close()}>
    <form
      on.submit={
        await Server.quotas.split(survey.id, form)
        on.close()
      }
    >
      <label>
        "Screening question"
        <select name="question_id">
          for question in screening_questions(survey.questions) {
            <option value={question.id}>{question.prompt}</option>
          }
        </select>
      </label>
      <Field label="Cap for each answer" name="cap" inputmode="numeric" required/>
      <DialogButtons accept="Add quotas" on.cancel={on.close()}/>
    </form>
  </FormDialog>
}

pub view EditQuotaDialog(survey: Design, quota: Quota, on.close) {
  var draft = Draft.of(quota.terms())

  <FormDialog title="Edit quota" on.close={on.close()}>
    <form
      edits={edit @draft}
      key={quota.id}
      on.submit={
        await Server.quotas.update(survey.id, quota.id, form)
        on.close()
      }
    >
      <TermsFields survey={survey} terms={edit @draft}/>
      <DialogButtons accept="Save" on.cancel={on.close()}/>
    </form>
  </FormDialog>
}

view TermsFields(survey: Design, edit terms: Draft<Terms>) {
  live group = describe_group(survey.questions, @terms.choice_ids.value() else [])

  <Field label="Name" value={edit @terms.name} required autofocus/>
  <Field
    label="Cap"
    inputmode="numeric"
    placeholder="0 keeps this group out"
    value={edit @terms.cap}
    required
  />
  for question in screening_questions(survey.questions) if survey.status is :draft {
    <fieldset class="conditions">
      <legend>{question.prompt}</legend>
      for choice in question.choices {
        <label>
          <input type="checkbox" value={choice.id} checked={edit @terms.choice_ids}/>
          {choice.label}
        </label>
      }
    </fieldset>
  }
  <p class="alert primary" role="status">"Who counts: {@group}"</p>
}
