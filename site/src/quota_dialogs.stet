// The dialogs that add quotas and edit one.
import editing { Draft }
import ../../share/questionnaire { screening_questions }
import ../../share/quota_terms { Quota, Terms, describe_group }
import ../../src/quotas
import ../../src/surveys { Design }
import ./choice_boxes { ChoiceBoxes }
import ./layout { DialogButtons, Field, FormDialog }

pub view NewQuotaDialog(survey: Design, on.close) {
  var draft = Draft<Terms>.blank()

  <FormDialog title="New quota" on.close={on.close()}>
    <form
      edits={edit @draft}
      key={survey.id}
      on.submit={
        await Server.quotas.add(survey.id, form)
        on.close()
      }
    >
      <TermsFields survey={survey} terms={edit @draft}/>
      <DialogButtons accept="Add quota" on.cancel={on.close()}/>
    </form>
  </FormDialog>
}

pub view SplitDialog(survey: Design, on.close) {
  <FormDialog title="A quota for each answer" on.close={on.close()}>
    <form
      on.submit={
        await Server.quotas.split(survey.id, form)
        on.close()
      }
    >
      <label>
        "Screening question"
        <select name="question_id">
          for question in screening_questions(survey.questions) {
            <option value={question.id}>{question.prompt}</option>
          }
        </select>
      </label>
      <Field label="Cap for each answer" name="cap" inputmode="numeric" required/>
      <ZeroCapWarning/>
      <DialogButtons accept="Add quotas" on.cancel={on.close()}/>
    </form>
  </FormDialog>
}

pub view EditQuotaDialog(survey: Design, quota: Quota, on.close) {
  var draft = Draft.of(quota.terms())

  // Publishing fixes who counts, even while this form is open.
  task restore_published_group {
    run while survey.status is not :draft and @draft.choice_ids.value() != quota.choice_ids

    @draft.choice_ids.set(quota.choice_ids)
  }

  <FormDialog title="Edit quota" on.close={on.close()}>
    <form
      edits={edit @draft}
      key={quota.id}
      on.submit={
        await Server.quotas.update(survey.id, quota.id, form)
        on.close()
      }
    >
      <TermsFields survey={survey} terms={edit @draft}/>
      <DialogButtons accept="Save" on.cancel={on.close()}/>
    </form>
  </FormDialog>
}

view TermsFields(survey: Design, edit terms: Draft<Terms>) {
  live group = describe_group(survey.questions, @terms.choice_ids.value() else [])

  <Field label="Name" value={edit @terms.name} required autofocus/>
  <Field label="Cap" inputmode="numeric" value={edit @terms.cap} required/>
  <ZeroCapWarning/>
  if survey.status is :draft {
    <ChoiceBoxes
      questions={screening_questions(survey.questions)}
      choice_ids={edit @terms.choice_ids}
    />
  }
  <p class="alert primary" role="status">"Who counts: {@group}"</p>
}

view ZeroCapWarning() {
  <small class="muted">"A cap of 0 keeps people out for good, even if you raise it later."</small>
}
