// The dialogs that add quotas and edit one.
import editing { Draft }
import ../../share/questionnaire { screening_questions }
import ../../share/quota_terms { Quota, Terms, describe_group }
import ../../src/quotas
import ../../src/surveys { Design }
import ./layout { DialogButtons, Field, FormDialog }

pub view NewQuotaDialog(survey: Design, on.close) {
  var draft = Draft<Terms>.blank()

  <FormDialog title="New quota" on.close={on.close()}>
    <form
      edits={edit @draft}
      key={survey.id}
      on.submit={
        await Server.quotas.add(survey.id, form)
        on.close()
      }
    >
      <TermsFields survey={survey} terms={edit @draft}/>
      <DialogButtons accept="Add quota" on.cancel={on.close()}/>
    </form>
  </FormDialog>
}

pub view SplitDialog(survey: Design, on.close) {
  <FormDialog title="A quota for each answer" on.close={on.close()}>
    <form
      on.submit={
        await Server.quotas.split(survey.id, form)
        on.close()
      }
    >
      <label>
        "Screening question"
        <select name="question_id">
          for question in screening_questions(survey.questions) {
            <option value={question.id}>{question.prompt}</option>
          }
        </select>
      </label>
      <Field label="Cap for each answer" name="cap" inputmode="numeric" required/>
      <ZeroCapWarning/>
      <DialogButtons accept="Add quotas" on.cancel={on.close()}/>
    </form>
  </FormDialog>
}

pub view EditQuotaDialog(survey: Design, quota: Quota, on.close) {
  var draft = Draft.of(quota.terms())

  // Publishing fixes who counts, even while this form is open.
  task restore_published_group {
    run while survey.status is not :draft and @draft.choice_ids.value() != quota.choice_ids

    @draft.choice_ids.set(quota.choice_ids)
  }

  <FormDialog title="Edit quota" on.close={on.close()}>
    <form
      edits={edit @draft}
      key={quota.id}
      on.submit={
        await Server.quotas.update(survey.id, quota.id, form)
        on.close()
      }
    >
      <TermsFields survey={survey} terms={edit @draft}/>
      <DialogButtons accept="Save" on.cancel={on.close()}/>
    </form>
  </FormDialog>
}

view TermsFields(survey: Design, edit terms: Draft<Terms>) {
  live ticked = @terms.choice_ids.value() else []
  live asked = screening_questions(survey.questions)
  live offered = @ticked.filter(id => @asked.any(it => it.offers(id)))
  live group = describe_group(survey.questions, @ticked)

  // A change in another tab can take a ticked box away, and the draft would keep its tick.
  task drop_lost_ticks {
    run while @offered.size < @ticked.size

    await next_draw()  // Any change to the saved quota has to reach the draft first.
    @terms.choice_ids.set(@offered)
  }

  <Field label="Name" value={edit @terms.name} required autofocus/>
  <Field label="Cap" inputmode="numeric" value={edit @terms.cap} required/>
  <ZeroCapWarning/>
  for question in @asked if survey.status is :draft {
    <fieldset class="conditions">
      <legend>{question.prompt}</legend>
      for choice in question.choices {
        <label>
          <input type="checkbox" value={choice.id} checked={edit @terms.choice_ids}/>
          {choice.label}
        </label>
      }
    </fieldset>
  }
  <p class="alert primary" role="status">"Who counts: {@group}"</p>
}

view ZeroCapWarning() {
  <small class="muted">"A cap of 0 keeps people out for good, even if you raise it later."</small>
}
