// The dialogs for a survey's title, introduction and time limit.
import editing { Draft }
import router
import ../../share/survey_details { Details }
import ../../src/surveys { Design }
import ./layout { DialogButtons, Field, FormDialog }

pub view NewSurveyDialog(on.close) {
  var draft = Draft<Details>.blank()

  <FormDialog title="Start a survey" on.close={on.close()}>
    <form
      edits={edit @draft}
      key={1}
      on.submit={
        id = await Server.surveys.create(form)
        router.push("/surveys/{id}")
      }
    >
      <DetailsFields details={edit @draft}/>
      <DialogButtons accept="Create" on.cancel={on.close()}/>
    </form>
  </FormDialog>
}

pub view EditDetailsDialog(survey: Design, on.close) {
  var draft = Draft.of(survey.details)

  <FormDialog title="Survey details" on.close={on.close()}>
    <form
      edits={edit @draft}
      key={survey.id}
      on.submit={
        await Server.surveys.update(survey.id, form)
        on.close()
      }
    >
      <DetailsFields details={edit @draft}/>
      <DialogButtons accept="Save" on.cancel={on.close()}/>
    </form>
  </FormDialog>
}

view DetailsFields(edit details: Draft<Details>) {
  <Field label="Title" value={edit @details.title} required autofocus/>
  <div>
    <label>
      "Introduction for respondents" <textarea value={edit @details.introduction}></textarea>
    </label>
  </div>
  <Field
    label="Minutes to hold a respondent's place"
    inputmode="numeric"
    value={edit @details.hold_minutes}
    required
  />
}
