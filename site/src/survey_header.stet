// A survey's title and status, and the buttons that act on all of it.
import browser
import calls
import icons { Icon }
import router
import widgets/dialog
import widgets/menus
import widgets/toasts
import ../../share/survey_details { Status }
import ../../src/surveys { Design }
import ./details_dialogs { EditDetailsDialog }

pub view StatusBadge(status: Status) {
  <span class="badge" class.success={status is :open} class.warning={status is :draft}>
    {status.label}
  </span>
}

pub view SurveyHeader(survey: Design) {
  <header>
    <hgroup>
      <h1>{survey.details.title}</h1>
      <p>
        <StatusBadge status={survey.status}/>
        " Places are held for {survey.details.hold_minutes.with_noun("minute", "minutes")}."
      </p>
    </hgroup>
    if survey.status is :open { <CopyLinkButton id={survey.id}/> }
    match survey.status {
      :draft => <PublishButton survey={survey}/>
      :open => <button on.click={await Server.surveys.set_open(survey.id, false)}>
        "Close survey"
      </button>
      :closed => <button on.click={await Server.surveys.set_open(survey.id, true)}>"Reopen"</button>
    }
    <SurveyMenu survey={survey}/>
  </header>
}

view CopyLinkButton(id: Text) {
  <button
    on.click={
      link = "{window.location.origin}/take/{id}"
      if await Clipboard.write(link) {
        toasts.show("The link for respondents has been copied.", kind: :success)
      } else {
        toasts.show("Send respondents to {link}", duration: 0s)
      }
    }
  >
    <Icon name={icons.link}/>
    "Copy link"
  </button>
}

const publishing_warning = "Anyone who is signed in will be able to take it. You can still change its caps, but not its questions or who counts in each quota."

view PublishButton(survey: Design) {
  live decision = calls.deciding_on(survey)

  <button
    class="primary"
    on.click={
      if await dialog.confirm(
        "Publish this survey?",
        detail: publishing_warning,
        accept: "Publish it",
      ) {
        await Server.surveys.publish(@decision.seen)
      }
    }
  >
    "Publish"
  </button>
}

view SurveyMenu(survey: Design) {
  live decision = calls.deciding_on(survey)
  var is_editing = false

  action duplicate() {
    skip if running

    id = await Server.surveys.duplicate(survey.id)
    router.push("/surveys/{id}")
  }

  action delete() {
    skip if running

    if await dialog.confirm("Delete this draft?", accept: "Delete", is_destructive: true) {
      await Server.surveys.delete(@decision.seen)
      router.push("/surveys")
    }
  }

  <menus.Menu class="icon" aria-label="More">
    view label() { <Icon name={icons.ellipsis}/> }
    <menus.MenuItem on.click={@is_editing = true}>"Edit details"</menus.MenuItem>
    <menus.MenuItem on.click={duplicate()}>"Copy to a new draft"</menus.MenuItem>
    if survey.status is :draft {
      <menus.MenuItem on.click={delete()}>"Delete draft"</menus.MenuItem>
    }
  </menus.Menu>
  if @is_editing {
    <EditDetailsDialog survey={survey} on.close={@is_editing = false}/>
  }
}
