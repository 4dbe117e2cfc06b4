// The first screen has the surveys that someone can take, or has begun.
import ../../src/taking { Invitation, ShownStage }
import ./layout { Shell }

view HomeScreen() at "/" in Shell {
  live invitations = await Server.taking.invitations()

  <hgroup>
    <h1>"Take a survey"</h1>
    <p>"Researchers see what you answer, but aren't shown your name."</p>
  </hgroup>
  if @invitations.is_empty() {
    <p class="empty">"There are no surveys for you to take right now."</p>
  }
  <ul class="invitations">
    for invitation in @invitations { <InvitationCard invitation={invitation}/> }
  </ul>
}

view InvitationCard(invitation: Invitation) {
  live next_step = next_step_for(invitation.stage, invitation.is_open)

  <li class="card invitation">
    <h2>{invitation.details.title}</h2>
    <small class="muted">"{invitation.question_count} questions, from {invitation.author}"</small>
    <p>{invitation.details.introduction}</p>
    <div class="row">
      match invitation.stage {
        some(:holding(_)) => <span class="status primary">"Place held"</span>
        some(:finished(_)) => <span class="status success">"Finished"</span>
        some(:timed_out) => <span class="status warning">"Time ran out"</span>
        some(:turned_away) => <span class="status">"No place"</span>
        some(:screened_out) => <span class="status">"You don't qualify"</span>
        some(:out_of_tries) => <span class="status">"No tries left"</span>
        none => {}
      }
      <a
        class="button end"
        class.primary={@next_step != "View"}
        href="/take/{invitation.id}"
        aria-label="{@next_step} {invitation.details.title}"
      >
        {@next_step}
      </a>
    </div>
  </li>
}

table next_step_for(stage: ShownStage?, is_open: Bool) -> Text {
  none              | _    => "Start"
  some(:holding(_)) | _    => "Continue"
  some(:timed_out)  | true => "Continue"
  _                 | _    => "View"
}
