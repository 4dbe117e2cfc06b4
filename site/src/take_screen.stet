// One survey, as a respondent sees it.
import icons { Icon }
import router
import widgets/dialog
import widgets/toasts
import ../../src/taking { Sitting }
import ./answer_forms { MainForm, ScreeningForm }
import ./answer_saving { forget_lost_changes, questions_with_lost_changes }
import ./layout { Shell }

view TakeScreen(id: Text) at "/take/{id}" in Shell {
  live sitting = await Server.taking.sitting(id)
  live stage = @sitting.stage

  task forget {
    restart on @stage

    await forget_lost_changes(id, @stage)
  }

  <title>{@sitting.details.title}</title>
  <div class="stack reading-column">
    <hgroup>
      <h1 id="survey-title" tabindex="-1">{@sitting.details.title}</h1>
      <p class="introduction">{@sitting.details.introduction}</p>
    </hgroup>
    <CurrentStep sitting={@sitting}/>
  </div>
}

view CurrentStep(sitting: Sitting) {
  var is_changing = false

  // The button that led here is at the bottom of the page, and the next step begins at the top.
  fn end_screening() {
    @is_changing = false
    Window.focus("survey-title")
  }

  if sitting.is_last_hold {
    <p class="alert warning">
      "This hold is your last. If it ends before you finish, you can't try again."
    </p>
  }
  if sitting.stage is some(:finished(_)) {
    <Notice title="Thank you!" text="Your answers have been counted.">
      view icon() { <Icon name={icons.circle_check}/> }
      <a class="button" href="/">"See other surveys"</a>
    </Notice>
  } else if sitting.stage is some(:screened_out) {
    <Barred sitting={sitting} title="You don't qualify for this survey"/>
  } else if sitting.stage is some(:out_of_tries) {
    <Barred sitting={sitting} title="You have no tries left"/>
  } else if not sitting.is_open and sitting.stage is not some(:holding(_)) {
    <Notice title="This survey has closed" text="It isn't taking any more answers.">
      view icon() { <Icon name={icons.lock}/> }
      if sitting.stage is not none { <LeaveButton id={sitting.id}/> }
      <a class="button" href="/">"See other surveys"</a>
    </Notice>
  } else if sitting.stage is none or @is_changing {
    <ScreeningForm sitting={sitting} key={sitting.id} on.close={end_screening()}/>
  } else {
    <AboutYou sitting={sitting} on.change={@is_changing = true}/>
    match sitting.stage {
      some(:holding(until)) => <MainForm sitting={sitting} until={until}>
        <LeaveButton id={sitting.id}/>
      </MainForm>
      some(:timed_out) => <TimedOut sitting={sitting}/>
      else => <TurnedAway sitting={sitting}/>
    }
  }
}

view AboutYou(sitting: Sitting, on.change) {
  <div class="row about-you">
    <span class="muted">"About you"</span>
    for question in sitting.screening_questions {
      for choice in question.chosen(sitting.picks) {
        <span class="badge" data-tip={question.prompt}>{choice.label}</span>
      }
    }
    <button class="link" on.click={on.change()}>"Change"</button>
  </div>
}

view TimedOut(sitting: Sitting) {
  <Notice
    title="Your time ran out"
    lead={if sitting.may_finish_now { "You've answered everything." } else { none }}
    text="Your place was released, but your answers are saved. If there's still room, you can carry on."
    warnings={questions_with_lost_changes(sitting)
      .map(it => "Your last change to “{it.prompt}” wasn't saved.")}
  >
    view icon() { <Icon name={icons.timer_off}/> }
    <LeaveButton id={sitting.id}/>
    <RetryButton sitting={sitting} label="Get a new place"/>
    if sitting.may_finish_now {
      <button class="primary" on.click={await Server.taking.finish_now(sitting.id)}>
        "Finish now"
      </button>
    }
  </Notice>
}

view TurnedAway(sitting: Sitting) {
  <Notice
    title="There's no place for you right now"
    text="This survey has enough people with answers like yours. A place may open up if someone doesn't finish."
  >
    view icon() { <Icon name={icons.users}/> }
    <LeaveButton id={sitting.id}/>
    <RetryButton sitting={sitting} label="Check again"/>
  </Notice>
}

view Barred(sitting: Sitting, title: Str) {
  <Notice title={title} text="Thank you for your time. You can't start this survey again.">
    view icon() { <Icon name={icons.ban}/> }
    if not sitting.picks.is_empty() { <LeaveButton id={sitting.id}/> }
    <a class="button" href="/">"See other surveys"</a>
  </Notice>
}

view RetryButton(sitting: Sitting, label: Str) {
  <button
    class.primary={not sitting.may_finish_now}
    on.click={
      if await Server.taking.retry(sitting.id) { return }
      outcome = await Server.taking.sitting(sitting.id)
      if outcome.stage is some(:turned_away) { toasts.show("No place has opened up yet.") }
    }
  >
    {label}
  </button>
}

view LeaveButton(id: Text) {
  <button type="button" class="ghost" on.click={leave(id)}>"Leave survey"</button>
}

action leave(id: Text) {
  skip if running

  detail = "Your answers will be erased, and any place that you hold will be released."
  if await dialog.confirm(
    "Leave this survey?",
    detail: detail,
    accept: "Leave",
    is_destructive: true,
  ) {
    await Server.taking.leave(id)
    router.push("/")
  }
}

view Notice(
  title: Str,
  lead: Str? = none,
  text: Str,
  warnings: [Text] = [],
  icon: view(),
  children: view(),
) {
  <div class="card outcome" role="status">
    icon()
    <h2>{title}</h2>
    if lead is some(words) { <p><strong>{words}</strong></p> }
    <p class="muted">{text}</p>
    for i, warning in warnings key i { <p class="alert warning">{warning}</p> }
    <div class="row">children()</div>
  </div>
}
