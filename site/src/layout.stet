// What the screens share.
import avatar { Avatar }
import icons { Icon }
import router
import widgets/dialog
import widgets/toasts
import widgets/tooltips
import ../../src/account
import ./sign_in { SignInAgain }

// Goes around every screen.
pub view Layout(children: view()) {
  <title>"Quorum"</title>
  if Server.session_ended { <SignInAgain/> }

  // An invisible screen keeps its typing and its scroll position.
  <div class.signed-out={Server.session_ended}>children()</div>

  // The last title wins, and the screen's may be private.
  if Server.session_ended { <title>"Sign in again"</title> }
}

// Goes around the screens that a visitor can see.
pub view Lobby(children: view()) in Layout { <LobbyFrame>children()</LobbyFrame> }

pub view LobbyFrame(children: view()) {
  <main class="flow narrow lobby">
    <hgroup>
      <p class="wordmark"><Icon name={icons.chart_bar_stacked}/>"Quorum"</p>
      <p>"Surveys that keep your place while you answer."</p>
    </hgroup>
    children()
  </main>
}

// Goes around the screens that need an account.
pub view Shell(children: view()) in Layout {
  live me = await Server.account.me()

  task live { await Server.follow_changes() }

  <div class="shell">
    <header>
      <a class="brand" href="/"><Icon name={icons.chart_bar_stacked}/>"Quorum"</a>
      if @me.is_researcher { <Navigation is_admin={@me.is_admin}/> }
      <div class="row account">
        <a class="account-link" href="/account" aria-label="Your account">
          <Avatar name={@me.name}/>
          <span class="wide-only">{@me.name}</span>
        </a>
        <button class="ghost small" on.click={Server.sign_out("/")}>"Sign out"</button>
      </div>
    </header>
    <main class="flow">children()</main>
  </div>
  <dialog.ConfirmDialog/>
  <toasts.ToastList/>
  <tooltips.Tooltips/>
}

// A respondent has only one place to go, so they get no links.
view Navigation(is_admin: Bool) {
  live section = router.segments().first() else ""

  <nav>
    <a href="/" aria-current={if @section is "" | "take" { "page" }}>
      <Icon name={icons.list_checks}/>
      "Take a survey"
    </a>
    <a href="/surveys" aria-current={if @section == "surveys" { "page" }}>
      <Icon name={icons.chart_column}/>
      "Research"
    </a>
    if is_admin {
      <a href="/people" aria-current={if @section == "people" { "page" }}>
        <Icon name={icons.users}/>
        "People"
      </a>
    }
  </nav>
}

// An input and its label. If what's typed is refused, Stet puts the reason after the label, inside
// the div.
pub view Field(label: Str, ...input) {<div><label>{label} <input .../></label></div>}

// Escape closes this, but a click outside doesn't, since that's easy to make by mistake.
pub view FormDialog(title: Str, children: view(), on.close) {
  <dialog.AlertDialog role="dialog" aria-label={title} on.close={on.close()}>
    <h2>{title}</h2>
    children()
  </dialog.AlertDialog>
}

pub view DialogButtons(accept: Str, on.cancel) {
  <footer>
    <button type="button" on.click={on.cancel()}>"Cancel"</button>
    <button class="primary">{accept}</button>
  </footer>
}

pub view RowButtons(name: Str, may_delete: Bool = true, on.change, on.delete) {
  <div class="row-buttons">
    <button
      class="ghost icon small"
      aria-label="Edit {name}"
      data-tip="Edit"
      on.click={on.change()}
    >
      <Icon name={icons.pencil}/>
    </button>
    if may_delete {
      <button
        class="ghost icon small"
        aria-label="Delete {name}"
        data-tip="Delete"
        on.click={await on.delete()}
      >
        <Icon name={icons.trash}/>
      </button>
    }
  </div>
}
