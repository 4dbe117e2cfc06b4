@import "stet/look";

/* The build works out the page's colors from this one. `stet doc PAGE-PARTS.look` has the other settings, and the classes. */
@palette { color: #4f46c8 }

/* Signing in */
.lobby { max-width: 28rem; padding-block-start: 10vh }
.lobby > hgroup { text-align: center }
.wordmark { display: flex; align-items: center; justify-content: center; gap: .5rem; color: var(--primary-text); font-size: 2rem; font-weight: 700 }
.wordmark svg { width: 1em; height: 1em }
.sign-in { width: 100%; max-width: 24rem; margin-inline: auto }
.sign-in button { width: 100% }
.signed-out { visibility: hidden }
.sign-in-again { width: 26rem; border: 0; background: none; box-shadow: none }
.sign-in-again[open] { display: grid; gap: 1rem }
.sign-in-again > .row { order: -1 }
.sign-in-again::backdrop { background: var(--background) }
fieldset[name=code] { display: contents }

/* The frame */
.account { margin-inline-start: auto }
.account-link { display: flex; align-items: center; gap: .5rem; color: inherit; text-decoration: none }
.refusal { padding: 15vh 1rem; text-align: center }
.compact { max-width: 30rem }
.reading-column { gap: 1.25rem; width: 100%; max-width: 40rem; margin-inline: auto }
.reading-column .alert { max-width: none }
.panel { gap: 2rem }
.panel > section { gap: .75rem; padding: 0; border: 0 }
.panel > section > header { margin: 0 }
.panel .stats { gap: 1rem }
.panel .stats > div { padding: .875rem 1rem; border: 0; border-radius: var(--radius); background: color-mix(in oklab, var(--primary) 7%, var(--card)) }
@media (max-width: 40rem) {
  /* One row of totals leaves room for the first quota on a phone. */
  .panel .stats { display: grid; grid-template-columns: repeat(5, 1fr); gap: .25rem }
  .panel .stats > div { display: grid; align-content: space-between; padding: .5rem .25rem; text-align: center }
  .panel .stats dt { font-size: .75rem; line-height: 1.2 }
  .panel .stats dd { font-size: 1rem }
}
.row-buttons { display: flex; gap: .125rem; margin-inline-start: auto }

/* What researchers write can be long. */
.introduction { white-space: pre-line }
.badge, td.wraps { height: auto; white-space: normal }
.badge { max-width: 100% }
h1, legend, p, dialog h2, .badge, .wraps, .condition, [role=alert], [role=tooltip] { overflow-wrap: anywhere }
