@import "stet/look";

/* The build works out the page's colors from this one. `stet doc PAGE-PARTS.look` has the other settings, and the classes. */
@palette { color: #4f46c8 }

.sign-in { width: 100%; max-width: 24rem; margin-inline: auto }
.signed-out { visibility: hidden }
.sign-in-again { width: 26rem; border: 0; background: none; box-shadow: none }
.sign-in-again[open] { display: grid; gap: 1rem }
.sign-in-again > .row { order: -1 }
.sign-in-again::backdrop { background: var(--background) }
fieldset[name=code] { display: contents }

.account-link { display: flex; align-items: center; gap: .5rem; color: inherit; text-decoration: none }
.lobby { max-width: 28rem; padding-block-start: 10vh }
.lobby > hgroup { text-align: center }
.wordmark { display: flex; align-items: center; justify-content: center; gap: .5rem; color: var(--primary-text); font-size: 2rem; font-weight: 700 }
.wordmark svg { width: 1em; height: 1em }
.compact { max-width: 30rem }
.row-buttons { display: flex; gap: .125rem; margin-inline-start: auto }
.panel { --gap: 2rem }
.panel > * { --gap: 1rem }
.reading-column { --gap: 1.25rem; width: 100%; max-width: 40rem; margin-inline: auto }
.introduction { white-space: pre-line }
