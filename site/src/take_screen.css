.about-you { --gap: .5rem }
.outcome { --gap: .5rem; display: grid; justify-items: center; gap: .75rem; padding: 2.5rem 1.5rem; text-align: center }
.outcome > :global(svg) { width: 2.5rem; height: 2.5rem; color: var(--primary-text) }
.outcome > * { margin: 0 }
.outcome > .row { justify-content: center }
.outcome p { max-width: 26rem }
h1 { outline: 0; scroll-margin-block-start: 6rem }
