.hold { --tone: var(--primary); position: sticky; top: 3.75rem; z-index: 1; display: flex; align-items: center; gap: .5rem; padding: .75rem 1rem; border: 1px solid color-mix(in oklab, var(--tone) 40%, var(--card)); border-radius: var(--radius); background: color-mix(in oklab, var(--tone) 12%, var(--card)) }
.hold.ending { --tone: var(--destructive) }
.hold small { margin-inline-start: auto; white-space: nowrap }
