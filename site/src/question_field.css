.question { display: grid; grid-template-columns: repeat(auto-fill, minmax(min(14rem, 100%), 1fr)); gap: .5rem; margin-block-end: .75rem; padding: 0; border: 0 }
.question legend { margin-block-end: .625rem; padding: 0; font-size: 1.1rem; font-weight: 600 }
.question legend small { display: block; font-weight: 400 }
.choice { display: flex; align-items: center; gap: .625rem; width: auto; padding: .75rem .875rem; border: 1px solid var(--border); border-radius: var(--radius); background: var(--card); font-weight: 400; overflow-wrap: anywhere; cursor: pointer }
.choice:hover, .choice:has(:checked) { border-color: var(--primary) }
.choice:has(:checked) { background: color-mix(in oklab, var(--primary) 9%, var(--card)) }
