.group { width: auto; max-width: 14rem }
.tallies { display: grid; grid-template-columns: repeat(auto-fill, minmax(min(24rem, 100%), 1fr)); gap: 1rem }
.tally { margin: 0; overflow-wrap: anywhere }
.tally ul { display: grid; gap: .625rem; margin-block: .875rem 0; padding: 0 }
.tally li { display: grid; grid-template-columns: 1fr auto 3rem; gap: .25rem .5rem; margin: 0 }
.tally strong { text-align: end }
.track { grid-column: 1 / -1; border-radius: .25rem; background: var(--muted) }
.bar { height: .5rem; border-radius: .25rem; background: var(--primary) }
.tally h3 { margin: 0 }
.tally small { display: block }
.base { margin-block: .5rem 0; font-weight: 600 }
