.invitations { display: grid; grid-template-columns: repeat(auto-fill, minmax(min(19rem, 100%), 1fr)); gap: 1rem; padding: 0 }
.invitation { display: grid; grid-template-rows: auto auto 1fr auto; gap: .25rem; margin: 0; overflow-wrap: anywhere }
.invitation p { margin-block: .5rem }
.invitation h2 { margin: 0 }
