.conditions { display: flex; flex-flow: row wrap; gap: .5rem 1.25rem }
.conditions label { overflow-wrap: anywhere }
