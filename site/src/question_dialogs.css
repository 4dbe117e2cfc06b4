.choice-fields { display: grid; gap: .5rem }
.choice-fields > button { justify-self: start }
.choice-field { display: grid; grid-template-columns: 1fr auto; gap: .25rem }
.choice-field input { width: 100% }
