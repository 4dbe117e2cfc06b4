.choice-fields { display: grid; gap: .5rem }
.choice-fields > button { justify-self: start }
.choice-fields :global(li) { padding: 0; border: 0 }
.choice-field { flex: 1 }
.choice-field input { width: 100% }
.choice-field + label { margin-inline-start: .375rem }
