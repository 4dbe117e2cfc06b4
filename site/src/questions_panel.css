.question-summary { display: grid; flex: 1; gap: .5rem; min-width: 0; padding-block: .375rem }
.question-summary p { display: flex; flex-wrap: wrap; align-items: baseline; gap: .375rem; margin: 0 }
