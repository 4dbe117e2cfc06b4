/* Only the fields scroll, so the buttons and any refusal stay in view and cover nothing. */
:global(dialog[open]):has(> .question-form), .question-form { display: flex; flex-direction: column }
.question-form { min-height: 0; gap: 0 }
.question-form > :global(footer) { margin-block-start: 0 }
.question-form > :global(.form-error) { margin-block-start: .75rem }
/* The padding leaves room for focus rings, and puts the scroll bar at the dialog's edge. */
.fields { position: relative; gap: 1rem; margin-inline: -1.5rem; padding: .25rem 1.5rem 2rem; overflow-y: auto }
