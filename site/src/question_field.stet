// Questions, as a respondent answers them.
import ../../share/questionnaire { Choice, Question }

pub view QuestionFields(questions: [Question], edit picks: List<Int>) {
  for question in questions {
    <QuestionField
      question={question}
      picks={@picks}
      on.answer={@picks = question.with_answer(@picks, value)}
    />
  }
}

// `on.answer` is given all that's then chosen in this question.
pub view QuestionField(question: Question, picks: [Int], on.answer: List<Int>) {
  live takes_several = question.kind is :multiple

  fn choose(choice: Choice, is_chosen: Bool) {
    keeps_others = @takes_several and not choice.is_exclusive
    kept = question.chosen(picks)
      .filter(it => keeps_others and it.id != choice.id and not it.is_exclusive)
      .map(it => it.id)
    on.answer(if is_chosen { kept + [choice.id] } else { kept })
  }

  // Enter on a box would send its form, and that can't be undone.
  <fieldset class="question" on.keydown={if event.key == "Enter" { event.prevent_default() }}>
    <legend>
      {question.prompt}
      if @takes_several { <small class="muted">{question.kind.label}</small> }
    </legend>
    for choice in question.choices {
      <label class="choice">
        if @takes_several {
          <input
            type="checkbox"
            checked={picks.has(choice.id)}
            on.change={choose(choice, checked)}
          />
        } else {
          <input
            type="radio"
            name="question-{question.id}"
            checked={picks.has(choice.id)}
            on.change={choose(choice, true)}
          />
        }
        {choice.label}
      </label>
    }
  </fieldset>
}
