// A box for each choice of some questions, to say who counts in a quota or is asked a question.
import editing { Draft }
import ../../share/questionnaire { ChoiceIds, Question }

pub view ChoiceBoxes(questions: [Question], edit choice_ids: Draft<ChoiceIds>) {
  live ticked = @choice_ids.value() else []
  live offered = @ticked.filter(id => questions.any(it => it.offers(id)))

  // A change in another tab can take a ticked box away, and the draft would keep its tick.
  task drop_lost_ticks {
    run while @offered.size < @ticked.size

    await next_draw()  // Any change to what's saved has to reach the draft first.
    @choice_ids.set(@offered)
  }

  for question in questions {
    <fieldset class="conditions">
      <legend>{question.prompt}</legend>
      for choice in question.choices {
        <label>
          <input type="checkbox" value={choice.id} checked={edit @choice_ids}/>
          {choice.label}
        </label>
      }
    </fieldset>
  }
}
