// The fields for a question's choices, which can be added, removed and put in order.
import editing { Draft }
import icons { Icon }
import extra/sortable { Sortable }
import ../../share/questionnaire { Wording, max_choices }

pub fn new_choice_id() -> Int { Random.below(1 << 50) }

pub view ChoiceFields(edit wording: Draft<Wording>) {
  live ids = @wording.choices.filter_map(choice => choice.id.value())
  live takes_several = @wording.kind.value() is some(:multiple)

  fn add_choice() {
    @wording.choices.add().id.set(new_choice_id())
    Window.focus("choice-{@wording.choices.size}")
  }

  fn move_choice(move: sortable.Move<Int>) {
    moved = @wording.choices.remove(move.from.index)
    @wording.choices.insert(move.to.index, moved)
  }

  <fieldset class="choice-fields">
    <legend>"Choices"</legend>
    <Sortable
      items={@ids}
      id={id => id}
      name={id => "choice {(@ids.find(id) else 0) + 1}"}
      label="Choices"
      by_handle_only={true}
      on.move={move_choice(value)}
    >
      view row(id) {
        i = @ids.find(id) else return
        <div class="choice-field">
          <input
            id="choice-{i + 1}"
            aria-label="Choice {i + 1}"
            value={edit @wording.choices[i].label}
            required
          />
        </div>
        if @takes_several {
          <label>
            <input
              type="checkbox"
              aria-label="Exclusive choice {i + 1}"
              checked={edit @wording.choices[i].is_exclusive}
            />
            "Exclusive"
          </label>
        }
        <button
          type="button"
          class="ghost icon"
          aria-label="Remove choice {i + 1}"
          disabled={@ids.size <= 2}
          on.click={_ = @wording.choices.remove(i)}
        >
          <Icon name={icons.x}/>
        </button>
      }
    </Sortable>
    if @takes_several {
      <small class="muted">"An exclusive choice can't be ticked along with another."</small>
    }
    <button type="button" class="small" disabled={@ids.size >= max_choices} on.click={add_choice()}>
      <Icon name={icons.plus}/>
      "Add a choice"
    </button>
  </fieldset>
}
