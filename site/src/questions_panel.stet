// A survey's questions, to write and put in order.
import calls
import extra/sortable { Sortable }
import widgets/dialog
import ../../share/questionnaire { Kind, Question, main_questions, screening_questions }
import ../../share/routing { describe_condition }
import ../../src/questions
import ../../src/surveys { Design }
import ./layout { RowButtons }
import ./question_dialogs { EditQuestionDialog, NewQuestionDialog }

pub view QuestionsPanel(survey: Design) {
  live ordered = with_pending_moves(survey)
  var adding: Kind? = none

  <section class="stack screening-questions">
    <header class="row">
      <hgroup>
        <h2>"Screening questions"</h2>
        <p>"These come first, and decide which quotas a respondent counts in."</p>
      </hgroup>
      if survey.status is :draft {
        <button class="end" on.click={@adding = :screening}>"Add a screening question"</button>
      }
    </header>
    <QuestionList
      survey={survey}
      listed={screening_questions(@ordered)}
      label="Screening questions"
    />
  </section>
  <section class="stack main-questions">
    <header class="row">
      <hgroup>
        <h2>"Main questions"</h2>
        <p>"A respondent answers these while their places are held."</p>
      </hgroup>
      if survey.status is :draft {
        <button class="end" on.click={@adding = :single}>"Add a main question"</button>
      }
    </header>
    <QuestionList survey={survey} listed={main_questions(@ordered)} label="Main questions"/>
  </section>
  if @adding is some(kind) {
    <NewQuestionDialog survey={survey} kind={kind} on.close={@adding = none}/>
  }
}

// A question stays where it was dropped while that's being saved.
fn with_pending_moves(survey: Design) -> List<Question> {
  var ordered = copy survey.questions
  for call in Server.questions.move.pending {
    from = ordered.find_where(it => it.id == call.args.question_id) else continue
    moved = ordered.remove(from)
    to = ordered.find_where(it => it.id == call.args.before_id) else ordered.size
    ordered.insert(to, moved)
  }

  ordered
}

view QuestionList(survey: Design, listed: [Question], label: Str) {
  if listed.is_empty() {
    <p class="empty">"There are none yet."</p>
  } else if survey.status is not :draft {
    <ul class="list questions" aria-label={label}>
      for question in listed {
        <li><QuestionSummary survey={survey} question={question}/></li>
      }
    </ul>
  } else {
    <Sortable
      class="questions"
      items={listed}
      id={question => question.id}
      name={question => question.prompt}
      label={label}
      by_handle_only={true}
      on.move={Server.questions.move(survey.id, value.id, value.before)}
    >
      view row(question) {
        <QuestionSummary survey={survey} question={question}/>
        <QuestionButtons survey={survey} question={question}/>
      }
    </Sortable>
  }
}

view QuestionSummary(survey: Design, question: Question) {
  <div class="question-summary">
    <p>
      <strong>{question.prompt}</strong>
      if question.kind is :multiple { <small class="muted">{question.kind.label}</small> }
    </p>
    <p>
      for choice in question.choices {
        <span class="badge" class.primary={choice.is_exclusive}>
          if choice.is_exclusive { "{choice.label} (exclusive)" } else { "{choice.label}" }
        </span>
      }
    </p>
    if not question.condition.is_empty() {
      <small class="muted condition">
        {describe_condition(survey.questions, question.condition)}
      </small>
    }
  </div>
}

view QuestionButtons(survey: Design, question: Question) {
  live decision = calls.deciding_on(question)
  var is_editing = false

  <RowButtons
    name={question.prompt}
    on.change={@is_editing = true}
    on.delete={
      if await dialog.confirm(
        "Delete “{question.prompt}”?",
        accept: "Delete",
        is_destructive: true,
      ) {
        await Server.questions.remove(survey.id, @decision.seen)
      }
    }
  />
  if @is_editing {
    <EditQuestionDialog survey={survey} question={question} on.close={@is_editing = false}/>
  }
}
