// Tallies from the finished surveys.
import calls
import icons { Icon }
import ../../share/questionnaire { Question, main_questions, screening_questions }
import ../../share/routing { describe_condition }
import ../../src/results { Tally }
import ../../src/surveys { Design }

pub view ResultsPanel(survey: Design) {
  var quota_id: Text? = none
  live latest = Server.results.tally(survey.id, @quota_id)

  // Either the tally or the survey may be the first to bring the news.
  task forget_deleted_quota {
    run while @quota_id is some(id)
      and (@latest.failure?.kind is some(:not_found) or not survey.quotas.any(it => it.id == id))

    @quota_id = none
  }

  <section class="stack">
    <header class="row">
      <hgroup>
        <h2>"Results"</h2>
        <p role="status">
          if @latest is some(tally) {
            "From {tally.base.with_noun("finished survey", "finished surveys")}."
          } else if @latest.failure is some(error) and error.kind is not :not_found {
            "{error.message}"
          } else {
            "Counting…"
          }
        </p>
      </hgroup>
      <select class="end group" aria-label="Whose answers" value={edit @quota_id}>
        <option value="">"Everyone who finished"</option>
        for quota in survey.quotas {
          <option value={quota.id}>{quota.full_name(survey.quotas, survey.questions)}</option>
        }
      </select>
      <a class="button" href="/surveys/{survey.id}/results.csv" download="">
        <Icon name={icons.download}/>
        "Download all"
      </a>
    </header>
    if @latest is some(tally) {
      if tally.base == 0 {
        <p class="empty">"Tallies will appear here as people finish."</p>
      } else {
        <div class="tallies">
          for question in main_questions(survey.questions) + screening_questions(survey.questions) {
            <QuestionTally survey={survey} question={question} tally={tally}/>
          }
        </div>
      }
    }
  </section>
}

view QuestionTally(survey: Design, question: Question, tally: Tally) {
  // A draft that's still on the screen may have a question that was never published.
  live asked = tally.asked.get(question.id) else 0

  <article class="card tally">
    <h3>{question.prompt}</h3>
    <small class="muted">{question.kind.label}</small>
    if not question.condition.is_empty() {
      <small class="muted condition">
        {describe_condition(survey.questions, question.condition)}
      </small>
      <p class="base">
        if @asked == 0 {
          "Nobody was asked"
        } else {
          "Asked of {@asked.with_commas()} of {tally.base.with_commas()}"
        }
      </p>
    }
    if @asked > 0 {
      <ul>
        for choice in question.choices {
          count = tally.counts.get(choice.id) else 0
          percent = rounded_percent(count, @asked)
          <li>
            <span>"{choice.label} "</span>
            <span class="muted number">"{count.with_commas()} "</span>
            <strong class="number">"{percent}%"</strong>
            <div class="track"><div class="bar" style.width="{percent}%"></div></div>
          </li>
        }
      </ul>
    }
  </article>
}

fn rounded_percent(count: Int, base: Int) -> Int { (count * 200 + base) / (base * 2) }
