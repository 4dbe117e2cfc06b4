// Lets a researcher try their survey, and see which quotas some answers would count in.
import ../../share/questionnaire { Question, screening_questions }
import ../../share/quota_terms { Quota }
import ../../share/routing { asked_questions, without_skipped }
import ../../src/surveys { Design }
import ./question_field { QuestionField }

pub view PreviewPanel(survey: Design) {
  var given: List<Int> = []
  live picks = without_skipped(survey.questions, @given)  // A condition may change in another tab.
  live screening = screening_questions(survey.questions)
  live asked = asked_questions(survey.questions, @picks)

  fn answer(question: Question, chosen: [Int]) {
    @given = without_skipped(survey.questions, question.with_answer(@picks, chosen))
  }

  <div class="stack reading-column">
    <p class="muted">"Try your survey as a respondent would. Nothing here is counted."</p>
    <p class="introduction">{survey.details.introduction}</p>
    for question in @screening {
      <QuestionField question={question} picks={@picks} on.answer={answer(question, value)}/>
    }
    <p class="alert primary" role="status">{screening_outcome(survey, @picks)}</p>
    for question in @asked {
      <QuestionField question={question} picks={@picks} on.answer={answer(question, value)}/>
    }
    if not @asked.is_empty() {
      <small class="muted">
        "{@asked.count(it => it.is_answered(@picks))} of {@asked.size} answered"
      </small>
    } else if @screening.all(it => it.is_answered(@picks)) {
      <p class="empty">"There's nothing more to answer."</p>
    }
  </div>
}

fn screening_outcome(survey: Design, picks: [Int]) -> Text {
  if not screening_questions(survey.questions).all(question => question.is_answered(picks)) {
    return "Answer the screening questions to see which quotas they match."
  }

  matching = survey.quotas.filter(quota => quota.matches(survey.questions, picks))
  if matching.is_empty() {
    return "These answers match no quota, so there's always room."
  }

  if matching.first_where(quota => quota.cap == 0) is some(quota) {
    return "These answers are kept out by {quoted_name(survey, quota)}."
  }

  "These answers need a place in {matching.map(quota => quoted_name(survey, quota)).join(" and ")}."
}

fn quoted_name(survey: Design, quota: Quota) -> Text {
  "“{quota.full_name(survey.quotas, survey.questions)}”"
}
