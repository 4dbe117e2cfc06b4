// Lets a researcher try their survey, and see which quotas some answers would count in.
import ../../share/questionnaire { main_questions, screening_questions }
import ../../share/quota_terms { Quota }
import ../../src/surveys { Design }
import ./question_field { QuestionFields }

pub view PreviewPanel(survey: Design) {
  var picks: List<Int> = []

  <div class="stack reading-column">
    <p class="muted">"Try your survey as a respondent would. Nothing here is counted."</p>
    <p class="introduction">{survey.details.introduction}</p>
    <QuestionFields questions={screening_questions(survey.questions)} picks={edit @picks}/>
    <p class="alert primary" role="status">{screening_outcome(survey, @picks)}</p>
    <QuestionFields questions={main_questions(survey.questions)} picks={edit @picks}/>
  </div>
}

fn screening_outcome(survey: Design, picks: [Int]) -> Text {
  if not screening_questions(survey.questions).all(question => question.is_answered(picks)) {
    return "Answer the screening questions to see which quotas they match."
  }

  matching = survey.quotas.filter(quota => quota.matches(survey.questions, picks))
  if matching.is_empty() {
    return "These answers match no quota, so there's always room."
  }

  if matching.first_where(quota => quota.cap == 0) is some(quota) {
    return "These answers are kept out by {quoted_name(survey, quota)}."
  }

  "These answers need a place in {matching.map(quota => quoted_name(survey, quota)).join(" and ")}."
}

fn quoted_name(survey: Design, quota: Quota) -> Text {
  "“{quota.full_name(survey.quotas, survey.questions)}”"
}
