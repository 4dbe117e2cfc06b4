// One survey, as its researcher sees it.
import ../../src/surveys
import ./layout { Shell }
import ./questions_panel { QuestionsPanel }

view SurveyScreen(id: Text) at "/surveys/{id}" in Shell {
  live survey = await Server.surveys.design(id)

  <title>{@survey.details.title}</title>
  <h1>{@survey.details.title}</h1>
  <QuestionsPanel survey={@survey}/>
}
