// One survey, as its researcher sees it.
import widgets/tabs
import ../../src/fieldwork
import ../../src/surveys
import ./layout { Shell }
import ./preview_panel { PreviewPanel }
import ./questions_panel { QuestionsPanel }
import ./quotas_panel { QuotasPanel }
import ./results_panel { ResultsPanel }
import ./survey_header { SurveyHeader }

table Panel | label: Str {
  questions | "Questions"
  quotas    | "Quotas"
  preview   | "Preview"
  results   | "Results"
}

view SurveyScreen(id: Text, edit show: Panel? = none) at "/surveys/{id}" in Shell {
  live survey = await Server.surveys.design(id)
  live progress = await Server.fieldwork.progress(id)
  live shown = @show else if @survey.status is :draft { Panel.questions } else { Panel.quotas }

  <title>{@survey.details.title}</title>
  <SurveyHeader survey={@survey}/>
  <tabs.Tabs
    id="panels"
    aria-label="Parts of the survey"
    items={Panel.all}
    selected={@shown}
    on.select={@show = value}
  >
    view label(panel) { "{panel.label}" }
  </tabs.Tabs>
  <tabs.Panel id="panels" class="stack panel">
    match @shown {
      :questions => <QuestionsPanel survey={@survey}/>
      :quotas => <QuotasPanel survey={@survey} progress={@progress}/>
      :preview => <PreviewPanel survey={@survey}/>
      :results => <ResultsPanel survey={@survey}/>
    }
  </tabs.Panel>
}
