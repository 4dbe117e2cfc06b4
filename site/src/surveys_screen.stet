// The surveys that a researcher runs.
import icons { Icon }
import router
import extra/data_table
import ../../src/surveys { ListedSurvey }
import ./details_dialogs { NewSurveyDialog }
import ./layout { Shell }
import ./survey_header { StatusBadge }

view SurveysScreen() at "/surveys" in Shell {
  live listed = await Server.surveys.list()
  var is_adding = false

  <title>"Research"</title>
  <header>
    <hgroup>
      <h1>"Research"</h1>
      <p>"The surveys that you run."</p>
    </hgroup>
    <button
      class="ghost"
      on.click={
        id = await Server.surveys.create_example()
        router.push("/surveys/{id}")
      }
    >
      "Start from an example"
    </button>
    <button class="primary" on.click={@is_adding = true}>
      <Icon name={icons.plus}/>
      "New survey"
    </button>
  </header>
  if @listed.is_empty() {
    <p class="empty">"You haven't written a survey yet."</p>
  } else {
    <SurveyTable listed={@listed}/>
  }
  if @is_adding { <NewSurveyDialog on.close={@is_adding = false}/> }
}

view SurveyTable(listed: List<ListedSurvey>) {
  live columns = [
    data_table.column("title", "Survey"),
    data_table.column("status", "Status", filter: true),
    data_table.column("author", "Author"),
    data_table.column("finished", "Finished", numeric: true),
  ]
  live table = data_table.table(listed, survey => survey.id, @columns)

  <data_table.DataTable table={@table} label="Surveys">
    view cell(survey, field) {
      match field {
        "title" => <a class="row-link" href="/surveys/{survey.id}">{survey.title}</a>
        "status" => <StatusBadge status={survey.status}/>
        else => "{@table.cell_text(survey, field)}"
      }
    }
  </data_table.DataTable>
}
