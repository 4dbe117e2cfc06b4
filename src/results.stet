// What the finished surveys say.
import calls
import csv
import server/backend { User }
import server/http
import server/sheets
import ../share/questionnaire { Question, main_questions, screening_questions }
import ./access
import ./state { State }

// `base` is how many finished surveys were counted. `counts` is by choice, and leaves out those
// that nobody picked.
pub data Tally { base: Int, counts: Map<Int, Int> }

// Counts everyone who finished, or only those in one quota.
export query tally(user: User, db: State, id: Text, quota_id: Text?) -> Tally {
  survey = access.survey_to_run(db, user, id)
  var finished = access.finished_picks(db, user, id)
  if quota_id is some(wanted) {
    quota = survey.quotas.first_where(it => it.id == wanted)
      else fail calls.not_found("This survey has no such quota.")
    finished.retain(picks => quota.matches(survey.questions, picks))
  }

  Tally { base: finished.size, counts: count_picks(finished) }
}

fn count_picks(finished: [List<Int>]) -> Map<Int, Int> {
  claim every id: Int {
    (result.get(id) else 0) == finished.sum(picks => picks.count(it => it == id))
  }

  var counts = Map<Int, Int>()
  for picks in finished {
    for pick in picks { counts.get_or_insert(pick, 0) += 1 }
  }

  counts
}

// Has a column for each question, and a row for each finished survey.
pub fn spreadsheet(db: State, user: User, id: Str) -> http.Response {
  survey = access.survey_to_run(db, user, id)
  columns = screening_questions(survey.questions) + main_questions(survey.questions)
  var sheet = csv.Writer.for_people(',', columns.map(_ => csv.ColumnFormat.words))
  sheet.write_row(columns.map(question => Text(question.prompt)))
  for picks in access.finished_picks(db, user, id) {
    sheet.write_row(columns.map(question => answer_text(question, picks)))
  }

  sheets.download("results.csv", sheet)
}

fn answer_text(question: Question, picks: [Int]) -> Text {
  question.chosen(picks).map(choice => Text(choice.label)).join("; ")
}
