// What the finished surveys say. Their rows are saved in the order that people joined, which a
// researcher may know, so nothing here is returned in that order.
import calls
import csv
import server/backend { User }
import server/private_rows { Private }
import ../share/questionnaire { Question, main_questions, screening_questions }
import ./access
import ./census { picks_at, saved_picks }
import ./response { ResponseKey }
import ./roles { Role }
import ./state { State }
import ./ticks { Ticks, ticked_labels, ticks_for }

// ## Tallies

// `base` is how many finished surveys were counted. `counts` is by choice, and leaves out those
// that nobody picked.
pub data Tally { base: Int, counts: Map<Int, Int> }

// Counts everyone who finished, or only those in one quota.
export query tally(user: User, db: State, id: Text, quota_id: Text?) -> Tally {
  claim if succeeds { may_read_results(db, user, id) }

  survey = access.survey_to_run(db, user, id)
  var keys = finished_keys(db, id)
  if quota_id is some(wanted) {
    if not survey.quotas.any(it => it.id == wanted) {
      fail calls.not_found("This survey has no such quota.")
    }

    keys.retain(key => db.responses.get(key) is some(response) and response.places.has(wanted))
  }

  Tally { base: keys.size, counts: sorted_by_choice(count_picks(db, keys)) }
}

fn count_picks(db: State, keys: [ResponseKey]) -> Map<Int, Int> {
  claim every id: Int {
    (result.get(id) else 0) == keys.sum(key => picks_at(db, key).count(it => it == id))
  }

  var counts = Map<Int, Int>()
  for key in keys {
    for pick in read_picks(db, key) { counts.get_or_insert(pick, 0) += 1 }
  }

  counts
}

fn sorted_by_choice(counts: Map<Int, Int>) -> Map<Int, Int> {
  claim every id: Int { result.get(id) == counts.get(id) }

  Map.of(counts.keys().sorted(), id => (id, counts[id]))
}

// ## The spreadsheet

// Has a column for each question, and a row for each finished survey.
pub type Spreadsheet { columns: List<Question>, rows: List<List<Ticks>> }

pub fn spreadsheet(db: State, user: User, id: Str) -> Spreadsheet {
  claim if succeeds { may_read_results(db, user, id) }

  survey = access.survey_to_run(db, user, id)
  columns = screening_questions(survey.questions) + main_questions(survey.questions)
  var rows = finished_keys(db, id).map(key => {
    picks = Set.of(read_picks(db, key))
    columns.map(question => ticks_for(question, picks))
  })

  rows.sort()
  Spreadsheet { columns, rows }
}

// Writes a row at a time, since the text can be far larger than a request's memory.
pub fn Spreadsheet.write<E>(self, add: fn([u8]) fails E) fails E {
  var sheet = csv.Writer.for_people(',', @columns.map(_ => csv.ColumnFormat.words))
  sheet.write_row(@columns.map(question => Text(question.prompt)))
  add("\u{feff}{sheet.take_text()}")  // Excel needs this mark, to read it as UTF-8.
  for row in @rows {
    sheet.write_row(List.filled_by(row.size, i => ticked_labels(@columns[i], row[i]).join("; ")))
    add(sheet.take_text())
  }
}

// ## Reading the answers

spec fn may_read_results(db: State, user: User, id: Str) -> Bool {
  db.surveys.row(id) is some(survey)
    and (survey.author_id == user.id or user.role >= Role.admin.rank())
}

fn finished_keys(db: State, id: Str) -> List<ResponseKey> {
  db.responses.all_with_key(it => it.finished, id).keys()
}

fn read_picks(db: State, key: ResponseKey) -> List<Int> {
  claim result == picks_at(db, key)

  response = db.responses.get(key) else panic("an index has only the keys of saved rows")
  opened(response.screening) + opened(response.answers)
}

fn opened(stored: Private<List<Int>>) -> List<Int> {
  stored.read(private_rows.read_as(stored.owner)) else panic("a row's owner can read it")
}
