// What the finished surveys say. Their rows are saved in the order that people joined, which a
// researcher may know, so nothing here is returned in that order.
import calls
import csv
import server/backend { User }
import server/private_rows
import ../share/questionnaire { Question, main_questions, screening_questions }
import ./access
import ./census { all_keys, has_pick, is_asked_of, is_finished, is_in_group, picks_at }
import ./list_lemmas
import ./promises
import ./response { ResponseKey }
import ./roles { Role }
import ./state { State }
import ./survey { Survey }
import ./ticks { Ticks, ticked_labels, ticks_for }
import ./valid_state { is_valid }

// ## Tallies

// `base` is how many finished surveys were counted. `counts` is by choice, and leaves out those
// that nobody picked. `asked` is how many of them were asked each question, by its id.
pub data Tally { base: Int, counts: Map<Int, Int>, asked: Map<Text, Int> }

// Counts everyone who finished, or only those in one quota.
export query tally(user: User, db: State, id: Text, quota_id: Text?) -> Tally {
  claim if succeeds { may_read_results(db, user, id) }
  claim if succeeds and is_valid(db) {
    counted = all_keys(db).filter(key => is_counted(db, key, id, quota_id))
    result.base == counted.size and every choice: Int {
      (result.counts.get(choice) else 0) == times_picked(db, counted, choice)
    }
  }

  // A question's base is exactly the counted surveys that were asked it.
  claim if succeeds and is_valid(db) {
    counted = all_keys(db).filter(key => is_counted(db, key, id, quota_id))
    db.surveys.row(id) is some(saved) and every question in saved.questions {
      result.asked.get(question.id) == counted.count(key => is_asked_of(db, key, question))
    }
  }

  survey = access.survey_to_run(db, user, id)
  var keys = finished_keys(db, id)
  if quota_id is some(wanted) {
    quota = survey.quotas.first_where(it => it.id == wanted)
      else fail calls.not_found("This survey has no such quota.")
    keys =
      keys.filter(key => db.responses.get(key) is some(response) and response.places.has(quota.id))

    // Having the place is the same as matching the quota.
    proof {
      if is_valid(db) { promises.places_follow_answers(db, id, survey, quota) }
    }
  }

  proof {
    if is_valid(db) {
      counted_keys_add_up(db, id, quota_id, keys)
      bases_add_up(db, id, quota_id, survey, keys)
    }
  }

  Tally {
    base: keys.size,
    counts: sorted_by_choice(count_picks(db, user, keys)),
    asked: by_id(survey.questions, count_asked(db, user, keys, survey.questions)),
  }
}

spec fn is_counted(db: State, key: ResponseKey, id: Text, quota_id: Text?) -> Bool {
  survey = db.surveys.row(id) else return false
  key.0 == id
    and is_finished(db, key)
    and (quota_id is none
      or any quota in survey.quotas { quota_id == quota.id and is_in_group(db, key, id, quota) })
}

proof fn counted_keys_add_up(db: State, id: Text, quota_id: Text?, keys: [ResponseKey]) {
  require keys.all_distinct(key => key)
  require every key: ResponseKey { keys.has(key) == is_counted(db, key, id, quota_id) }

  spec counted = all_keys(db).filter(key => is_counted(db, key, id, quota_id))
  claim keys.size == counted.size by { list_lemmas.same_keys_add_up_alike(keys, counted, _ => 1) }
  claim every choice: Int {
    times_picked(db, keys, choice) == times_picked(db, counted, choice)
  } by {
    list_lemmas.same_keys_add_up_alike(
      keys,
      counted,
      key => picks_at(db, key).count(it => it == choice),
    )
  }
}

spec fn times_picked(db: State, keys: [ResponseKey], choice: Int) -> Int {
  keys.sum(key => picks_at(db, key).count(it => it == choice))
}

fn count_picks(db: State, user: User, keys: [ResponseKey]) -> Map<Int, Int> {
  proved require every key in keys { may_read_picks(db, user, key) }
  claim every id: Int { (result.get(id) else 0) == times_picked(db, keys, id) }

  var counts = Map<Int, Int>()
  for key in keys {
    for pick in read_picks(db, user, key) { counts.get_or_insert(pick, 0) += 1 }
  }

  counts
}

// A finished survey answers just what it was asked, which is far quicker to test than a condition.
fn count_asked(db: State, user: User, keys: [ResponseKey], questions: [Question]) -> List<Int> {
  proved require every key in keys { may_read_picks(db, user, key) }
  claim result.size == questions.size
  claim if every key in keys { answers_what_it_is_asked(db, key, questions) } {
    every i, question in questions {
      result[i] == keys.count(key => is_asked_of(db, key, question))
    }
  }

  if questions.all(question => question.condition.is_empty()) {
    return List.filled(questions.size, keys.size)
  }

  var counts = List.filled(questions.size, 0)
  for at, key in keys {
    invariant counts.size == questions.size and every i, question in questions {
      counts[i] == keys[..at].count(it => has_pick(question, picks_at(db, it)))
    }

    picks = Set.of(read_picks(db, user, key))
    counts = List.filled_by(
      questions.size,
      i => counts[i] + Int(questions[i].choices.any(choice => picks.has(choice.id))),
    )
  }

  counts
}

spec fn answers_what_it_is_asked(db: State, key: ResponseKey, questions: [Question]) -> Bool {
  is_finished(db, key) and db.surveys.row(key.0) is not none and every question in questions {
    has_pick(question, picks_at(db, key)) == is_asked_of(db, key, question)
  }
}

proof fn bases_add_up(db: State, id: Text, quota_id: Text?, survey: Survey, keys: [ResponseKey]) {
  require is_valid(db), db.surveys.row(id) == survey, keys.all_distinct(key => key)
  require every key: ResponseKey { keys.has(key) == is_counted(db, key, id, quota_id) }

  spec counted = all_keys(db).filter(key => is_counted(db, key, id, quota_id))
  claim survey.questions.all_distinct(question => question.id)
  claim every key in keys { answers_what_it_is_asked(db, key, survey.questions) } by {
    promises.a_finished_survey_answers_all_that_it_was_asked(db, key)
    promises.nobody_answers_a_skipped_question(db, key, survey)
  }

  claim every question in survey.questions {
    keys.count(key => is_asked_of(db, key, question))
      == counted.count(key => is_asked_of(db, key, question))
  } by {
    list_lemmas.subset_counts_no_more(
      keys,
      key => is_asked_of(db, key, question),
      counted,
      key => is_asked_of(db, key, question),
    )
    list_lemmas.subset_counts_no_more(
      counted,
      key => is_asked_of(db, key, question),
      keys,
      key => is_asked_of(db, key, question),
    )
  }
}

fn by_id(questions: [Question], counts: [Int]) -> Map<Text, Int> {
  proved require counts.size == questions.size
  claim if questions.all_distinct(question => question.id) {
    every i, question in questions { result.get(question.id) == counts[i] }
  }

  var found = Map<Text, Int>()
  for i, question in questions { found[question.id] = counts[i] }
  found
}

fn sorted_by_choice(counts: Map<Int, Int>) -> Map<Int, Int> {
  claim every id: Int { result.get(id) == counts.get(id) }

  Map.of(counts.keys().sorted(), id => (id, counts[id]))
}

// ## The spreadsheet

// Has a column for each question, and a row for each finished survey.
pub type Spreadsheet { columns: List<Question>, rows: List<List<Ticks>> }

pub fn spreadsheet(db: State, user: User, id: Str) -> Spreadsheet {
  claim if succeeds { may_read_results(db, user, id) }

  survey = access.survey_to_run(db, user, id)
  columns = screening_questions(survey.questions) + main_questions(survey.questions)
  var rows = finished_keys(db, id).map(key => {
    picks = Set.of(read_picks(db, user, key))
    columns.map(question => ticks_for(question, picks))
  })

  rows.sort()
  Spreadsheet { columns, rows }
}

// Writes a row at a time, since the text can be far larger than a request's memory.
pub fn Spreadsheet.write<E>(self, add: fn([u8]) fails E) fails E {
  var sheet = csv.Writer.for_people(',', @columns.map(_ => csv.ColumnFormat.words))
  sheet.write_row(@columns.map(question => Text(question.prompt)))
  add("\u{feff}{sheet.take_text()}")  // Excel needs this mark, to read it as UTF-8.
  for row in @rows {
    sheet.write_row(List.filled_by(row.size, i => ticked_labels(@columns[i], row[i]).join("; ")))
    add(sheet.take_text())
  }
}

// ## Reading the answers

spec fn may_read_results(db: State, user: User, id: Str) -> Bool {
  db.surveys.row(id) is some(survey)
    and user.role >= (if survey.author_id == user.id { Role.researcher } else { Role.admin }).rank()
}

spec fn may_read_picks(db: State, user: User, key: ResponseKey) -> Bool {
  is_finished(db, key) and may_read_results(db, user, key.0)
}

fn finished_keys(db: State, id: Str) -> List<ResponseKey> {
  claim result.all_distinct(key => key)
  claim every key: ResponseKey { result.has(key) == (key.0 == id and is_finished(db, key)) }

  db.responses.all_with_key(it => it.finished, id).keys()
}

fn read_picks(db: State, user: User, key: ResponseKey) -> List<Int> {
  proved require may_read_picks(db, user, key)
  claim result == picks_at(db, key)

  response = db.responses.get(key) else panic("an index has only the keys of saved rows")
  reader = private_rows.read_as(key.1)
  screening = response.screening.read(reader) else panic("answers belong to their respondent")
  answers = response.answers.read(reader) else panic("answers belong to their respondent")
  screening + answers
}
