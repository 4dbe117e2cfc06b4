// These break each rule about names and surveys on purpose. response_rules.tests has the rest.
import ../share/questionnaire { Question }
import ../share/survey_details { Details }
import ./roles { Role }
import ./state { State }
import ./survey { Survey }
import ./testing/rule_breaking { broken_from }
import ./testing/tiny { tiny_survey }
import ./testing/wordings { yes_or_no }

fn draft_by(author_id: Str) -> Survey { Survey { author_id, details: Details { title: "Tea" } } }

// It starts from a State in which Rae has a draft and an open survey.
fn broken_by(user_id: Str, role: Role, make_edit: fn(edit State)) -> Text {
  var before = State {}
  before.surveys.insert("draft", draft_by("rae"))
  before.surveys.insert("tiny", tiny_survey())
  broken_from(before, user_id, 0m, role, make_edit)
}

test "only an admin can set someone else's name" {
  expect broken_by("ann", :respondent, db => db.names.put("ann", "Ann")) == ""
  expect broken_by("bo", :admin, db => db.names.put("ann", "Ann")) == ""
  expect broken_by("bo", :respondent, db => db.names.put("ann", "Ann")).contains("only an admin")
}

test "nobody puts a survey in someone else's name" {
  expect broken_by("rae", :researcher, db => db.surveys.put("new", draft_by("rae"))) == ""
  expect broken_by("sam", :admin, db => db.surveys.put("new", draft_by("rae")))
    .contains("nobody puts")
}

test "a survey keeps its author" {
  for rule in [
    broken_by("sam", :admin, db => db.surveys.put("draft", draft_by("sam"))),
    broken_by("sam", :admin, db => db.surveys.put("tiny", Survey {
      ..tiny_survey(),
      author_id: "sam",
    })),
    broken_by("sam", :researcher, db => db.surveys.put("draft", draft_by("sam"))),
  ] {
    expect rule.contains("keeps its author")
  }
}

test "only its researcher or an admin changes a survey" {
  expect broken_by("rae", :researcher, db => db.surveys.remove("draft")) == ""
  expect broken_by("sam", :admin, db => db.surveys.remove("draft")) == ""
  for rule in [
    broken_by("sam", :researcher, db => db.surveys.remove("draft")),
    broken_by("ann", :respondent, db => db.surveys.put("new", draft_by("ann"))),
  ] {
    expect rule.contains("only its researcher")
  }
}

fn broken_by_editing(change: fn(edit Survey)) -> Text {
  broken_by("rae", :researcher, db => { _ = db.surveys.update("tiny", change) })
}

test "a published survey's questions and groups are fixed" {
  expect broken_by_editing(survey => { survey.status = :closed }) == ""
  expect broken_by_editing(survey => { survey.quotas[1].cap = 2 }) == ""
  for rule in [
    broken_by_editing(survey => { survey.status = :draft }),
    broken_by_editing(survey => { survey.questions[1].prompt = "Gin?" }),
    broken_by_editing(survey => { survey.questions[1].condition = [1] }),
    broken_by_editing(survey => { survey.questions[1].choices[0].is_exclusive = true }),
    broken_by_editing(survey => { survey.quotas[1].choice_ids = [2] }),
    broken_by_editing(survey => survey.quotas.truncate(1)),
    broken_by("rae", :admin, db => db.surveys.remove("tiny")),
  ] {
    expect rule.contains("are fixed")
  }
}

// The changed survey is saved over the draft, or as a new one.
fn broken_by_drafting(change: fn(edit Survey)) -> Text {
  var survey = Survey { ..tiny_survey(), status: :draft }
  change(edit survey)
  id = each("draft", "new")
  broken_by("rae", :researcher, db => db.surveys.put(id, survey))
}

test "no two of a survey's choices share an id" {
  expect broken_by_drafting(survey => { survey.questions[1].choices[1].id = 5 }) == ""
  for id in [3, 2] {
    expect broken_by_drafting(survey => { survey.questions[1].choices[1].id = id })
      .contains("choices share an id")
  }
}

test "a quota names only screening choices" {
  expect broken_by_drafting(survey => { survey.quotas[1].choice_ids = [2, 1] }) == ""
  for rule in [
    broken_by_drafting(survey => { survey.quotas[1].choice_ids = [1, 3] }),
    broken_by_drafting(survey => { survey.questions[0].choices[0].id = 5 }),
    broken_by_drafting(survey => { survey.questions[0].kind = :single }),
  ] {
    expect rule.contains("only screening choices")
  }
}

test "only a main question has a condition, which names screening or earlier choices" {
  sugar = Question { ..Question("sugar", yes_or_no("Sugar?", :single, 5, 6)), condition: [3, 1] }
  expect broken_by_drafting(survey => survey.questions.push(sugar)) == ""
  expect "" == broken_by_drafting(survey => {
    survey.questions = survey.questions.reversed()
    survey.questions.insert(1, sugar)
  })

  for rule in [
    broken_by_drafting(survey => survey.questions.insert(1, sugar)),
    broken_by_drafting(survey => survey.questions.push(Question { ..sugar, kind: :screening })),
    broken_by_drafting(survey => { survey.questions[1].condition = [1, 4] }),
    broken_by_drafting(survey => { survey.questions[1].condition = [99] }),
  ] {
    expect rule.contains("has a condition")
  }
}

test "no two of a survey's quotas or questions share an id" {
  expect broken_by_drafting(survey => { survey.quotas[1].id = "age" }) == ""
  for rule in [
    broken_by_drafting(survey => { survey.quotas[1].id = "all" }),
    broken_by_drafting(survey => { survey.questions[1].id = "age" }),
  ] {
    expect rule.contains("quotas or questions share an id")
  }
}
