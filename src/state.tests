// These tests break each rule in `State.rules` on purpose. The mutations never do, so nothing else
// would notice if a rule were weakened or removed.
import ../share/questionnaire { Question }
import ../share/quota_terms { Quota }
import ../share/survey_details { Details }
import ./questions { yes_or_no }

// Returns whether the rules let `user_id` make this edit, starting from a State in which Rae has
// a draft and an open survey.
fn is_allowed(user_id: Str, role: Int = 0, make_edit: fn(edit State)) -> Bool {
  var before = State {}
  before.surveys.insert("draft", survey_by("rae"))
  before.surveys.insert("tea", tea_survey())
  var after = copy before, tx = saved_state.fake_tx(user_id, Moment.epoch(), role)
  make_edit(edit after)
  saved_state.run_rules(before, after, edit tx)
  tx.broken_rule is none  // It's an Error, whose text() is the rule's message, or else its name.
}

test "only an admin can set someone else's name" {
  expect is_allowed("ann", db => db.names.put("ann", "Ann"))
  expect not is_allowed("bo", db => db.names.put("ann", "Ann"))
  expect is_allowed("bo", Role.admin.rank(), db => db.names.put("ann", "Ann"))
}

fn survey_by(author_id: Str) -> Survey { Survey { author_id, details: Details { title: "Tea" } } }

pub fn tea_survey() -> Survey {
  Survey {
    ..survey_by("rae"),
    status: :open,
    questions: [
      Question("age", yes_or_no("Young?", :screening, 1, 2)),
      Question("milk", yes_or_no("Milk?", :single, 3, 4)),
    ],
    quotas: [
      Quota { id: "all", name: "All", cap: 5, choice_ids: [] },
      Quota { id: "young", name: "Young", cap: 1, choice_ids: [1] },
    ],
  }
}

fn may_edit_tea(change: fn(edit Survey)) -> Bool {
  is_allowed("rae", Role.researcher.rank(), db => { _ = db.surveys.update("tea", change) })
}

test "nobody puts a survey in someone else's name" {
  rank = Role.researcher.rank()
  expect is_allowed("rae", rank, db => db.surveys.put("new", survey_by("rae")))
  expect not is_allowed("sam", Role.admin.rank(), db => db.surveys.put("new", survey_by("rae")))
}

test "a survey keeps its author" {
  rank = Role.admin.rank()
  expect not is_allowed("sam", rank, db => db.surveys.put("draft", survey_by("sam")))
  expect not is_allowed("sam", rank, db => db.surveys.put("tea", Survey {
    ..tea_survey(),
    author_id: "sam",
  }))
}

test "only its researcher or an admin changes a survey" {
  rank = Role.researcher.rank()
  expect is_allowed("rae", rank, db => db.surveys.remove("draft"))
  expect is_allowed("sam", Role.admin.rank(), db => db.surveys.remove("draft"))
  expect not is_allowed("sam", rank, db => db.surveys.remove("draft"))
  expect not is_allowed("sam", rank, db => db.surveys.put("draft", survey_by("sam")))
  expect not is_allowed("ann", db => db.surveys.put("new", survey_by("ann")))
}

test "a published survey's questions and groups are fixed" {
  expect may_edit_tea(survey => { survey.status = :closed })
  expect may_edit_tea(survey => { survey.quotas[1].cap = 2 })
  expect not may_edit_tea(survey => { survey.status = :draft })
  expect not may_edit_tea(survey => { survey.questions[1].prompt = "Gin?" })
  expect not may_edit_tea(survey => { survey.questions[1].condition = [1] })
  expect not may_edit_tea(survey => { survey.questions[1].choices[0].is_exclusive = true })
  expect not may_edit_tea(survey => { survey.quotas[1].choice_ids = [2] })
  expect not may_edit_tea(survey => survey.quotas.truncate(1))
  expect not is_allowed("rae", Role.admin.rank(), db => db.surveys.remove("tea"))
}

fn may_draft_tea(change: fn(edit Survey)) -> Bool {
  var survey = Survey { ..tea_survey(), status: :draft }
  change(edit survey)
  id = each("draft", "new")
  is_allowed("rae", Role.researcher.rank(), db => db.surveys.put(id, survey))
}

test "no two of a survey's choices share an id" {
  expect may_draft_tea(survey => { survey.questions[1].choices[1].id = 5 })
  expect not may_draft_tea(survey => { survey.questions[1].choices[1].id = 3 })
  expect not may_draft_tea(survey => { survey.questions[1].choices[1].id = 2 })
}

test "a quota names only screening choices" {
  expect may_draft_tea(survey => { survey.quotas[1].choice_ids = [2, 1] })
  expect not may_draft_tea(survey => { survey.quotas[1].choice_ids = [1, 3] })
  expect not may_draft_tea(survey => { survey.questions[0].choices[0].id = 5 })
  expect not may_draft_tea(survey => { survey.questions[0].kind = :single })
}

test "only a main question has a condition, which names screening or earlier choices" {
  sugar = Question { ..Question("sugar", yes_or_no("Sugar?", :single, 5, 6)), condition: [3, 1] }
  expect may_draft_tea(survey => survey.questions.push(sugar))
  expect may_draft_tea(survey => {
    survey.questions = survey.questions.reversed()
    survey.questions.insert(1, sugar)
  })

  expect not may_draft_tea(survey => survey.questions.insert(1, sugar))
  expect not may_draft_tea(survey => survey.questions.push(Question { ..sugar, kind: :screening }))
  expect not may_draft_tea(survey => { survey.questions[1].condition = [1, 4] })
  expect not may_draft_tea(survey => { survey.questions[1].condition = [99] })
}

test "no two of a survey's quotas or questions share an id" {
  expect may_draft_tea(survey => { survey.quotas[1].id = "age" })
  expect not may_draft_tea(survey => { survey.quotas[1].id = "all" })
  expect not may_draft_tea(survey => { survey.questions[1].id = "age" })
}
