// Writing a survey's questions.
import calls { Edit, Seen }
import unicode
import server/backend { Tx, User }
import ../share/questionnaire { Question, Wording, max_questions }
import ../share/routing { nameable_questions }
import ./access
import ./state { State }
import ./survey { Survey }

export mutation add(user: User, edit db: State, edit tx: Tx, survey_id: Text, wording: Wording) {
  var survey = access.draft_to_edit(db, user, survey_id)
  if survey.questions.size >= max_questions {
    fail calls.invalid("A survey can have up to {max_questions} questions.")
  }

  survey.questions.push(Question(tx.new_id(), wording))
  save(edit db, survey_id, survey)
}

export mutation update(
  user: User,
  edit db: State,
  survey_id: Text,
  question_id: Text,
  change: Edit<Wording>,
) -> Wording {
  var survey = access.draft_to_edit(db, user, survey_id)
  position = position_of(survey, question_id)
  wording = change.over(survey.questions[position].wording())
  survey.questions[position] = Question(question_id, wording)
  save(edit db, survey_id, survey)
  wording
}

export mutation remove(user: User, edit db: State, survey_id: Text, seen: Seen<Question>) {
  var survey = access.draft_to_edit(db, user, survey_id)
  removed = survey.questions.remove(position_of(survey, seen.value.id))
  seen.check_unchanged(removed)
  save(edit db, survey_id, survey)
}

// Puts a question before another, or at the end.
export mutation move(
  user: User,
  edit db: State,
  survey_id: Text,
  question_id: Text,
  before_id: Text?,
) {
  var survey = access.draft_to_edit(db, user, survey_id)
  moved = survey.questions.remove(position_of(survey, question_id))
  position = if before_id is some(id) { position_of(survey, id) } else { survey.questions.size }
  survey.questions.insert(position, moved)
  save(edit db, survey_id, survey)
}

fn position_of(survey: Survey, question_id: Str) -> Size {
  survey.questions.find_where(question => question.id == question_id)
    else fail calls.not_found("That question has been deleted.")
}

fn save(edit db: State, survey_id: Str, survey: Survey) {
  check_choices_differ(survey.questions)
  check_conditions(survey.questions)
  if survey.dangling_quota() is some(quota) {
    saved = db.surveys.get(survey_id) else panic("only a saved survey is edited")
    name = quota.full_name(saved.quotas, saved.questions)
    fail calls.invalid("The quota “{name}” depends on that. Change or delete the quota first.")
  }

  db.surveys.put(survey_id, survey)
}

fn check_choices_differ(questions: [Question]) {
  var ids = Set<Int>()
  for question in questions {
    var labels = Set<Text>()
    for choice in question.choices {
      if not labels.add(unicode.name_key(choice.label)) {
        fail calls.invalid("“{choice.label}” is listed twice.")
      }

      if not ids.add(choice.id) {
        fail calls.invalid(
          "“{choice.label}” clashes with another choice. Remove it and add it again."
        )
      }
    }
  }
}

fn check_conditions(questions: [Question]) {
  for position, question in questions {
    if question.condition.is_empty() { continue }
    if question.kind is :screening {
      fail calls.invalid(
        "“{question.prompt}” can't have a condition, since screening questions are always asked."
      )
    }

    nameable =
      nameable_questions(questions, position).flat_map(it => it.choices.map(choice => choice.id))
    allowed = Set.of(nameable)
    if not question.condition.all(id => allowed.has(id)) {
      fail calls.invalid(
        "That would break the condition of “{question.prompt}”, which can only name choices of screening questions and of earlier main questions."
      )
    }
  }
}
