// Setting a survey's quotas.
import calls { Edit, Seen }
import server/backend { Now, Tx, User }
import ../share/quota_terms { Cap, Quota, Terms }
import ./access
import ./holds
import ./places
import ./state { State }
import ./survey { Survey }

pub const max_quotas = 100

export mutation add(user: User, edit db: State, edit tx: Tx, survey_id: Text, terms: Terms) {
  var survey = access.draft_to_edit(db, user, survey_id)
  survey.quotas.push(Quota(tx.new_id(), terms))
  save(edit db, survey_id, survey)
}

// Adds a quota for each choice in a screening question.
export mutation split(
  user: User,
  edit db: State,
  edit tx: Tx,
  survey_id: Text,
  question_id: Text,
  cap: Cap,
) {
  var survey = access.draft_to_edit(db, user, survey_id)
  question = survey.questions.first_where(it => it.id == question_id)
    else fail calls.not_found("That question has been deleted.")
  for choice in question.choices {
    survey.quotas.push(Quota { id: tx.new_id(), name: choice.label, cap, choice_ids: [choice.id] })
  }

  save(edit db, survey_id, survey)
}

export mutation update(
  user: User,
  edit db: State,
  now: Now,
  survey_id: Text,
  quota_id: Text,
  change: Edit<Terms>,
) -> Terms {
  var survey = access.survey_to_run(db, user, survey_id)
  position = position_of(survey, quota_id)
  terms = change.over(survey.quotas[position].terms())
  if survey.status is not :draft and terms.choice_ids != survey.quotas[position].choice_ids {
    fail calls.invalid("This survey has been published, so who counts in a quota can't change.")
  }

  survey.quotas[position] = Quota(quota_id, terms)
  holds.release_expired(edit db, survey_id, now)
  places.check_caps(db, survey_id, survey.quotas)
  save(edit db, survey_id, survey)
  terms
}

export mutation remove(user: User, edit db: State, survey_id: Text, seen: Seen<Quota>) {
  var survey = access.draft_to_edit(db, user, survey_id)
  removed = survey.quotas.remove(position_of(survey, seen.value.id))
  seen.check_unchanged(removed)
  save(edit db, survey_id, survey)
}

fn position_of(survey: Survey, quota_id: Str) -> Size {
  survey.quotas.find_where(quota => quota.id == quota_id)
    else fail calls.not_found("That quota has been deleted.")
}

fn save(edit db: State, survey_id: Str, survey: Survey) {
  if survey.quotas.size > max_quotas {
    fail calls.invalid("A survey can have up to {max_quotas} quotas.")
  }

  if survey.dangling_quota() is not none {
    fail calls.invalid("One of those answers is no longer in a screening question.")
  }

  db.surveys.put(survey_id, survey)
}
