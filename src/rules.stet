// What each rule in state.stet means for a row. These are written apart from the mutations, so that
// one slip can't change both.
import server/saved_state { Tx }
import ./roles { Role }
import ./survey { Survey }

pub fn is_in_charge(tx: Tx, survey: Survey) -> Bool {
  tx.role >= Role.admin.rank()
    or (tx.role >= Role.researcher.rank() and survey.author_id == tx.user_id)
}

pub fn keeps_published_design(old_survey: Survey?, new_survey: Survey?) -> Bool {
  published = old_survey else return true
  if published.status is :draft { return true }

  edited = new_survey else return false
  edited.status is not :draft
    and edited.questions == published.questions
    and has_same_groups(published, edited)
}

fn has_same_groups(a: Survey, b: Survey) -> Bool {
  if a.quotas.size != b.quotas.size { return false }
  for i, quota in a.quotas {
    if quota.id != b.quotas[i].id or quota.choice_ids != b.quotas[i].choice_ids { return false }
  }

  true
}
