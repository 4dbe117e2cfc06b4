// A survey as it's saved.
import ../share/questionnaire { Question, screening_questions }
import ../share/quota_terms { Quota }
import ../share/survey_details { Details, Status }

pub data Survey {
  author_id: Text,
  details: Details,
  status: Status = :draft,
  questions: List<Question> = [],
  quotas: List<Quota> = [],
}

// Returns a quota that names a choice which no screening question offers.
pub fn Survey.dangling_quota(self) -> Quota? {
  screening = screening_questions(@questions)
  @quotas.first_where(quota => quota.choice_ids.any(id => not screening.any(it => it.offers(id))))
}

pub fn Survey.screens_out(self, picks: [Int]) -> Bool {
  @quotas.any(quota => quota.cap == 0 and quota.matches(@questions, picks))
}

// Returns the ids of the quotas that someone with these screening answers counts in.
pub fn Survey.matching_quotas(self, picks: [Int]) -> List<Text> {
  claim every quota in @quotas {
    if quota.matches(@questions, picks) { result.has(quota.id) }
  }

  claim every id in result {
    any quota in @quotas { quota.id == id and quota.matches(@questions, picks) }
  }

  @quotas.filter(quota => quota.matches(@questions, picks)).map(quota => copy quota.id)
}
