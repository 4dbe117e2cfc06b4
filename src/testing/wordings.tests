// Short ways to write a question or a quota.
import /share/questionnaire { Choice, Kind, Label, Prompt, Wording }
import /share/quota_terms { Cap, QuotaName, Terms }

// Its choices' ids count up from `first_id`.
pub fn worded(prompt: Prompt, kind: Kind, first_id: Int, labels: [Label]) -> Wording {
  choices = List.filled_by(labels.size, i => Choice { id: first_id + i, label: labels[i] })
  Wording { prompt, kind, choices }
}

pub fn yes_or_no(prompt: Prompt, kind: Kind, yes_id: Int, no_id: Int) -> Wording {
  Wording {
    prompt,
    kind,
    choices: [Choice { id: yes_id, label: "Yes" }, Choice { id: no_id, label: "No" }],
  }
}

pub fn capped(name: QuotaName, cap: Cap, choice_ids: List<Int>) -> Terms {
  Terms { name, cap, choice_ids }
}
