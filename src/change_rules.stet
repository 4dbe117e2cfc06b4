// The rules about who may make a change, and when. `State.rules` runs each group, and rules.stet
// says what the longer ones mean for a row. A `guard_rule` is checked as each change is saved. A
// `keeps_rule` is too, and its `proved require` has it proved of every mutation as well.
part of state

import server/saved_state { Tx }

fn check_names(before: State, after: State, edit tx: Tx) {
  State { names, .. } = after

  only_own_name = names.all_changes(before.names, (member_id, _, _) => member_id == tx.user_id)
  tx.guard_rule(
    "only an admin can set someone else's name",
    only_own_name or tx.role >= Role.admin.rank(),
  )
}

fn check_surveys(before: State, after: State, edit tx: Tx) {
  State { surveys, .. } = after

  is_author = surveys.all_new_values(before.surveys, it => it.author_id, id => id == tx.user_id)
  kept_author = tx.keeps_rule("nobody puts a survey in someone else's name", is_author)
  proved require kept_author

  is_same_author = surveys.all_changes(before.surveys, (_, old_survey, new_survey) => {
    old_survey is none or new_survey is none or old_survey?.author_id == new_survey?.author_id
  })

  kept_same_author = tx.keeps_rule("a survey keeps its author", is_same_author)
  proved require kept_same_author

  is_in_charge = surveys.all_changes(before.surveys, (_, old_survey, new_survey) => {
    (old_survey else new_survey) is some(survey) and rules.is_in_charge(tx, survey)
  })

  kept_in_charge = tx.keeps_rule("only its researcher or an admin changes a survey", is_in_charge)
  proved require kept_in_charge
}

fn check_responses(before: State, after: State, edit tx: Tx) {
  State { responses, .. } = after

  is_own = responses.all_changes(before.responses, (key, old_row, new_row) => {
    key.1 == tx.user_id or rules.is_timing_out(before, key, old_row, new_row, tx.now)
  })

  kept_own = tx.keeps_rule("nobody else changes a response, except to end an expired hold", is_own)
  proved require kept_own

  stays_out = responses.all_changes(before.responses, (_, old_row, new_row) => {
    old_row?.stage is not some(:screened_out) or new_row?.stage is some(:screened_out)
  })

  kept_out = tx.keeps_rule("whoever is screened out stays out", stays_out)
  proved require kept_out

  // A change that grew with its survey would one day need more memory than a request has.
  is_small = changed_keys(before.responses, responses).size <= 100
  tx.guard_rule("no change rewrites more than 100 responses", is_small)
}

// Anyone may finish during a hold. A late finish has to pass two rules: the first says whom it may
// count, and the second which request may do it. Without the second, Finish could accept an expired
// hold.
fn check_finishing(before: State, after: State, edit tx: Tx) {
  State { responses, late_presses, .. } = after

  is_eligible = responses.all_changes(before.responses, (key, old_row, new_row) => {
    not rules.is_late_finish(before, key, old_row, new_row, tx.now)
      or rules.may_finish_late(after, key, old_row, new_row)
  })

  kept_eligible = tx.keeps_rule(
    "finishing takes an unexpired hold, or the saved answers of one that could be renewed",
    is_eligible,
  )
  proved require kept_eligible

  is_pressed = responses.all_changes(before.responses, (key, old_row, new_row) => {
    not rules.is_late_finish(before, key, old_row, new_row, tx.now)
      or late_presses.count(key.0) > before.late_presses.count(key.0)
  })

  kept_pressed =
    tx.keeps_rule("only “Finish now” counts someone who has no unexpired hold", is_pressed)
  proved require kept_pressed
}

fn check_holds(before: State, after: State, edit tx: Tx) {
  State { responses, cutoffs, .. } = after

  is_past = cutoffs.all_changes(before.cutoffs, (id, _, new_cutoff) => {
    new_cutoff is not some(cutoff) or rules.has_passed(before, id, cutoff, tx.now)
  })

  kept_past = tx.keeps_rule("a cutoff ends no hold early", is_past)
  proved require kept_past

  is_fair_hold = responses.all_changes(before.responses, (key, old_row, new_row) => {
    rules.is_fair_hold(before, after, key, old_row, new_row, tx.now)
  })

  kept_fair_hold = tx.keeps_rule(
    "a hold starts in someone else's open survey, and lasts its time limit",
    is_fair_hold,
  )
  proved require kept_fair_hold

  counts_holds = responses.all_changes(before.responses, (key, old_row, new_row) => {
    rules.counts_holds(before, key, old_row, new_row, tx.now)
  })

  kept_count = tx.keeps_rule("each hold is counted, and nobody starts a fourth", counts_holds)
  proved require kept_count
}
