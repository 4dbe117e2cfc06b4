// What the server saves, and the rules that it follows. Rows are held in memory, and each change is
// synced to a log on disk before the reply is sent.
part counts

import server/change_time { ChangeTime }
import server/members
import server/saved_state
import server/store
import ./changes { changed_keys }
import ./lateness { LatePresses }
import ./response { Response, ResponseIndexes, ResponseKey }
import ./roles { Role }
import ./rules
import ./survey { Survey }
import ./valid_state { is_one_change, is_valid }

// A form shows the message that follows each `where`.
pub type UserName = Text
  where not it.is_blank() and it.char_count() <= 100, "Enter a name of up to 100 characters."

pub type State {
  // By user id. Show these to others, and not email addresses.
  pub names: store.Table<Text, UserName> = store.Table(),
  pub surveys: store.Table<Text, Survey> = store.Table(),  // by id
  pub responses: store.Table<ResponseKey, Response, store.InMemory, ResponseIndexes> =
    store.Table(),

  // By survey, while it has more expired holds than one change could rewrite. holds.stet explains.
  pub cutoffs: store.Table<Text, ChangeTime> = store.Table(),
  pub late_presses: LatePresses = LatePresses(),
}

pub State is store.Tables

pub const database = saved_state.Database<State>.new()

// Users sign in with an email address that they've shown is theirs. Their session is in a cookie.
pub const store_options: saved_state.Options = saved_state.Options {
  members: members.Options {
    token_transport: :cookie,
    names: :confirmed_emails,
    // So that an admin who leaves can be removed by another. Any admin can then demote or disable
    // the rest.
    top_role: Role.admin.rank(),
  },
}

pub State is saved_state.Stored {
  keeps_members = true
  keeps_jobs = true
  staff_role = Role.admin.rank()  // The lowest rank for an export that takes `Staff`.

  // This runs after every change, whichever mutation, job or sign-up made it. If a rule is broken,
  // nothing is saved. state.tests and rules.tests break each of them.
  fn rules(before: State, after: State, edit tx: saved_state.Tx) {
    // A new table won't compile until it's listed here. Give it a rule, or write `name: _`.
    State { names, surveys, responses, cutoffs, late_presses } = after

    only_own_name = names.all_changes(before.names, (member_id, _, _) => member_id == tx.user_id)
    tx.guard_rule(
      "only an admin can set someone else's name",
      only_own_name or tx.role >= Role.admin.rank(),
    )

    is_author = surveys.all_new_values(before.surveys, it => it.author_id, id => id == tx.user_id)
    kept_author = tx.keeps_rule("nobody puts a survey in someone else's name", is_author)
    proved require kept_author

    is_same_author = surveys.all_changes(before.surveys, (_, old_survey, new_survey) => {
      old_survey is none or new_survey is none or old_survey?.author_id == new_survey?.author_id
    })

    kept_same_author = tx.keeps_rule("a survey keeps its author", is_same_author)
    proved require kept_same_author

    is_in_charge = surveys.all_changes(before.surveys, (_, old_survey, new_survey) => {
      (old_survey else new_survey) is some(survey) and rules.is_in_charge(tx, survey)
    })

    kept_in_charge = tx.keeps_rule("only its researcher or an admin changes a survey", is_in_charge)
    proved require kept_in_charge

    is_own = responses.all_changes(before.responses, (key, old_row, new_row) => {
      key.1 == tx.user_id or rules.is_timing_out(before, key, old_row, new_row, tx.now)
    })

    kept_own =
      tx.keeps_rule("nobody else changes a response, except to end an expired hold", is_own)
    proved require kept_own

    is_past = cutoffs.all_changes(before.cutoffs, (id, _, new_cutoff) => {
      new_cutoff is not some(cutoff) or rules.has_passed(before, id, cutoff, tx.now)
    })

    kept_past = tx.keeps_rule("a cutoff ends no hold early", is_past)
    proved require kept_past

    is_fair_hold = responses.all_changes(before.responses, (key, old_row, new_row) => {
      rules.is_fair_hold(before, after, key, old_row, new_row, tx.now)
    })

    kept_fair_hold = tx.keeps_rule(
      "a hold starts in someone else's open survey, and lasts its time limit",
      is_fair_hold,
    )
    proved require kept_fair_hold

    is_fair_finish = responses.all_changes(before.responses, (key, old_row, new_row) => {
      rules.is_fair_finish(before, after, key, old_row, new_row, tx.now)
    })

    kept_fair_finish = tx.keeps_rule(
      "finishing takes an unexpired hold, or the saved answers of one that could be renewed",
      is_fair_finish,
    )
    proved require kept_fair_finish

    is_on_time = responses.all_changes(before.responses, (key, old_row, new_row) => {
      late_presses.count(key.0) > before.late_presses.count(key.0)
        or rules.finishes_on_time(before, key, old_row, new_row, tx.now)
    })

    kept_on_time =
      tx.keeps_rule("only “Finish now” counts someone who has no unexpired hold", is_on_time)
    proved require kept_on_time

    is_final = responses.all_old_rows(before.responses, it => it.stage is not :finished(_))
    kept_final = tx.keeps_rule("a finished survey is never changed or removed", is_final)
    proved require kept_final

    stays_out = responses.all_changes(before.responses, (_, old_row, new_row) => {
      old_row?.stage is not some(:screened_out) or new_row?.stage is some(:screened_out)
    })

    kept_out = tx.keeps_rule("whoever is screened out stays out", stays_out)
    proved require kept_out

    counts_holds = responses.all_changes(before.responses, (key, old_row, new_row) => {
      rules.counts_holds(before, key, old_row, new_row, tx.now)
    })

    kept_count = tx.keeps_rule("each hold is counted, and nobody starts a fourth", counts_holds)
    proved require kept_count

    // A change that grew with its survey would one day need more memory than a request has.
    is_small = changed_keys(before.responses, responses).size <= 100
    tx.guard_rule("no change rewrites more than 100 responses", is_small)
  }

  // These run after every change too, and a new release tests them on all the rows that it finds.
  fn invariants(before: State, after: State, edit checks: saved_state.Checks) {
    claim if is_valid(before) and is_one_change(before, after) and checks.have_passed() {
      is_valid(after)
    } by {
      prove every id: Text { census.stay_ended(before, after, id) }
      prove valid_state.is_checked(before, after)
      valid_state.a_checked_change_stays_valid(before, after)
    }

    State { surveys, responses, cutoffs, .. } = after
    survey_ids = changed_keys(before.surveys, surveys)
    response_keys = changed_keys(before.responses, responses)

    choices_differ = survey_ids.all(
      id => surveys.get(id) is not some(survey) or rules.has_distinct_choices(survey.questions)
    )
    checks.guard_rule("no two of a survey's choices share an id", choices_differ)

    quotas_can_match = survey_ids.all(
      id => surveys.get(id) is not some(survey) or rules.names_only_screening_choices(survey)
    )
    checks.guard_rule("a quota names only screening choices", quotas_can_match)

    conditions_look_back = survey_ids.all(
      id => surveys.get(id) is not some(survey) or rules.conditions_look_back(survey.questions)
    )
    checks.guard_rule(
      "only a main question has a condition, which names screening or earlier choices",
      conditions_look_back,
    )

    // These ids come from `tx.new_id`, and a proof doesn't know that those are new.
    ids_differ =
      survey_ids.all(id => surveys.get(id) is not some(survey) or rules.has_distinct_ids(survey))
    checks.guard_rule("no two of a survey's quotas or questions share an id", ids_differ)

    // Without this, a change to a survey could leave its responses with the wrong places.
    is_fixed =
      survey_ids.all(id => rules.keeps_published_design(before.surveys.get(id), surveys.get(id)))
    kept_fixed = checks.keeps_rule("a published survey's questions and groups are fixed", is_fixed)
    proved require kept_fixed

    // Without this, a hold could get back places that have gone to someone else.
    stay_ended =
      changed_keys(before.cutoffs, cutoffs).all(id => rules.revives_no_hold(before, after, id))
    kept_ended = checks.keeps_rule("a hold that was cut off stays ended", stay_ended)
    proved require kept_ended

    places_fit = response_keys.all(key => rules.places_fit(before, after, key))
    kept_places_fit = checks.keeps_rule("nobody gets a place in a full quota", places_fit)
    proved require kept_places_fit

    caps_fit =
      survey_ids.all(id => rules.caps_fit(after, id, before.surveys.get(id), surveys.get(id)))
    kept_caps_fit = checks.keeps_rule("no cap is set below the places that are taken", caps_fit)
    proved require kept_caps_fit

    all_or_none = response_keys.all(
      key => rules.has_all_places_or_none(after, key, before.responses.get(key), responses.get(key))
    )
    kept_all_or_none =
      checks.keeps_rule("a respondent has a place in every matching quota, or in none", all_or_none)
    proved require kept_all_or_none

    is_screened = response_keys.all(
      key => rules.is_screened(after, key, before.responses.get(key), responses.get(key))
    )
    kept_screened =
      checks.keeps_rule("a place takes one answer to each screening question", is_screened)
    proved require kept_screened

    is_apart = response_keys.all(
      key => rules.keeps_screening_apart(after, key, before.responses.get(key), responses.get(key))
    )
    checks.guard_rule("no main answer is saved among the screening answers", is_apart)

    is_complete = response_keys.all(key => rules.is_complete(after, key, responses.get(key)))
    kept_complete = checks.keeps_rule(
      "a finished survey answers every main question that it was asked",
      is_complete,
    )
    proved require kept_complete

    only_asked = response_keys.all(
      key => rules.answers_only_what_is_asked(
        after,
        key,
        before.responses.get(key),
        responses.get(key),
      )
    )
    kept_only_asked = checks.keeps_rule("nobody has an answer to a skipped question", only_asked)
    proved require kept_only_asked

    are_alone = response_keys.all(
      key => rules.keeps_exclusives_alone(after, key, before.responses.get(key), responses.get(key))
    )
    checks.guard_rule("no answer has an exclusive choice along with another", are_alone)

    // So the claim above applies wherever the store calls this.
    proved require if checks.have_passed() { is_one_change(before, after) }
  }
}
