// What the server saves, and the rules that it follows. Rows are held in memory, and each change is
// synced to a log on disk before the reply is sent.
part change_rules, counts, invariants

import server/change_time { ChangeTime }
import server/members
import server/saved_state
import server/store
import ./changes { changed_keys }
import ./lateness { LatePresses }
import ./response { Response, ResponseIndexes, ResponseKey }
import ./roles { Role }
import ./rule_specs
import ./rules
import ./survey { Survey }
import ./valid_state { is_one_change, is_valid }

// A form shows the message that follows each `where`.
pub type UserName = Text
  where not it.is_blank() and it.char_count() <= 100, "Enter a name of up to 100 characters."

pub type State {
  // By user id. Show these to others, and not email addresses.
  pub names: store.Table<Text, UserName> = store.Table(),
  pub surveys: store.Table<Text, Survey> = store.Table(),  // by id
  pub responses: store.Table<ResponseKey, Response, store.InMemory, ResponseIndexes> =
    store.Table(),

  // By survey, while it has more expired holds than one change could rewrite. holds.stet explains.
  pub cutoffs: store.Table<Text, ChangeTime> = store.Table(),
  pub late_presses: LatePresses = LatePresses(),
}

pub State is store.Tables

pub const database = saved_state.Database<State>.new()

// Users sign in with an email address that they've shown is theirs. Their session is in a cookie.
pub const store_options: saved_state.Options = saved_state.Options {
  members: members.Options {
    token_transport: :cookie,
    names: :confirmed_emails,
    // So that an admin who leaves can be removed by another. Any admin can then demote or disable
    // the rest.
    top_role: Role.admin.rank(),
  },
}

pub State is saved_state.Stored {
  keeps_members = true
  keeps_jobs = true
  staff_role = Role.admin.rank()  // The lowest rank for an export that takes `Staff`.

  // This runs after every change, whichever mutation, job or sign-up made it. If a rule is broken,
  // nothing is saved. survey_rules.tests and response_rules.tests break each of them.
  fn rules(before: State, after: State, edit tx: saved_state.Tx) {
    // A new table won't compile until it's listed here, so that it isn't left without a rule.
    State { names: _, surveys: _, responses, cutoffs: _, late_presses: _ } = after

    // One proved rule has to stay here, since a function only passes its helpers' `proved require`
    // lines on to the mutations if it has one of its own.
    is_final = responses.all_old_rows(before.responses, it => it.stage is not :finished(_))
    kept_final = tx.keeps_rule("a finished survey is never changed or removed", is_final)
    proved require kept_final

    check_names(before, after, edit tx)
    check_surveys(before, after, edit tx)
    check_responses(before, after, edit tx)
    check_finishing(before, after, edit tx)
    check_holds(before, after, edit tx)
  }

  // These run after every change too, and a new release tests them on all the rows that it finds.
  fn invariants(before: State, after: State, edit checks: saved_state.Checks) {
    claim if is_valid(before) and is_one_change(before, after) and checks.have_passed() {
      is_valid(after)
    } by {
      prove every id: Text { rule_specs.revives_no_hold(before, after, id) }
      prove valid_state.is_checked(before, after)
      valid_state.a_checked_change_stays_valid(before, after)
    }

    survey_ids = changed_keys(before.surveys, after.surveys)
    response_keys = changed_keys(before.responses, after.responses)
    check_designs(before, after, survey_ids, edit checks)
    check_cutoffs(before, after, edit checks)
    check_places(before, after, survey_ids, response_keys, edit checks)
    check_answers(before, after, response_keys, edit checks)

    // So the claim above applies wherever the store calls this.
    proved require if checks.have_passed() { is_one_change(before, after) }
  }
}
