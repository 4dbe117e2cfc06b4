// What the claims in taking.stet and places.stet mean. `own` is the key of the response that a
// request is about.
import ../share/questionnaire { Question }
import ../share/routing { is_asked, is_skipped }
import ./census {
  completed_in, held_in, holds_used, is_holding, is_in_group, is_screened_out, saved_picks,
}
import ./response { Response, ResponseKey }
import ./rules
import ./state { State }
import ./survey { Survey }

pub spec fn saves_screening(db: State, own: ResponseKey, given: [Int]) -> Bool {
  db.surveys.row(own.0) is some(survey)
    and db.responses.row(own) is some(mine)
    and is_screening_from(survey, given, saved_picks(mine.screening))
    and rules.is_screened(db, own, none, mine)
}

// The screening answers are the ones that were given, with exactly one for each question.
pub spec fn is_screening_from(survey: Survey, given: [Int], screening: [Int]) -> Bool {
  survey.questions.all(it => it.kind is not :screening or it.is_answered(screening))
    and every pick: Int {
      screening.has(pick)
        == (given.has(pick) and any question in survey.questions {
          question.kind is :screening and question.offers(pick)
        })
    }
}

pub spec fn answers_only_what_is_asked(db: State, own: ResponseKey) -> Bool {
  rules.answers_only_what_is_asked(db, own, none, db.responses.row(own))
}

pub spec fn is_shut_out(db: State, own: ResponseKey) -> Bool {
  is_screened_out(db, own) or census.is_turned_away(db, own)
}

// A cap of 0 screens out all whose answers match it, and nobody else.
pub spec fn screens_out_by_caps(db: State, own: ResponseKey) -> Bool {
  db.surveys.row(own.0) is some(survey)
    and is_screened_out(db, own)
      == any quota in survey.quotas { quota.cap == 0 and is_in_group(db, own, own.0, quota) }
}

// A new hold ends exactly the time limit from now, unless the clock is behind the survey's cutoff.
pub spec fn gives_full_time(before: State, after: State, own: ResponseKey, now: Moment) -> Bool {
  is_behind_cutoff = before.cutoffs.row(own.0) is some(cutoff) and now < cutoff
  is_holding(before, own, now)
    or is_behind_cutoff
    or (before.surveys.row(own.0) is some(survey)
      and after.responses.row(own)?.stage is some(:holding(until))
      and until.micros() == now.micros() + survey.details.hold_minutes * 60_000_000)
}

// Only a main question that's asked takes an answer. Just what was given is saved for it, and the
// other answers are left alone, unless their questions are then skipped.
pub spec fn saves_answer(
  survey: Survey,
  question: Question,
  given: [Int],
  previous: Response,
  answers: [Int],
) -> Bool {
  (screening, earlier) = (saved_picks(previous.screening), saved_picks(previous.answers))
  question.kind is not :screening
    and is_asked(question, survey.questions, screening, earlier)
    and every pick: Int {
      is_given = if question.offers(pick) { given.has(pick) } else { earlier.has(pick) }
      answers.has(pick) == (is_given and not is_skipped(pick, survey.questions, screening, answers))
    }
}

// Screening keeps just the main answers that are still asked, and only touches another response to
// end an expired hold.
pub spec fn keeps_other_answers(
  before: State,
  after: State,
  own: ResponseKey,
  now: Moment,
) -> Bool {
  survey = after.surveys.row(own.0) else return false
  mine = after.responses.row(own) else return false
  earlier = if before.responses.row(own) is some(previous) {
    saved_picks(previous.answers)
  } else {
    []
  }

  keeps_asked_answers(survey, earlier, mine) and keeps_other_responses(before, after, own, now)
}

pub spec fn keeps_asked_answers(survey: Survey, earlier: [Int], mine: Response) -> Bool {
  (screening, answers) = (saved_picks(mine.screening), saved_picks(mine.answers))
  (answers == earlier or any pick in earlier { not answers.has(pick) })
    and (every pick: Int {
      answers.has(pick)
        == (earlier.has(pick) and not is_skipped(pick, survey.questions, screening, answers))
    })
    and every question in survey.questions {
      is_asked(question, survey.questions, screening, answers)
        or not census.has_pick(question, answers)
    }
}

pub spec fn keeps_other_responses(
  before: State,
  after: State,
  own: ResponseKey,
  now: Moment,
) -> Bool {
  every key: ResponseKey {
    (old_row, new_row) = (before.responses.row(key), after.responses.row(key))
    key == own
      or (is_holding(after, key, now) == is_holding(before, key, now)
        and (old_row == new_row or rules.is_timing_out(before, key, old_row, new_row, now)))
  }
}

// Only finished surveys and unexpired holds count toward that.
pub spec fn is_in_full_quota(db: State, key: ResponseKey, now: Moment) -> Bool {
  db.surveys.row(key.0) is some(saved) and any quota in saved.quotas {
    is_in_group(db, key, key.0, quota)
      and completed_in(db, key.0, quota) + held_in(db, key.0, quota, now) >= quota.cap
  }
}

// Whether they're screened out, or their third hold has ended.
pub spec fn is_barred(db: State, key: ResponseKey, now: Moment) -> Bool {
  is_screened_out(db, key) or (holds_used(db, key) >= 3 and not is_holding(db, key, now))
}
