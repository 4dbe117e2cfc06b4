// What a respondent is shown.
part of taking

import ../share/questionnaire { Question }
import ../share/routing { asked_questions }
import ../share/survey_details { Details }
import ./account

// Where someone stands, as they're told it. They have none if they're free to start afresh.
pub type ShownStage =
  | holding(until: Moment)
  | finished(at: Moment)
  | timed_out
  | turned_away
  | screened_out
  | out_of_tries

fn shown_stage(db: State, id: Str, mine: Response?, now: Now) -> ShownStage? {
  saved = try mine
  match holds.stage_of(db, id, saved, now) {
    :holding(until) => :holding(until)
    :finished(at) => :finished(at)
    :screened_out => :screened_out
    _ if saved.holds_used >= max_holds => :out_of_tries
    :timed_out => :timed_out
    :turned_away => :turned_away
    :left => none
  }
}

pub data Invitation {
  key id: Text,
  details: Details,
  author: Text,
  question_count: Int,
  is_open: Bool,
  stage: ShownStage?,
}

// Lists the open surveys, and any closed ones that the user has begun or can't start again.
export query invitations(user: User, db: State, now: Now) -> List<Invitation> {
  published = access.surveys_to_take(db, user, (id, survey) => Invitation {
    id,
    details: survey.details,
    author: account.name_of(db, survey.author_id),
    question_count: survey.questions.size,
    is_open: survey.status is :open,
    stage: shown_stage(db, id, access.own_response(db, user, id), now),
  })

  published.filter(it => it.is_open or it.stage is not none)
}

// The page counts a hold down by this.
export query clock(_: User, now: Now) -> Moment { now }

// A survey as one respondent sees it. The main questions are only sent while they hold their
// places. That includes the skipped ones, so that the page can follow an answer at once.
pub data Sitting {
  key id: Text,
  details: Details,
  is_open: Bool,
  stage: ShownStage?,
  is_last_hold: Bool,
  may_finish_now: Bool,  // This doesn't say whether there's room.
  screening_questions: List<Question>,
  main_questions: List<Question>,
  picks: ChoiceIds,
}

export query sitting(user: User, db: State, now: Now, id: Text) -> Sitting {
  survey = access.survey_to_take(db, user, id)
  mine = access.own_response(db, user, id)
  stage = shown_stage(db, id, mine, now)
  picks = mine.map(it => access.all_own_picks(user, it)) else []
  Sitting {
    id,
    details: survey.details,
    is_open: survey.status is :open,
    stage,
    is_last_hold: stage is some(:holding(_)) and mine?.holds_used == max_holds,
    may_finish_now: stage is some(:timed_out)
      and survey.status is :open
      and asked_questions(survey.questions, picks).all(it => it.is_answered(picks)),
    screening_questions: screening_questions(survey.questions),
    main_questions: if stage is some(:holding(_)) { main_questions(survey.questions) } else { [] },
    picks,
  }
}
