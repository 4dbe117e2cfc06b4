// What a respondent can do: screen, answer, finish and leave. sittings.stet has what they're shown,
// and refusals.stet why they may be refused.
part sittings

import calls
import server/backend { Now, User }
import server/private_rows { Private }
import ../share/questionnaire { ChoiceIds, main_questions, meets, picks_for, screening_questions }
import ../share/routing { without_skipped }
import ./access
import ./census { holds_used, is_holding, is_screened_out, saved_picks }
import ./holds { max_holds }
import ./places
import ./refusals {
  Refusal, Request, check_answered, check_choices_combine, check_complete, refusal_for,
}
import ./response { Response, Stage }
import ./rules
import ./state { State }
import ./survey { Survey }
import ./taking_specs {
  answers_only_what_is_asked, gives_full_time, is_barred, is_in_full_quota, is_screening_from,
  is_shut_out, keeps_asked_answers, keeps_other_answers, keeps_other_responses, saves_answer,
  saves_screening, screens_out_by_caps,
}
import ./valid_state { is_valid }

// Gives the screening answers, or changes them. Returns whether the respondent now has their
// places.
export mutation screen(user: User, edit db: State, now: Now, id: Text, picks: ChoiceIds) -> Bool {
  claim if succeeds { result == is_holding(db, (id, user.id), now) }
  claim if succeeds and result { gives_full_time(old db, db, (id, user.id), now) }
  claim if succeeds { census.has_released_all_expired(db, id, now) }
  claim if succeeds { saves_screening(db, (id, user.id), picks) }
  claim if succeeds { keeps_other_answers(old db, db, (id, user.id), now) }
  claim if succeeds { answers_only_what_is_asked(db, (id, user.id)) }
  claim if succeeds { screens_out_by_caps(db, (id, user.id)) }
  claim if succeeds and not result { is_shut_out(db, (id, user.id)) }
  claim if succeeds and not result and is_valid(db) { is_in_full_quota(db, (id, user.id), now) }
  claim if is_barred(old db, (id, user.id), now) { fails and identical(db, old db) }

  survey = access.survey_to_take(db, user, id)
  previous = response_for(:get_places, user, db, now, id, survey)
  mine = with_screening(user, survey, previous, picks)
  wanted = with_hold(db, now, id, survey, mine)
  places.ask(user, edit db, now, id, survey, mine, wanted)
}

// Asks for places again. It goes by the saved answers, since a screen's may be out of date.
export mutation retry(user: User, edit db: State, now: Now, id: Text) -> Bool {
  claim if succeeds { result == is_holding(db, (id, user.id), now) }
  claim if succeeds and result { gives_full_time(old db, db, (id, user.id), now) }
  claim if succeeds { keeps_other_answers(old db, db, (id, user.id), now) }
  claim if is_barred(old db, (id, user.id), now) { fails and identical(db, old db) }

  mine = access.own_response(db, user, id) else fail Refusal.not_screened.error()
  if shown_stage(db, id, mine, now) is none { fail Refusal.not_screened.error() }
  screen(user, edit db, now, id, access.own_picks(user, mine.screening))
}

// Saves the answer to one main question, so that it outlasts the tab and the hold.
export mutation answer(
  user: User,
  edit db: State,
  now: Now,
  id: Text,
  question_id: Text,
  picks: ChoiceIds,
) {
  claim if succeeds {
    db.responses.differs_only_at((old db).responses, (id, user.id))
  }

  claim if succeeds {
    db.surveys.row(id) is some(saved)
      and (old db).responses.row((id, user.id)) is some(previous)
      and db.responses.row((id, user.id)) is some(mine)
      and mine == Response { ..previous, answers: mine.answers }
      and any asked in saved.questions {
        asked.id == question_id
          and saves_answer(saved, asked, picks, previous, saved_picks(mine.answers))
      }
  }

  survey = access.survey_to_take(db, user, id)
  held = response_for(:use_hold, user, db, now, id, survey)
  question = main_questions(survey.questions).first_where(it => it.id == question_id)
    else fail calls.not_found("This survey has no such question.")

  if not meets(question.condition, survey.questions, access.all_own_picks(user, held)) {
    fail calls.invalid("“{question.prompt}” doesn't apply to you, given your other answers.")
  }

  check_choices_combine(question, picks)

  given = question.with_answer(access.own_picks(user, held.answers), picks)
  answers = without_skipped(survey.questions, given, access.own_picks(user, held.screening))
  prove survey.questions.has(question) and saves_answer(survey, question, picks, held, answers)
  db.responses.put((id, user.id), Response { ..held, answers: Private(user.id, answers) })
}

// Finishing can't be undone, so it's refused unless the saved picks are the ones that were shown.
export mutation finish(user: User, edit db: State, now: Now, id: Text, shown: ChoiceIds) {
  claim if succeeds { is_holding(old db, (id, user.id), now) }
  claim if succeeds {
    db.responses.differs_only_at((old db).responses, (id, user.id))
  }

  claim if succeeds {
    (old db).responses.row((id, user.id)) is some(previous)
      and db.responses.row((id, user.id)) == Response { ..previous, stage: :finished(now) }
  }

  claim if succeeds {
    every pick: Int {
      census.picks_at(db, (id, user.id)).has(pick) == shown.has(pick)
    }
  }

  survey = access.survey_to_take(db, user, id)
  held = response_for(:use_hold, user, db, now, id, survey)
  check_complete(user, survey, held)
  if access.all_own_picks(user, held).sorted() != shown.sorted() {
    fail calls.invalid(
      "Your saved answers differ from what this page showed. Check them, and finish again."
    )
  }

  db.responses.put((id, user.id), Response { ..held, stage: :finished(now) })
}

// Counts the saved answers of someone whose time has run out. Their places were released, so this
// asks for them again, and they may be turned away or screened out.
export mutation finish_now(user: User, edit db: State, now: Now, id: Text) {
  // Whatever comes of it, their answers are the ones that were saved.
  claim if succeeds {
    (old db).responses.row((id, user.id)) is some(previous)
      and db.responses.row((id, user.id)) is some(mine)
      and mine == Response { ..previous, stage: mine.stage, places: mine.places }
  }

  claim keeps_other_responses(old db, db, (id, user.id), now)

  // Nobody is counted twice, or with an asked question unanswered.
  claim if census.is_finished(old db, (id, user.id)) { identical(db, old db) }
  claim if succeeds and not census.is_finished(old db, (id, user.id)) {
    rules.is_complete(db, (id, user.id), db.responses.row((id, user.id)))
  }

  claim if fails or is_barred(old db, (id, user.id), now) { identical(db, old db) }

  claim if succeeds and not census.is_finished(old db, (id, user.id)) {
    screens_out_by_caps(db, (id, user.id))
  }

  // Only a quota that's filled by finished surveys and unexpired holds keeps them from counting.
  claim if succeeds and not census.is_finished(db, (id, user.id)) and is_valid(db) {
    is_in_full_quota(db, (id, user.id), now)
  }

  survey = access.survey_to_take(db, user, id)
  mine = response_for(:finish_now, user, db, now, id, survey)
  if mine.stage is :finished(_) { return }

  check_answered(screening_questions(survey.questions), access.own_picks(user, mine.screening))
  check_complete(user, survey, mine)
  db.late_presses.add(id)
  _ = places.ask(user, edit db, now, id, survey, mine, Response { ..mine, stage: :finished(now) })
}

// Gives up any places, and erases the answers. It keeps only what limits a fresh start.
export mutation leave(user: User, edit db: State, id: Text) {
  claim fails == census.is_finished(old db, (id, user.id))
  claim if succeeds and db.responses.row((id, user.id)) is some(kept) {
    kept.stage is :left | :screened_out
      and kept.places.is_empty()
      and census.picks_at(db, (id, user.id)).is_empty()
  }

  claim is_screened_out(db, (id, user.id)) == is_screened_out(old db, (id, user.id))
  claim holds_used(db, (id, user.id)) == holds_used(old db, (id, user.id))
  claim db.responses.differs_only_at((old db).responses, (id, user.id))

  mine = access.own_response(db, user, id) else return
  if mine.stage is :finished(_) { fail Refusal.already_finished.error() }
  if mine.stage is not :screened_out and mine.holds_used == 0 {
    db.responses.remove((id, user.id))
    return
  }

  stage: Stage = if mine.stage is :screened_out { :screened_out } else { :left }
  db.responses.put((id, user.id), blank_response(user, stage, mine.holds_used))
}

// Returns the user's response, if they may make this request from where they stand. A newcomer
// stands where someone who has left does.
fn response_for(
  request: Request,
  user: User,
  db: State,
  now: Now,
  id: Str,
  survey: Survey,
) -> Response {
  mine = access.own_response(db, user, id) else blank_response(user, :left, 0)
  (stage, has_tries) = (holds.stage_of(db, id, mine, now), mine.holds_used < max_holds)
  if refusal_for(request, stage, has_tries, survey.status is :open) is some(refusal) {
    fail refusal.error()
  }

  mine
}

fn blank_response(user: User, stage: Stage, holds_used: Size) -> Response {
  Response {
    stage,
    places: [],
    screening: Private(user.id, []),
    answers: Private(user.id, []),
    holds_used,
  }
}

// Replaces the screening answers, and erases the main answers whose questions are then skipped.
fn with_screening(user: User, survey: Survey, previous: Response, picks: [Int]) -> Response {
  claim if succeeds {
    is_screening_from(survey, picks, saved_picks(result.screening))
  }

  claim if succeeds {
    keeps_asked_answers(survey, saved_picks(previous.answers), result)
  }

  claim if succeeds {
    result.screening.owner == user.id and result.answers.owner == user.id
  }

  asked = screening_questions(survey.questions)
  check_answered(asked, picks)
  screening = picks_for(asked, picks)
  answers = without_skipped(survey.questions, access.own_picks(user, previous.answers), screening)
  Response {
    ..previous,
    screening: Private(user.id, screening),
    answers: Private(user.id, answers),
  }
}

// A hold that's running carries on, so changing an answer buys no time and uses no hold.
fn with_hold(db: State, now: Now, id: Str, survey: Survey, mine: Response) -> Response {
  if holds.stage_of(db, id, mine, now) is :holding(_) { return mine }

  until = holds.new_deadline(db, id, survey.details.hold_time(), now)
  Response { ..mine, stage: :holding(until), holds_used: mine.holds_used + 1 }
}
