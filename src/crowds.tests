// However many holds have run out, a survey behaves as it would if each had been released on time.
// These call the mutations directly, since a scene would take too long to gather such crowds.
import calls { CallError }
import random
import server/backend { Now, fake_user }
import server/private_rows { Private }
import server/saved_state
import ./holds
import ./places
import ./response { Response }
import ./roles { Role }
import ./state { State }
import ./survey { Survey }
import ./taking
import ./testing/tiny { tiny_survey }

type Person = Int where 0 <= it < 400
type CrowdSize = Int where 0 <= it <= 400
type SmallCap = Int where 0 <= it <= 5

type Step =
  | screen(Person, is_young: Bool)
  | retry(Person)
  | finish(Person)
  | finish_now(Person)
  | leave(Person)
  | set_cap(is_young: Bool, SmallCap)
  | wait_five_minutes

type Steps = List<Step> where it.size <= 12

test "a crowd that ran out of time makes no difference" (size: CrowdSize, steps: Steps) {
  set_time_limit(2m)
  compare_with_prompt_release(size, steps)
}

// Generated steps seldom come back to the same person, or lower a cap and then fill it.
test "a crowd that ran out of time makes no difference to a few busy people" {
  set_time_limit(2m)
  var rng = random.new(each(0..40))
  compare_with_prompt_release(400, List.filled_by(16, _ => {
    (person, is_young) = (399 - rng.below(8), rng.below(2) == 0)
    match rng.below(12) {
      0..=2 => Step.screen(person, is_young)
      3 => :retry(person)
      4 => :finish(person)
      5..=6 => :finish_now(person)
      7 => :leave(person)
      8..=10 => :set_cap(is_young, 1 + rng.below(3))
      else => :wait_five_minutes
    }
  }))
}

test "a crowd's holds stay ended if the clock is set back, and a new hold still works" {
  var db = crowded_state(400)
  expect outcome(edit db, :set_cap(is_young: false, 1), at(20)) is none
  past = at(each(0, 10, -600))
  expect sitting_of(db, 398, past).stage is some(:timed_out)
  expect outcome(edit db, :finish(398), past) == "Your time ran out, so your place was released."

  for person in [398, 397] { expect outcome(edit db, :retry(person), past) is none }
  expect sitting_of(db, 398, past).stage == some(:holding(at(35)))
  expect sitting_of(db, 397, past).stage is some(:turned_away)
  expect outcome(edit db, :finish(398), past) is none
}

test "later requests rewrite all of a crowd's holds" {
  var db = crowded_state(400)
  for _ in 0..8 {
    expect outcome(edit db, :set_cap(is_young: false, 1), at(20)) is none
  }

  expect db.responses.count_by(it => it.timed_out, "tiny") == 400 and not db.cutoffs.has("tiny")
}

fn compare_with_prompt_release(size: CrowdSize, steps: [Step]) {
  var db = crowded_state(size), prompt = crowded_state(size), minute = 15
  for step in steps {
    if step is :wait_five_minutes { minute += 5 }
    release_all(edit prompt, at(minute))
    expect outcome(edit db, step, at(minute)) == outcome(edit prompt, step, at(minute))
    for person in 0..400 {
      expect sitting_of(db, person, at(minute)) == sitting_of(prompt, person, at(minute))
    }
  }
}

fn at(minute: Int) -> Now { Moment.epoch() + 1m * minute }
fn name_of(person: Person) -> Text { "person{person.zero_pad(3)}" }

fn screening(is_young: Bool) -> List<Int> {
  if is_young { [1] } else { [2] }
}

fn sitting_of(db: State, person: Person, now: Now) -> taking.Sitting {
  taking.sitting(fake_user(name_of(person)), db, now, "tiny")
}

// The crowd fills the survey, and has answered everything. Its holds end by minute 15, apart from
// the last person's.
fn crowded_state(size: CrowdSize) -> State {
  var db = State {}, survey = tiny_survey()
  for edit quota in survey.quotas { quota.cap = max(size, 1) }
  for person in 0..size {
    (name, picks) = (name_of(person), screening(person % 2 == 0))
    db.responses.insert(("tiny", name), Response {
      stage: :holding(at(if person == size - 1 { 20 } else { 15 - person % 3 })),
      places: survey.matching_quotas(picks),
      screening: Private(name, picks),
      answers: Private(name, [3]),
      holds_used: 1,
    })
  }

  db.surveys.insert("tiny", survey)
  db
}

fn release_all(edit db: State, now: Moment) {
  for (key, response) in db.responses.all().to_list() {
    if response.stage is :holding(until) and until <= now {
      db.responses.put(key, Response { ..response, stage: :timed_out, places: [] })
    }
  }
}

// Makes the change as the store would, and returns why it was refused, if it was.
fn outcome(edit db: State, step: Step, now: Now) -> Text? {
  name = match step {
    :screen(person, _) | :retry(person) | :finish(person) | :finish_now(person) | :leave(person) =>
      name_of(person)
    else => "rae"
  }

  var after = copy db, tx = saved_state.fake_tx(name, now, Role.researcher.rank())
  perform(edit after, name, step, now) catch CallError(refusal) { return refusal.message }
  saved_state.run_rules(db, after, edit tx)
  expect tx.broken_rule.map(rule => "{rule.text()}") == none
  db = after
  none
}

fn perform(edit db: State, name: Str, step: Step, now: Now) {
  user = fake_user(name)
  match step {
    :screen(_, is_young) => _ = taking.screen(user, edit db, now, "tiny", screening(is_young))
    :retry(_) => _ = taking.retry(user, edit db, now, "tiny")
    :finish(_) => {
      shown = copy taking.sitting(user, db, now, "tiny").picks
      taking.finish(user, edit db, now, "tiny", shown)
    }
    :finish_now(_) => taking.finish_now(user, edit db, now, "tiny")
    :leave(_) => taking.leave(user, edit db, "tiny")
    :set_cap(is_young, cap) => {
      // A fake user can't be a researcher, so this takes the steps that quotas.update does.
      var survey: Survey = db.surveys.get("tiny") else panic("it's never deleted")
      survey.quotas[Int(is_young)].cap = cap
      holds.release_expired(edit db, "tiny", now)
      places.check_caps(db, "tiny", survey.quotas)
      db.surveys.put("tiny", survey)
    }
    :wait_five_minutes => {}
  }
}
