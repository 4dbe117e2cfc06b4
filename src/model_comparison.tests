// Compares the server with the model in model.tests, on two surveys at once.
import calls { Edit, Seen }
import random
import server/scenarios { TestClient, kill, start, wait }
import ./account { joined }
import ./main { play }
import ./model { Action, Age, Group, Limit, Model, Person, Profile, Region, Standing, Tastes, Tea }
import ./quotas
import ./results
import ./taking { ShownStage }
import ./testing/study { Study, empty_draft, researcher }
import ./testing/wordings { capped, worded }

with scenarios

// The second survey is a copy of the first, so their quotas and choices have the same ids. It's
// then given conditions and an exclusive choice.
type Wave = first | second
type Step = act(Wave, Action) | wait_six_minutes | restart
type Steps = List<Step> where it.size <= 24

test "the server agrees with the model" (steps: Steps) {
  set_time_limit(5m)
  compare_with_model(steps)
}

// Generated steps are few, and seldom come back to the same person in the same survey.
test "the server agrees with the model through a long, busy history" {
  set_time_limit(5m)
  var rng = random.new(each(0..16))
  compare_with_model(List.filled_by(120, _ => likely_step(edit rng)))
}

// Random steps seldom fill a quota and then outwait a hold, so this tries each screening from
// there.
test "the server agrees with the model just after a hold has expired" {
  set_time_limit(5m)
  compare_with_model([
    :act(:first, :set_cap(:everyone, 2)),
    screening(:ann, :under_35, :south),
    :wait_six_minutes,
    screening(:bo, :from_55, :north),
    :wait_six_minutes,
    screening(each(Person.ann, :bo, :cy), each(Age.under_35, :to_54), each(Region.north, :south)),
    finishing(:ann),
    finishing(:bo),
  ])
}

test "the server agrees with the model on who counts in each quota" {
  set_time_limit(5m)
  compare_with_model(
    Age.all.flat_map(age => Region.all.map(region => screening(:ann, age, region)))
  )
}

test "the server agrees with the model when a survey is closed or retimed during a hold" {
  set_time_limit(5m)
  compare_with_model([
    screening(:ann, :under_35, :south),
    :act(:first, :answer(:ann, Tastes { tea: :black })),
    :act(:first, each(Action.set_open(false), :set_limit(:short), :set_limit(:long))),
    screening(:bo, :from_55, :north),
    :wait_six_minutes,
    screening(:ann, :to_54, :south),
    finishing(:bo),
    :wait_six_minutes,
    screening(:ann, :to_54, :south),
    :act(:first, :set_open(true)),
    screening(:ann, :to_54, :south),
    :act(:first, :finish(:ann, none)),
  ])
}

test "the server agrees with the model on meeting a cap of 0, from each standing" {
  set_time_limit(5m)
  compare_with_model([
    screening(:bo, :under_35, :south),
    screening(:ann, each(Age.under_35, :to_54), :south),
    each(
      Step.restart,
      :wait_six_minutes,
      :act(:first, :leave(:ann)),
      :act(:first, :set_open(false)),
    ),
    :wait_six_minutes,
    :act(:first, :set_cap(:northerners, 0)),
    screening(:ann, :under_35, :north),
    :act(:first, :set_cap(:northerners, 3)),
    screening(:ann, :to_54, :north),
    :act(:first, :leave(:ann)),
    screening(:ann, :to_54, :south),
  ])
}

test "the server agrees with the model however each of three holds ends" {
  set_time_limit(5m)
  var steps: List<Step> = [
    screening(:bo, :under_35, :south), finishing(:bo), :act(:first, :set_limit(:short)),
  ]
  for _ in 0..3 {
    steps.push(screening(:ann, :to_54, :south))
    steps.push(
      each(Step.wait_six_minutes, :act(:first, :leave(:ann)), screening(:ann, :under_35, :south))
    )
  }

  compare_with_model(steps + [:restart, screening(:ann, :to_54, :south)])
}

test "the server agrees with the model on what each change of answer skips" {
  set_time_limit(5m)
  start_over = Profile { age: :to_54, region: :south }
  compare_with_model([
    :act(:second, :screen(:bo, Profile { age: :under_35, region: :north })),
    :act(:second, :screen(:ann, start_over)),
    :act(:second, :answer(:ann, Tastes { tea: :black })),
    :act(
      :second,
      each(
        Action.answer(:ann, Tastes { tea: :green }),
        :answer(:ann, Tastes { tea: :black, has_sugar: true }),
        :screen(:ann, Profile { age: :from_55, region: :south }),
        :screen(:ann, Profile { age: :under_35, region: :north }),
      ),
    ),
    each(Step.restart, :act(:second, :screen(:ann, start_over))),
    :act(:second, :finish(:ann, none)),
    :act(:second, :finish(:bo, Tastes { tea: :black })),
  ])
}

test "the server agrees with the model on finishing late, whatever has happened since" {
  set_time_limit(5m)
  (wave, profile) = (each(Wave.first, :second), Profile { age: :under_35, region: :south })
  meanwhile: List<Step> = match each(0..7) {
    0 => [:restart]
    1 => [:act(wave, :screen(:bo, profile))]
    2 => [:act(wave, :screen(:bo, profile)), :wait_six_minutes]
    3 => [:act(wave, :screen(:bo, profile)), :act(wave, :finish(:bo, Tastes { tea: :black }))]
    4 => [:act(wave, :set_cap(:youth, 0))]
    5 => [:act(wave, :set_open(false))]
    else => [:act(wave, :leave(:ann))]
  }

  running_out: List<Step> = [
    :act(wave, :set_limit(:short)),
    :act(wave, :screen(:ann, profile)),
    :act(wave, :answer(:ann, Tastes { tea: each(Tea.green, :black), has_milk: each(true, false) })),
    :wait_six_minutes,
  ]
  compare_with_model(running_out + meanwhile + List.filled(2, Step.act(wave, :finish_now(:ann))))
}

// ## Steps

fn screening(person: Person, age: Age, region: Region) -> Step {
  :act(:first, :screen(person, Profile { age, region }))
}

fn finishing(person: Person) -> Step { :act(:first, :finish(person, Tastes { tea: :green })) }

fn likely_step(edit rng: random.Rng) -> Step {
  person = one_of(edit rng, Person.all)
  profile = Profile { age: one_of(edit rng, Age.all), region: one_of(edit rng, Region.all) }
  tastes = Tastes {
    tea: one_of(edit rng, Tea.all),
    has_milk: rng.below(2) == 0,
    has_sugar: rng.below(2) == 0,
  }

  action: Action = match rng.below(35) {
    0 => return :restart
    1..=2 => return :wait_six_minutes
    3..=5 => :answer(person, tastes)
    6..=8 => :finish(person, tastes)
    9..=10 => :finish(person, none)
    11 => :leave(person)
    12..=15 => :set_cap(one_of(edit rng, Group.all), rng.below(4))
    16..=18 => :set_open(rng.below(3) > 0)
    19 => :set_limit(one_of(edit rng, Limit.all))
    20..=22 => :finish_now(person)
    else => :screen(person, profile)
  }

  :act(one_of(edit rng, Wave.all), action)
}

fn one_of<T: Copy>(edit rng: random.Rng, options: [T]) -> T { options[rng.below(options.size)] }

// ## The comparison

fn compare_with_model(steps: [Step]) {
  play(() => {
    (studies, people) = (two_waves(), Person.all.map(person => joined(person.name)))
    var models = [model_of(Group.all, is_routed: false), model_of(Group.all[1..], is_routed: true)]
    for step in steps {
      match step {
        :act(wave, action) => {
          study = studies[Int(wave)]
          edit model = models[Int(wave)]
          expect is_accepted(study, people, action) == model.apply(action)
          compare_sittings(study, people, model)
          if action is :finish(_, _) | :finish_now(_) { compare_tallies(study, model) }
        }
        :wait_six_minutes => {
          wait(6m)
          for edit model in models { model.pass_minutes(6) }
        }
        :restart => {
          kill()
          start([])
        }
      }

      for i, study in studies { compare_progress(study, models[i]) }
    }

    for i, study in studies { compare_tallies(study, models[i]) }
  })
}

table first_terms(group: Group) -> (Int, List<Int>) {
  :everyone          => (3, [])
  :youth             => (1, [10])
  :northerners       => (1, [20])
  :older             => (2, [11, 12])
  :young_southerners => (1, [10, 22])
  :older_upcountry   => (1, [21, 11, 20, 12])
}

fn model_of(groups: [Group], is_routed: Bool) -> Model {
  Model { caps: Map.of(groups, group => (group, first_terms(group).0)), is_routed }
}

// The second has no quota for everyone.
fn two_waves() -> List<Study> {
  study = empty_draft(researcher("rae"))
  for wording in [
    worded("Age?", :screening, 10, ["18–34", "35–54", "55+"]),
    worded("Which tea?", :single, 30, ["Green", "Black"]),
    worded("Region?", :screening, 20, ["North", "Midlands", "South"]),
    worded("With what?", :multiple, 40, ["Milk", "Sugar"]),
  ] {
    study.add_question(wording)
  }

  for group in Group.all {
    (cap, choice_ids) = first_terms(group)
    study.add_quota(capped(group.name, cap, choice_ids))
  }

  second = study.copied()
  second.rae.send(Server.quotas.remove(second.id, Seen.of(second.design().quotas[0])))
  second.reword(1, tea => { tea.condition = [10, 11] })
  second.reword(3, extras => {
    extras.condition = [31, 21, 22]
    extras.choices[1].is_exclusive = true
  })

  [study.published(), second.published()]
}

fn is_accepted(study: Study, people: [TestClient], action: Action) -> Bool {
  perform(study, people, action) catch refusal {
    expect refusal.kind is :invalid
    false
  }
}

// Fails if the action is refused, and returns false if screening turns someone away.
fn perform(study: Study, people: [TestClient], action: Action) -> Bool {
  match action {
    :screen(person, profile) => return study.screen(people[Int(person)], profile.picks())
    :answer(person, tastes) => study.answer_all_questions(people[Int(person)], tastes.picks())
    :finish(person, new_tastes) => {
      if new_tastes is some(tastes) { _ = is_accepted(study, people, :answer(person, tastes)) }
      study.finish(people[Int(person)])
    }
    :finish_now(person) => study.finish_now(people[Int(person)])
    :leave(person) => study.leave(people[Int(person)])
    :set_cap(group, cap) => {
      if not study.design().quotas.any(it => it.name == group.name) { return false }
      study.set_cap(group.name, cap)
    }
    :set_open(is_open) => study.set_open(is_open)
    :set_limit(limit) => _ = study.with_time_limit(limit.minutes)
  }

  true
}

fn compare_progress(study: Study, model: Model) {
  shown = study.progress()
  expect shown.fills.map(it => (it.completed, it.held, it.open))
    == model.caps.map((group, cap) => model.figures(group, cap))
  expect Standing.all.map(
    standing => Int(Person.all.count(it => model.standing_of(it) == standing))
  ) == [shown.finished, shown.answering, shown.timed_out, shown.turned_away, shown.screened_out]
}

fn compare_sittings(study: Study, people: [TestClient], model: Model) {
  for person in Person.all {
    sitting = study.sitting_of(people[Int(person)])
    (standing, has_used_all_holds) = (model.standing_of(person), model.has_used_all_holds(person))
    expect is_told(sitting.stage, standing, has_used_all_holds)
    expect sitting.is_last_hold == (standing is some(:answering) and has_used_all_holds)
    expect sitting.may_finish_now == model.offers_finish_now(person)
    expect sitting.picks.sorted() == (model.seats.get(person)?.picks() else [])
  }
}

table is_told(stage: ShownStage?, standing: Standing?, has_used_all_holds: Bool) -> Bool {
  some(:holding(_))   | some(:answering)    | _                               => true
  some(:finished(_))  | some(:finished)     | _                               => true
  some(:screened_out) | some(:screened_out) | _                               => true
  some(:timed_out)    | some(:timed_out)    | false                           => true
  some(:turned_away)  | some(:turned_away)  | false                           => true
  none                | none                | false                           => true
  some(:out_of_tries) | some(:timed_out) or some(:turned_away) or none | true => true
  _                   | _                   | _                               => false
}

fn compare_tallies(study: Study, model: Model) {
  compare_tally(study, none, model, :everyone)
  for quota in study.design().quotas {
    group = Group.from_name(quota.name) else panic("each quota is named for its group")
    compare_tally(study, quota.id, model, group)
  }
}

fn compare_tally(study: Study, quota_id: Text?, model: Model, group: Group) {
  tally = study.rae.send(Server.results.tally(study.id, quota_id))
  finished = model.members(group, :finished)
  picks = finished.flat_map(seat => seat.picks())
  expect tally.base == finished.size
  expect tally.counts == Map.of(picks, pick => (pick, Int(picks.count(it => it == pick))))
  expect study.design().questions.map(it => tally.asked[it.id]) == [
    finished.size,
    finished.count(seat => model.asks_tea(seat.profile)),
    finished.size,
    finished.count(seat => model.asks_extras(seat.profile, seat.tastes)),
  ]
}
