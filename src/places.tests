// Compares the server with a plain model of the brief, which counts every place afresh each time.
import calls { Edit }
import server/scenarios { TestClient, kill, start, wait }
import ./account { joined }
import ./fieldwork
import ./fixtures { Study, capped, elderly, green, milk, north, south, tea_study, young }
import ./main { play }
import ./quotas
import ./results
import ./taking

with scenarios

type Person = ann | bo | cy
type Group = everyone | youth | northerners
data Profile { is_young: Bool, is_northern: Bool }
type SmallCap = Int where 0 <= it <= 3

type Step =
  | screen(Person, Profile)
  | finish(Person)
  | leave(Person)
  | set_cap(Group, SmallCap)
  | wait_six_minutes
  | restart

type Steps = List<Step> where it.size <= 24

data Seat { profile: Profile, minutes_left: Int, is_finished: Bool = false }
data Model { caps: List<Int> = [2, 1, 1], seats: Map<Person, Seat> = Map() }

fn Profile.is_in(self, group: Group) -> Bool {
  match group {
    :everyone => true
    :youth => @is_young
    :northerners => @is_northern
  }
}

// Returns the group's completed, held and open places.
fn Model.figures(self, group: Group) -> (Int, Int, Int) {
  seats = @seats.values().filter(seat => seat.profile.is_in(group))
  completed = seats.count(seat => seat.is_finished)
  (completed, seats.size - completed, @caps[Int(group)] - seats.size)
}

// Returns whether the step is accepted.
fn Model.apply(edit self, step: Step) -> Bool {
  match step {
    :screen(person, _) | :finish(person) | :leave(person)
      if @seats.get(person)?.is_finished == true => return false
    :screen(person, profile) => {
      minutes_left = @seats.swap_remove(person)?.minutes_left else 10
      if Group.all.any(group => profile.is_in(group) and @figures(group).2 == 0) { return false }
      @seats[person] = Seat { profile, minutes_left }
    }
    :finish(person) => {
      seat = @seats.get(person) else return false
      @seats[person] = Seat { ..seat, is_finished: true }
    }
    :leave(person) => _ = @seats.swap_remove(person)
    :set_cap(group, cap) => {
      (completed, held, _) = @figures(group)
      if cap < completed + held { return false }
      @caps[Int(group)] = cap
    }
    :wait_six_minutes => {
      for _, edit seat in @seats { seat.minutes_left -= 6 }
      @seats.retain((_, seat) => seat.is_finished or seat.minutes_left > 0)
    }
    :restart => {}
  }

  true
}

// Fails if the step is refused, and returns false if someone is turned away.
fn perform(study: Study, people: [TestClient], step: Step) -> Bool {
  match step {
    :screen(person, profile) => {
      age = if profile.is_young { young } else { elderly }
      region = if profile.is_northern { north } else { south }
      return study.screen(people[Int(person)], [age, region])
    }
    :finish(person) => {
      study.answer(people[Int(person)], [green, milk])
      people[Int(person)].send(Server.taking.finish(study.id))
    }
    :leave(person) => people[Int(person)].send(Server.taking.leave(study.id))
    :set_cap(group, cap) => {
      quota = copy study.design().quotas[Int(group)]
      change = Edit.of(quota.terms(), capped(quota.name, cap, quota.choice_ids))
      _ = study.rae.send(Server.quotas.update(study.id, quota.id, change))
    }
    :wait_six_minutes => wait(6m)
    :restart => {
      kill()
      start([])
    }
  }

  true
}

fn overlapping_study() -> Study {
  tea_study([capped("Total", 2, []), capped("Youth", 1, [young]), capped("North", 1, [north])])
}

fn figures_of(study: Study) -> List<(Int, Int, Int)> {
  study.rae.send(Server.fieldwork.progress(study.id)).fills
    .map(it => (it.completed, it.held, it.open))
}

test "the server gives out the same places as the model" (steps: Steps) {
  set_time_limit(5m)
  compare_with_model(steps)
}

// Random steps seldom fill a quota and then outwait a hold, so this tries each screening from
// there.
test "the server agrees with the model just after a hold has expired" {
  set_time_limit(5m)
  profile = Profile { is_young: each(true, false), is_northern: each(true, false) }
  compare_with_model([
    :screen(:ann, Profile { is_young: true, is_northern: false }),
    :wait_six_minutes,
    :screen(:bo, Profile { is_young: false, is_northern: true }),
    :wait_six_minutes,
    :screen(each(Person.ann, :bo, :cy), profile),
    :finish(:ann),
    :finish(:bo),
  ])
}

fn compare_with_model(steps: [Step]) {
  play(() => {
    (study, people) = (overlapping_study(), Person.all.map(person => joined(person.name)))
    var model = Model {}
    for step in steps {
      is_accepted = perform(study, people, step) catch refusal {
        expect refusal.kind is :invalid
        false
      }

      expect is_accepted == model.apply(step)
      expect figures_of(study) == Group.all.map(group => model.figures(group))
    }

    expect study.rae.send(Server.results.tally(study.id, none)).base == model.figures(:everyone).0
  })
}

test "a changed answer moves all of its places or none, even if the server or its disk fails" {
  set_time_limit(5m)
  play(() => {
    (study, ann) = (overlapping_study(), joined("ann"))
    expect study.screen(ann, [young, south])
    reply = simulate(() => ann.post_call(Server.taking.screen(study.id, [elderly, north])))
    held = figures_of(study).map(it => it.1)
    expect held == [1, 0, 1] or (reply.end is not :status(200) and held == [1, 1, 0])
  })
}
