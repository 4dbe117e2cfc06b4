// A plain model of one survey, written from the brief and NOTES.md. It counts every place afresh
// each time, and shares no code with the server. model_comparison.tests compares the two.

pub type Person = ann | bo | cy | di

pub table Age | pick: Int {
  under_35    | 10
  to_54       | 11
  from_55     | 12
}

pub table Region | pick: Int {
  north          | 20
  midlands       | 21
  south          | 22
}

pub table Tea | pick: Int {
  green       | 30
  black       | 31
}

// The screening answers.
pub data Profile { age: Age, region: Region }

// The main answers. Someone who takes neither milk nor sugar hasn't answered that question.
pub data Tastes { tea: Tea, has_milk: Bool = true, has_sugar: Bool = false }

pub fn Profile.picks(self) -> List<Int> { [@age.pick, @region.pick] }

pub fn Tastes.picks(self) -> List<Int> {
  var picks: List<Int> = [@tea.pick]
  if @has_milk { picks.push(40) }
  if @has_sugar { picks.push(41) }
  picks
}

pub type Group = everyone | youth | northerners | older | young_southerners | older_upcountry

fn Profile.is_in(self, group: Group) -> Bool {
  match group {
    :everyone => true
    :youth => @age is :under_35
    :northerners => @region is :north
    :older => @age is not :under_35
    :young_southerners => @age is :under_35 and @region is :south
    :older_upcountry => @age is not :under_35 and @region is not :south
  }
}

pub type SmallCap = Int where 0 <= it <= 3

// Time passes six minutes at once, so these end after one, two and three waits.
pub table Limit | minutes: Int {
  short         | 6
  usual         | 10
  long          | 15
}

pub type Action =
  | screen(Person, Profile)
  | answer(Person, Tastes)
  | finish(Person, Tastes?)  // with these answers, or else with those that were saved
  | finish_now(Person)
  | leave(Person)
  | set_cap(Group, SmallCap)
  | set_open(Bool)
  | set_limit(Limit)

pub type Standing = finished | answering | timed_out | turned_away | screened_out

pub data Seat { profile: Profile, tastes: Tastes?, standing: Standing, minutes_left: Int }

pub fn Seat.picks(self) -> List<Int> { @profile.picks() + (@tastes?.picks() else []) }

pub data Model {
  caps: Map<Group, Int>,
  is_routed: Bool,  // If so, it has the conditions below, and sugar is exclusive.
  is_open: Bool = true,
  limit: Limit = :usual,
  seats: Map<Person, Seat> = Map(),
  screened_out: Set<Person> = Set(),  // They stay here when they leave their seat.
  holds: List<Person> = [],           // Who was given each hold.
}

pub fn Model.asks_tea(self, profile: Profile) -> Bool {
  not @is_routed or profile.age is not :from_55
}

pub fn Model.asks_extras(self, profile: Profile, tastes: Tastes?) -> Bool {
  not @is_routed
    or (@asks_tea(profile) and tastes?.tea is some(:black) and profile.region is not :north)
}

fn Model.still_asked(self, profile: Profile, tastes: Tastes?) -> Tastes? {
  if not @asks_tea(profile) { return none }
  if @asks_extras(profile, tastes) { return tastes }
  Tastes { tea: try tastes?.tea, has_milk: false }
}

pub fn Model.members(self, group: Group, standing: Standing) -> List<Seat> {
  @seats.values().filter(seat => seat.profile.is_in(group) and seat.standing == standing)
}

pub fn Model.has_used_all_holds(self, person: Person) -> Bool {
  @holds.count(it => it == person) == 3
}

pub fn Model.standing_of(self, person: Person) -> Standing? {
  if @screened_out.has(person) { :screened_out } else { @seats.get(person)?.standing }
}

fn Model.has_answered_everything(self, seat: Seat) -> Bool {
  has_extras = seat.tastes is some(tastes) and (tastes.has_milk or tastes.has_sugar)
  (seat.tastes is not none or not @asks_tea(seat.profile))
    and (has_extras or not @asks_extras(seat.profile, seat.tastes))
}

pub fn Model.offers_finish_now(self, person: Person) -> Bool {
  seat = @seats.get(person) else return false
  seat.standing is :timed_out
    and @has_answered_everything(seat)
    and @is_open
    and not @has_used_all_holds(person)
}

// Returns the group's completed, held and open places.
pub fn Model.figures(self, group: Group, cap: Int) -> (Int, Int, Int) {
  completed: Int = @members(group, :finished).size
  held: Int = @members(group, :answering).size
  (completed, held, cap - completed - held)
}

// Returns whether the action is accepted.
pub fn Model.apply(edit self, action: Action) -> Bool {
  match action {
    :screen(person, _) | :leave(person) if @seats.get(person)?.standing is some(:finished) =>
      return false
    :screen(person, profile) => return @screen(person, profile)
    :answer(person, tastes) => return @answer(person, tastes)
    :finish(person, new_tastes) => {
      if new_tastes is some(given) { _ = @apply(:answer(person, given)) }
      seat = @hold_of(person) else return false
      if not @has_answered_everything(seat) { return false }
      @seats[person] = Seat { ..seat, standing: :finished }
    }
    :finish_now(person) => return @finish_now(person)
    :leave(person) => _ = @seats.swap_remove(person)
    :set_cap(group, cap) => {
      if not @caps.has(group) or @figures(group, cap).2 < 0 { return false }
      @caps[group] = cap
    }
    :set_open(is_open) => @is_open = is_open
    :set_limit(limit) => @limit = limit
  }

  true
}

pub fn Model.pass_minutes(edit self, minutes: Int) {
  for _, edit seat in @seats {
    seat.minutes_left -= minutes
    if seat.standing is :answering and seat.minutes_left <= 0 { seat.standing = :timed_out }
  }
}

fn Model.hold_of(self, person: Person) -> Seat? {
  seat = try @seats.get(person)
  if seat.standing is :answering { seat } else { none }
}

// The tea is sent first, so it's saved even if what goes with it is refused.
fn Model.answer(edit self, person: Person, tastes: Tastes) -> Bool {
  seat = @hold_of(person) else return false
  if not @asks_tea(seat.profile) { return false }

  is_mixed = @is_routed and tastes.has_milk and tastes.has_sugar
  is_accepted = @asks_extras(seat.profile, tastes) and not is_mixed
  extras = if is_accepted {
    tastes
  } else {
    seat.tastes else Tastes { tea: tastes.tea, has_milk: false }
  }

  kept = @still_asked(seat.profile, Tastes { ..extras, tea: tastes.tea })
  @seats[person] = Seat { ..seat, tastes: kept }
  is_accepted
}

// It comes to the same as getting a new place and then finishing.
fn Model.finish_now(edit self, person: Person) -> Bool {
  seat = copy @seats.get(person) else return false
  if not @offers_finish_now(person) { return seat.standing is :finished }
  if @screen(person, seat.profile) { @seats[person] = Seat { ..seat, standing: :finished } }
  true
}

fn Model.screen(edit self, person: Person, profile: Profile) -> Bool {
  hold = @hold_of(person)
  if hold is none and (not @is_open or @has_used_all_holds(person)) { return false }
  if @screened_out.has(person) { return false }

  is_kept_out = @caps.any((group, cap) => cap == 0 and profile.is_in(group))
  if is_kept_out { @screened_out.add(person) }

  previous = @seats.swap_remove(person)
  has_room = @caps.all((group, cap) => not profile.is_in(group) or @figures(group, cap).2 > 0)
  @seats[person] = Seat {
    profile,
    tastes: @still_asked(profile, previous?.tastes),
    standing: if is_kept_out {
      :screened_out
    } else if has_room {
      :answering
    } else {
      :turned_away
    },
    minutes_left: hold?.minutes_left else @limit.minutes,
  }

  if has_room and hold is none { @holds.push(person) }
  has_room
}
