// Makes each kind of change by its keys, and compares the whole household with a plain model. The
// claims in household.stet can't see a form that passes the wrong chore, or leaves part of one out.
import random
import ../chores { Card, Kind }
import ../fixtures { march, march_date, pin_of, random_house, trip }
import ../household { Household }
import ../people { PersonId }
import ../rota
import ../search
import ../trips { Trip }
import ../week { Day, HomeHours, Schedule }
import ../week_list
import ./driver { Driver, clear_field, down, escape, right }

data ModelPerson {
  id: PersonId,
  name: Text,
  home: HomeHours = HomeHours {},
  pin: Text? = none,
  trips: List<Trip> = [],
}

data ModelJob {
  kind: Kind,
  title: Text,
  schedule: Schedule,
  ratings: Map<PersonId, Int> = Map(),
  // These go by the day of March 2027.
  covers: Map<Int, PersonId> = Map(),
  ended_by_last_move: Map<Int, PersonId> = Map(),
}

data ModelLane { owner: PersonId? }

// A chore has `came_from` if the last move or trade moved it.
data ModelChore { jobs: List<ModelJob>, owner: PersonId? = none, came_from: ModelLane? = none }
data Model { people: List<ModelPerson>, chores: List<ModelChore> }

const new_pin = "9999"

// Returns all that the household holds. `ids` has the people who have left too.
fn Model.of(house: Household, ids: [PersonId]) -> Model {
  members = house.people.map((id, person) => {
    pin = person.pin.map(
      saved => [pin_of(id), "{new_pin}"].first_where(typed => saved.matches(typed)) else "unknown"
    )
    ModelPerson { id, name: person.name, home: person.home, pin, trips: person.trips }
  })

  var planned = List<ModelChore>()
  for id, chore in house.chores {
    jobs = List.filled_by(chore.jobs.size, at => {
      job = chore.jobs[at]
      covers = Map.of_pairs(house.covers.filter_map((turn, coverer) => {
        if turn.chore == id and turn.job == at {
          some((turn.day - march(1) + 1, coverer))
        } else {
          none
        }
      }))

      ratings = Map.of_pairs(ids.filter_map(rater => some((rater, Int(try job.rating_by(rater))))))
      ModelJob { kind: job.kind, title: job.title, schedule: job.schedule, ratings, covers }
    })

    planned.push(ModelChore { jobs, owner: house.owners.get(id) })
  }

  Model { people: members, chores: planned }
}

fn ModelPerson.is_home_for(self, chore: ModelChore) -> Bool {
  for job in chore.jobs {
    for day in job.schedule.days {
      start = Int(day) * 1440 + job.schedule.start
      for minute in start..start + job.schedule.minutes {
        if not @home.is_home[minute % 10080 / 60] { return false }
      }
    }
  }

  true
}

fn Model.unclaim_missed(edit self) {
  for edit chore in @chores {
    if not @people.any(person => chore.owner == person.id and person.is_home_for(chore)) {
      chore.owner = none
    }
  }
}

fn is_during(away: Trip, schedule: Schedule, day: Int) -> Bool {
  start = march(day) * 1440 + schedule.start
  any minute in start..start + schedule.minutes { away.from <= minute / 60 < away.until }
}

fn ModelPerson.is_in(self, schedule: Schedule, day: Int) -> Bool {
  start = (day - 1) * 1440 + schedule.start
  (every minute in start..start + schedule.minutes { @home.is_home[minute % 10080 / 60] })
    and not @trips.any(away => is_during(away, schedule, day))
}

fn Model.end_lapsed_covers(edit self) {
  for edit chore in @chores {
    for edit job in chore.jobs {
      job.covers.retain((day, id) => {
        chore.owner != id
          and job.schedule.days.has(Day.all[(day - 1) % 7])
          and @people.any(person => person.id == id and person.is_in(job.schedule, day))
      })
    }
  }
}

fn Model.cover_count(self) -> Int { @chores.sum(chore => chore.jobs.sum(job => job.covers.size)) }

fn Model.erase_ratings(edit self, id: PersonId) {
  for edit chore in @chores {
    for edit job in chore.jobs { _ = job.ratings.swap_remove(id) }
  }
}

fn Model.without_last_move(self) -> Model {
  var model = copy self
  for edit chore in model.chores {
    chore.came_from = none
    for edit job in chore.jobs { job.ended_by_last_move.clear() }
  }

  model
}

// Returns the model after an undo, or none if any of the chores that were moved can't go back.
fn Model.undone(self, moved_count: Int) -> Model? {
  if moved_count == 0 or @chores.count(chore => chore.came_from is not none) < moved_count {
    return none
  }

  var model = copy self
  for edit chore in model.chores {
    chore.owner = (chore.came_from else continue).owner
    is_home = @people.any(person => chore.owner == person.id and person.is_home_for(chore))
    if chore.owner is not none and not is_home { return none }
    for edit job in chore.jobs {
      for day, id in job.ended_by_last_move { _ = job.covers.get_or_insert(day, id) }
    }
  }

  model.end_lapsed_covers()
  model.without_last_move()
}

type Family {
  user: Driver,
  model: Model,
  ids: List<PersonId>,
  dice: random.Rng,
  // What the screens have shown in this step.
  seen: Text = "",
  // How many chores the last move or trade moved, until it's undone.
  moved_count: Int = 0,
}

fn Family.press(edit self, keys: Str) { @seen.add(" {@user.read(keys)}") }

// Puts the cursor in someone's lane, and returns their position in the model.
fn Family.go_to_person(edit self) -> Int {
  at = @dice.below(@model.people.size)
  @user.state.board.select_lane(@model.people[at].id)
  at
}

// Puts the cursor on a job, and returns the positions of its chore and of it.
fn Family.go_to_job(edit self) -> (Int, Int) {
  chore = @dice.below(@model.chores.size)
  job = @dice.below(@model.chores[chore].jobs.size)
  @user.state.board.select(Card { chore: @user.house().chores.keys()[chore], job })
  (chore, job)
}

// Fills in the open form for a name, and returns the name unless someone else has it.
fn Family.type_name(edit self, own_id: PersonId?) -> Text? {
  name = "{if @dice.chance(0.5) { "Kin" } else { "KIN" }} 0{@dice.below(8)}"
  @press("{clear_field}{name}\r{escape}")
  is_taken =
    @model.people.any(other => own_id != other.id and other.name.equals_no_case_ascii(name))
  if is_taken { none } else { name }
}

// Fills in the open form for a job, and returns what was typed.
fn Family.type_job(edit self, kind: Kind) -> ModelJob {
  (title, day) = ("Job {@dice.below(3)}", Day.all[@dice.below(7)])
  (hour, minutes) = (@dice.below(24), @dice.between(1, 600))
  for value in [title, "{day.name}", "{hour}", "{minutes}"] { @press("{clear_field}{value}\r") }
  ModelJob { kind, title, schedule: Schedule { days: [day], start: hour * 60, minutes } }
}

fn Family.add_person(edit self) {
  @press("a")
  name = @type_name(none) else return
  id = @user.house().people.keys().last() else panic("someone was added")
  expect not @ids.has(id)
  @ids.push(id)
  @model.people.push(ModelPerson { id, name })
}

fn Family.rename(edit self) {
  at = @go_to_person()
  @press("n")
  if @type_name(@model.people[at].id) is some(name) { @model.people[at].name = name }
}

fn Family.toggle_a_day(edit self) {
  (at, day) = (@go_to_person(), @dice.below(7))
  @press("h{down.repeat(day)}d\r")
  edit hours = @model.people[at].home.is_home
  was_away = hours[day * 24..day * 24 + 24].has(false)
  for hour in day * 24..day * 24 + 24 { hours[hour] = was_away }
}

// The screen is asking about a change to a trip, which the model has made. Until y, nothing has
// changed, whatever else is pressed, and the screen says how many covers would end.
fn Family.agree_to_trip(edit self, before: Household) {
  ended = before.covers.size - @model.cover_count()
  for keys in ["", "\r", " ", "x", "u"] {
    screen = @user.read(keys)
    expect @user.house() == before and screen.contains("This ends") == (ended > 0)
    expect ended == 0 or screen.contains("This ends {ended.with_noun("cover", "covers")}.")
  }

  @press("y")
}

// Trips fall in the first three weeks of March 2027. One that doesn't end later is refused.
fn Family.add_trip(edit self) {
  (at, from_day) = (@go_to_person(), @dice.between(1, 14))
  (from_hour, until_day, until_hour) = (@dice.below(24), from_day + @dice.below(6), @dice.below(24))
  before = @user.house()
  @press("oa{from_day} March 2027\r{from_hour}\r{until_day} March 2027\r{until_hour}\r")
  if (from_day, from_hour) >= (until_day, until_hour) { return @press(escape) }
  @model.people[at].trips.push(trip(from_day, from_hour, until_day, until_hour))
  @model.end_lapsed_covers()
  if @model.cover_count() < before.covers.size { @agree_to_trip(before) }
}

fn Family.remove_trip(edit self) {
  at = @go_to_person()
  listed = @model.people[at].trips.sorted_by(each => each.from)
  if listed.is_empty() { return }
  row = @dice.below(listed.size)
  before = @user.house()
  @press("o{down.repeat(row)}x")
  edit person = @model.people[at]
  _ = person.trips.remove(person.trips.find(listed[row]) else panic("it was listed"))
  for edit chore in @model.chores {
    if chore.owner != person.id { continue }
    for edit job in chore.jobs {
      job.covers.retain((day, _) => {
        not (is_during(listed[row], job.schedule, day) and person.is_in(job.schedule, day))
      })
    }
  }

  @agree_to_trip(before)
}

// Gives one of next week's turns to any of the people who are in for it, or clears its cover.
fn Family.cover(edit self) {
  house = @user.house()
  turns = rota.turns_of_week(house, march(8))
  row = @dice.below(turns.size)
  (turn, day) = (turns[row], turns[row].day - march(1) + 1)
  @press("w{right}{down.repeat(row)}\r")
  chore = house.chores.keys().find(turn.chore) else panic("no such chore")
  job = copy @model.chores[chore].jobs[turn.job]
  offered = @model.people.filter(person => person.is_in(job.schedule, day))
  if offered.is_empty() {
    @press(escape)
  } else if job.covers.has(day) and @dice.chance(0.5) {
    @press("x")
    _ = @model.chores[chore].jobs[turn.job].covers.swap_remove(day)
  } else {
    chosen = @dice.below(offered.size)
    @press("{down.repeat(chosen)}\r")
    @model.chores[chore].jobs[turn.job].covers[day] = offered[chosen].id
  }

  @press(escape)
}

fn Family.remove_person(edit self) {
  at = @go_to_person()
  @press("Xy")
  @model.erase_ratings(@model.people.remove(at).id)
}

fn Family.replace_pin(edit self) {
  at = @go_to_person()
  forgotten = if @model.people[at].pin is none { "" } else { "\x12" }
  @press("r{forgotten}{new_pin}\r{new_pin}\r{escape}")
  @model.people[at].pin = "{new_pin}"
  @model.erase_ratings(@model.people[at].id)
}

fn Family.rate(edit self) {
  (chore, job) = @go_to_job()
  (at, rating) = (@go_to_person(), @dice.between(1, 5))
  pin = @model.people[at].pin else return
  row = @model.chores[..chore].sum(earlier => earlier.jobs.size) + job
  @press("r{pin}\r{down.repeat(row)}{rating}{escape}")
  @model.chores[chore].jobs[job].ratings[@model.people[at].id] = rating
}

fn Family.add_chore(edit self) {
  @press("c")
  job = @type_job(:doing)
  @model.chores.push(ModelChore { jobs: [job] })
}

fn Family.nest(edit self, key: Str, kind: Kind) {
  (chore, _) = @go_to_job()
  @press(key)
  job = @type_job(kind)
  @model.chores[chore].jobs.push(job)
}

fn Family.edit_job(edit self) {
  (chore, job) = @go_to_job()
  @press("e")
  typed = @type_job(@model.chores[chore].jobs[job].kind)
  edit changed = @model.chores[chore].jobs[job]
  changed = ModelJob { ..changed, title: typed.title, schedule: typed.schedule }
}

fn Family.remove_job(edit self) {
  (chore, job) = @go_to_job()
  @press("xy")
  if job == 0 { _ = @model.chores.remove(chore) } else { _ = @model.chores[chore].jobs.remove(job) }
}

// Takes the position of each chore that changes lanes, and its new owner.
fn Family.note_move(edit self, moves: [(Int, PersonId?)]) {
  (@model, @moved_count) = (@model.without_last_move(), moves.size)
  for (at, taker) in moves {
    edit chore = @model.chores[at]
    chore.came_from = ModelLane { owner: chore.owner }
    chore.owner = taker
    for edit job in chore.jobs {
      for day, id in job.covers {
        if taker == id { job.ended_by_last_move[day] = id }
      }
    }
  }
}

// The chore goes to the next person who's home for it, or else wraps around to Unclaimed.
fn Family.carry_right(edit self) {
  (at, _) = @go_to_job()
  @press(" {right} ")
  chore = @model.chores[at]
  next = (@model.people.find_where(person => chore.owner == person.id) else -1) + 1
  taker = @model.people[next..].first_where(person => person.is_home_for(chore))?.id
  if taker != chore.owner { @note_move([(at, taker)]) }
}

// search.tests judges the trades themselves. This sees that the one that's chosen is made.
fn Family.trade(edit self) {
  house = @user.house()
  suggested = search.suggest(house)
  if suggested.is_empty() { return }
  chosen = @dice.below(suggested.size)
  @press("t{down.repeat(chosen)}\r")
  @note_move(suggested[chosen].handovers.map(handover => {
    (house.chores.keys().find(handover.chore) else panic("no such chore"), some(handover.to))
  }))
}

fn Family.undo(edit self) {
  @press("u")
  undone = @model.undone(@moved_count) else {
    expect @seen.contains(if @moved_count == 0 { "nothing to undo" } else { "Can't undo: " })
    return
  }

  var ended = 0
  for at, chore in @model.chores {
    ended += chore.jobs.sum(job => job.covers.count((_, id) => undone.chores[at].owner == id))
  }

  expect @seen.contains("Undone: ") and @seen.contains(" ended.") == (ended > 0)
  expect ended == 0 or @seen.contains(" {ended.with_noun("cover", "covers")} ended.")
  (@model, @moved_count) = (undone, 0)
}

fn Family.back_out(edit self) {
  _ = @go_to_job()
  for keys in ["e1\r", "p1\r", "s1\r", "c1\r", "a1", "x", " {right}", " u", "t", "w", "?"] {
    @press("{keys}{escape}")
  }

  @press("  ")
  for keys in ["w\r{down}", "wf"] { @press("{keys}{escape}{escape}") }
  _ = @go_to_person()
  for keys in ["n1", "hd", "X", "oa1\r", "ox", "r0000\r1", "r\x12{new_pin}\r"] {
    @press("{keys}{escape}")
  }
}

fn Family.take_a_step(edit self) {
  if @model.people.is_empty() { return @add_person() }
  if @model.chores.is_empty() { return @add_chore() }
  match @dice.below(23) {
    0 => @add_person()
    1 => @rename()
    2 => @toggle_a_day()
    3 => @remove_person()
    4 => @replace_pin()
    5 => @rate()
    6 => @add_chore()
    7 => @nest("p", :planning)
    8 => @nest("s", :shopping)
    9 => @edit_job()
    10 => @remove_job()
    11 => @trade()
    12 => @back_out()
    13 | 14 | 15 => @add_trip()
    16 => @remove_trip()
    17 | 18 => @cover()
    19 | 20 => @undo()
    else => @carry_right()
  }
}

// A third of next week's turns start with a cover, so that most changes meet some.
fn house_with_covers(seed: u64) -> Household {
  var house = random_house(seed, 6, 10), dice = random.new(seed)
  for turn in rota.turns_of_week(house, march(8)) {
    coverer = house.people.keys()[dice.below(6)]
    if dice.chance(0.3) {
      house.cover(turn, coverer) catch household.NotIn(_) {}
    }
  }

  house
}

fn Family.new(seed: u64) -> Family {
  house = house_with_covers(seed)
  ids = house.people.keys()
  Family { user: Driver(house), model: Model.of(house, ids), ids, dice: random.new(seed) }
}

fn Family.check(edit self, step: fn(edit Family)) {
  covers_before = @model.cover_count()
  @seen.clear()
  step(edit self)
  @model.unclaim_missed()
  @model.end_lapsed_covers()
  expect @user.state.dialog is none
  expect Model.of(@user.house(), @ids) == @model.without_last_move()
  ended = covers_before - @model.cover_count()
  expect ended <= 0 or @seen.contains(" {ended.with_noun("cover", "covers")} ended.")
}

test "each change does what its screen says, and leaves everything else alone" (seed: u64) {
  var family = Family(seed)
  for _ in 0..30 { family.check((edit it) => it.take_a_step()) }
}

test "a trip ends covers only once it has said how many, and y is pressed" (seed: u64) {
  var family = Family(seed)
  for _ in 0..4 { family.check((edit it) => it.add_trip()) }
  for _ in 0..6 { family.check((edit it) => it.remove_trip()) }
}

// The taker covers all that they can of one chore, so that there's much to bring back.
fn Family.cover_and_carry(edit self) {
  (at, _) = @go_to_job()
  _ = @user.press(" {right}")
  edit board = @user.state.board
  taker = board.current_lane().owner
  if taker is some(id) {
    for turn in rota.turns_of_week(board.house, march(8)) {
      if turn.chore == board.carried { board.house.cover(turn, id) }
    }

    @model = Model.of(board.house, @ids)
  }

  @check((edit it) => {
    it.press(" ")
    if taker != it.model.chores[at].owner { it.note_move([(at, taker)]) }
  })
}

test "an undo keeps whatever was done since the move or trade" (seed: u64) {
  var family = Family(seed)
  if family.dice.chance(0.3) {
    family.check((edit it) => it.trade())
  } else {
    family.cover_and_carry()
  }

  for _ in 0..family.dice.below(8) { family.check((edit it) => it.take_a_step()) }
  family.check((edit it) => it.undo())
}

test "straight after a move or a trade, u gives the same board and lists" (seed: u64) {
  var family = Family(seed)
  before = family.user.house()
  if family.dice.chance(0.5) { family.trade() } else { family.carry_right() }
  family.press("u")
  after = family.user.house()
  expect after == before and after.lanes() == before.lanes()
  expect week_list.text(after, march_date(8)) == week_list.text(before, march_date(8))
}
