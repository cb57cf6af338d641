// Compares the list, the candidates, the week's loads, the proposed cover and the marks on overlaps
// with a slow model that was written from the rules, and goes minute by minute.
import random
import ./chores { Card, ChoreId, Turn }
import ./fixtures { home_except, march, march_date, random_house, trip }
import ./gaps { Candidate, Proposal }
import ./household { Household }
import ./people { Person, PersonId }
import ./rota { WeekLoad }
import ./screens/driver { Driver, down }
import ./search
import ./week { Day }
import ./week_list

// `start` and `end` are minutes from the start of Monday 1 March 2027.
data ModelTurn { turn: Turn, start: Int, end: Int, doer: PersonId? }

// It has three weeks of turns, and the middle week is the one that's judged.
type Model { house: Household, turns: List<ModelTurn> }

fn is_in(person: Person, start: Int, end: Int) -> Bool {
  for minute in start..end {
    hour = march(1) * 24 + minute / 60
    if not person.home.is_home[minute / 60 % 168] { return false }
    if person.trips.any(away => away.from <= hour < away.until) { return false }
  }

  true
}

fn Model.of(house: Household) -> Model {
  var turns = List<ModelTurn>()
  for id, chore in house.chores {
    for at, job in chore.jobs {
      for day in 0..21 {
        if not job.schedule.days.has(Day.all[day % 7]) { continue }
        turn = Turn { chore: id, job: at, day: march(1 + day) }
        start = day * 1440 + job.schedule.start
        end = start + job.schedule.minutes
        var doer = house.covers.get(turn)
        if doer is none and house.owners.get(id) is some(owner) {
          if is_in(house.person(owner), start, end) { doer = owner }
        }

        turns.push(ModelTurn { turn, start, end, doer })
      }
    }
  }

  Model { house, turns: turns.sorted_by(each => each.start) }
}

fn Model.this_week(self) -> List<ModelTurn> {
  @turns.filter(each => march(8) <= each.turn.day <= march(14))
}

fn Model.candidates(self, wanted: ModelTurn) -> List<Candidate> {
  members = @house.people.keys().filter(id => is_in(@house.person(id), wanted.start, wanted.end))
  members.map(person => {
    has_overlap = @turns.any(other => {
      other.turn != wanted.turn
        and other.doer == person
        and max(other.start, wanted.start) < min(other.end, wanted.end)
    })

    Candidate { person, has_overlap }
  })
}

fn Model.rating(self, turn: Turn, person: PersonId) -> Int? {
  @house.chores[turn.chore].jobs[turn.job].rating_by(person)
}

fn Model.load(self, person: PersonId) -> WeekLoad {
  done = @this_week().filter(each => each.doer == person)
  WeekLoad {
    total: done.sum(each => (each.end - each.start) * (@rating(each.turn, person) else 0)),
    has_unrated: done.any(each => @rating(each.turn, person) is none),
  }
}

// Tries each gap on each person in turn, and leaves it with the best.
fn Model.fill(edit self, today: Int) -> List<Proposal> {
  var proposals = List<Proposal>()
  for at in 0..@turns.size {
    gap = @turns[at]
    if gap.doer is not none or not march(max(today, 8)) <= gap.turn.day <= march(14) { continue }
    var taker: PersonId? = none, lowest = Int.max_value()
    for each in @candidates(gap) {
      if each.has_overlap or @rating(gap.turn, each.person) is none { continue }
      @turns[at].doer = each.person
      load = @load(each.person).total
      if load < lowest { (taker, lowest) = (each.person, load) }
    }

    @turns[at].doer = taker
    proposals.push(Proposal { turn: gap.turn, taker })
  }

  proposals
}

fn Model.name_on_list(self, each: ModelTurn) -> Text {
  owner = @house.owners.get(each.turn.chore)
  doer = each.doer else return if owner is none { "UNCLAIMED" } else { "NEEDS COVER" }
  "{@house.person(doer).name}{if owner == doer { "" } else { " (cover)" }}"
}

fn house_with_trips_and_covers(seed: u64) -> Household {
  with_trips_and_covers(random_house(seed, 4, 5), seed)
}

fn with_trips_and_covers(take house: Household, seed: u64) -> Household {
  var dice = random.new(seed)
  members = house.people.keys()
  for _ in 0..dice.below(6) {
    (day, hour) = (dice.between(6, 15), dice.below(23))
    away = trip(day, hour, day + dice.below(3), dice.between(hour + 1, 23))
    house.add_trip(members[dice.below(4)], away)
  }

  for each in Model.of(house).turns {
    if dice.chance(0.2) {
      house.cover(each.turn, members[dice.below(4)]) catch household.NotIn(_) {}
    }
  }

  house
}

test "each turn is listed once, with whoever will really do it" (seed: u64) {
  model = Model.of(house_with_trips_and_covers(seed))
  list = week_list.text(model.house, march_date(8))
  printed = list.lines().filter(line => line.contains("[ ]"))
  expect printed.size == model.this_week().size
  for at, each in model.this_week() {
    start = week.clock_text(each.start % 1440)
    label = model.house.job(each.turn).label()
    expect printed[at].starts_with("  [ ] {start}  {model.name_on_list(each)} - {label}")
  }

  expect rota.count_needing_cover(model.house, march(8)) == list.count("NEEDS COVER")
  expect week_list.lines(model.house, march_date(8)).filter_map(line => line.turn)
    == model.this_week().map(each => each.turn)
}

test "the candidates and the week's loads are the model's" (seed: u64) {
  model = Model.of(house_with_trips_and_covers(seed))
  for each in model.this_week() {
    expect gaps.candidates(model.house, each.turn) == model.candidates(each)
  }

  loads = rota.week_loads(model.house, march(8))
  for id, _ in model.house.people { expect loads[id] == model.load(id) }
}

type DayOfMarch = Int where 5 <= it <= 15

test "the proposed cover is the model's, and changes no other turn" (seed: u64, today: DayOfMarch) {
  var house = house_with_trips_and_covers(seed)
  var model = Model.of(house)
  proposals = gaps.propose(house, march(8), march(today))
  expect proposals == model.fill(today)
  gaps.accept(edit house, proposals)
  expect Model.of(house).turns == model.turns and house.owners == model.house.owners
}

// Its jobs often start just as another ends or a minute before, and run into the next day or week.
fn house_with_close_turns(seed: u64) -> Household {
  var house = random_house(seed, 4, 5), dice = random.new(seed)
  for id in house.people.keys() { house.set_hours(id, home_except([])) }
  for id in house.chores.keys() {
    var chore = copy house.chore(id)
    for edit job in chore.jobs {
      job.schedule.start = dice.below(4) * 360
      job.schedule.minutes = [1, 360, 360, 361, 1440][dice.below(5)]
    }

    house.update_chore(id, chore)
  }

  // The model has no turns after its last day, for that day's covers to run into.
  house = with_trips_and_covers(house, seed)
  for turn in house.covers.keys().filter(each => each.day == march(21)) { house.clear_cover(turn) }
  house
}

// Returns the other turns that this one's person does during it.
fn Model.at_once(self, wanted: ModelTurn) -> List<ModelTurn> {
  @turns.filter(other => {
    other.turn != wanted.turn
      and other.doer is not none
      and other.doer == wanted.doer
      and max(other.start, wanted.start) < min(other.end, wanted.end)
  })
}

// Returns the jobs that are in this one's lane at its time, or that its owner covers during a turn
// of it that they'll do.
fn Model.overlapping_jobs(self, id: ChoreId, at: Size, today: Int) -> Set<Text> {
  var labels = Set<Text>()
  owner = @house.owners.get(id) else return labels
  for own in @turns.filter(each => each.turn.chore == id and each.turn.job == at) {
    for other in @turns {
      if other.turn == own.turn or max(other.start, own.start) >= min(other.end, own.end) {
        continue
      }

      is_covered_then = own.doer == owner
        and own.turn.day >= march(today)
        and @house.covers.get(other.turn) == owner
      if is_covered_then or @house.owners.get(other.turn.chore) == owner {
        labels.add(@house.job(other.turn).label())
      }
    }
  }

  labels
}

test "the list marks just the turns whose person has another at the same time" (seed: u64) {
  model = Model.of(house_with_close_turns(seed))
  list = week_list.text(model.house, march_date(8))
  printed = list.lines().filter(line => line.contains("[ ]"))
  for at, each in model.this_week() {
    expect printed[at].ends_with(if model.at_once(each).is_empty() { "min)" } else { "min) !" })
  }
}

type AnyDay = Int where 1 <= it <= 22

test "the board marks a job, and names the others, just when the model has an overlap" (
  seed: u64,
  today: AnyDay,
) {
  model = Model.of(house_with_close_turns(seed))
  var user = Driver(model.house, (200, 50))
  user.today = march_date(today)
  for id, chore in model.house.chores {
    for at, job in chore.jobs {
      user.state.board.select(Card { chore: id, job: at })
      screen = user.press("")
      expected = model.overlapping_jobs(id, at, today)
      (_, rest) = screen.cut_text("this job overlaps ")
      named = rest.map(text => text.cut('\n').0.split_text(", ").list()) else []
      expect named.size == expected.size and named.all(label => expected.has(label))

      lines = screen.lines()
      row = lines.find_where(line => line.contains(job.title)) else panic("it's drawn")
      lane = 40 * user.state.board.lane
      expect lines[row + 1].char_list()[lane..lane + 40].has('!') == not expected.is_empty()
    }
  }
}

test "a trade warns of just the overlaps that its chores would have" (seed: u64, today: AnyDay) {
  house = house_with_close_turns(seed)
  var user = Driver(house, (200, 80))
  user.today = march_date(today)
  _ = user.press("t")
  for trade in search.suggest(house) {
    model = Model.of(trade.outcome(house) else panic("it was suggested"))
    var expected = List<Text>()
    for handover in trade.handovers {
      for at, job in house.chore(handover.chore).jobs {
        for other in model.overlapping_jobs(handover.chore, at, today) {
          expected.push("! {house.person(handover.to).name}'s {job.label()} would overlap {other}.")
        }
      }
    }

    shown = user.highlighted()
    expect shown.count("!") == expected.size and expected.all(warning => shown.contains(warning))
    _ = user.press(down)
  }
}
