import random
import ./chores { Chore, Job, Kind, Rating }
import ./fixtures { home_except, person, rated_house }
import ./week { Day, Schedule }

fn moves_suggested(house: Household) -> List<Text> {
  suggest(house).map(trade => {
    trade.handovers
      .map(each => "{house.chore(each.chore).title()} to {house.person(each.to).name}")
      .join(", ")
  })
}

test "an empty house has no trades" { expect suggest(Household()).is_empty() }

test "a ring of three is found where no two people can agree" {
  house = rated_house([[3, 5, 1], [1, 3, 5], [5, 1, 3]], [0, 1, 2])
  expect moves_suggested(house) == ["Dishes to Padma, Laundry to Arjun, Milk to Ravi"]
}

test "two small chores are traded for a large one, where neither is enough alone" {
  house = rated_house([[2, 2, 3], [2, 2, 5]], [0, 0, 1])
  expect moves_suggested(house) == ["Dishes to Padma, Laundry to Padma, Milk to Ravi"]
}

test "someone who gains from a swap can take a chore off a third person" {
  house = rated_house([[5, 1, 1], [2, 2, 5], [5, 5, 4]], [0, 1, 2])
  expect moves_suggested(house) == ["Dishes to Padma, Laundry to Ravi, Milk to Ravi"]
}

test "a swap isn't suggested to someone who'd be away" {
  var house = rated_house([[5, 1], [1, 5]], [0, 1])
  expect moves_suggested(house) == ["Dishes to Padma, Laundry to Ravi"]
  house.set_hours(house.people.keys()[1], home_except([0]))
  expect suggest(house).is_empty()
}

// A model of four people, written from the spec. It tries every way to share out the chores.
type Roll = Int where 0 <= it < 12
type DayCount = Int where 1 <= it <= 3
data Attitude { rating: Rating, roll: Roll }
data ModelJob { is_long: Bool, day_count: DayCount, attitudes: [Attitude; 4] }
data ModelChore { owner_roll: Roll, doing: ModelJob, planning: ModelJob?, shopping: ModelJob? }

const unrated_roll = 7
const away_roll = 8

fn Attitude.is_unrated(self) -> Bool { @roll == unrated_roll }
fn Attitude.is_away(self) -> Bool { @roll == away_roll }

fn ModelJob.minutes(self) -> Int {
  if @is_long { 60 } else { 30 }
}

fn ModelJob.days(self) -> List<Day> { copy [Day.monday, :thursday, :sunday][..@day_count] }

fn ModelChore.owner(self) -> Int { @owner_roll % 4 }
fn ModelChore.is_unclaimed(self) -> Bool { @owner_roll == 8 }

fn ModelChore.jobs(self) -> List<(Kind, ModelJob)> {
  var jobs: List<(Kind, ModelJob)> = [(:doing, @doing)]
  if @planning is some(job) { jobs.push((:planning, job)) }
  if @shopping is some(job) { jobs.push((:shopping, job)) }
  jobs
}

// Returns what the chore weighs to each person, or none for one who can't be party to its trade.
fn ModelChore.weights(self) -> List<Int?> {
  [0, 1, 2, 3].map(member => {
    if @is_unclaimed() { return none }
    var total = 0
    for (_, job) in @jobs() {
      attitude = job.attitudes[member]
      if attitude.is_unrated() or attitude.is_away() { return none }
      total += job.day_count * job.minutes() * attitude.rating
    }

    some(total)
  })
}

// Returns the total relief of giving the chores to these owners, if that's a helpful trade.
fn model_relief(model: [ModelChore], weights: [List<Int?>], owners: [Int]) -> Int? {
  var relief = [0; 4], is_trading = [false; 4], moved = 0
  for at, chore in model {
    (from, to) = (chore.owner(), owners[at])
    if from == to { continue }
    relief[from] += try weights[at][from]
    relief[to] -= try weights[at][to]
    is_trading[from] = true
    is_trading[to] = true
    moved += 1
  }

  is_small = moved <= 3 and is_trading.count(each => each) <= 3
  if is_small and relief.all(each => each >= 0) and relief.sum() > 0 { relief.sum() } else { none }
}

fn model_best_reliefs(model: [ModelChore; 6]) -> [Int; 6] {
  weights = model.map(chore => chore.weights())
  var best = [0; 6], owners = [0; 6]
  for sharing in 0..4096 {
    for at in 0..6 { owners[at] = (sharing >> (2 * at)) & 3 }
    relief = model_relief(model, weights, owners) else continue
    for at in 0..6 {
      if owners[at] != model[at].owner() { best[at] = max(best[at], relief) }
    }
  }

  best
}

// Each job has an hour of the day to itself. Someone who's away for it misses only its last day.
fn house_like(model: [ModelChore]) -> Household {
  var house = Household(), away = List.filled(4, List<Int>())
  members = List.filled_by(4, member => house.add_person(person("Person {member}")))
  for number, chore in model {
    var jobs = List<Job>()
    for (kind, planned) in chore.jobs() {
      (hour, days) = (3 * number + Int(kind), planned.days())
      var job =
        Job(kind, "Job {hour}", Schedule { days, start: hour * 60, minutes: planned.minutes() })
      for at, attitude in planned.attitudes {
        if not attitude.is_unrated() { job.rate(members[at], attitude.rating) }
        if attitude.is_away() { away[at].push(Int(days[days.size - 1]) * 24 + hour) }
      }

      jobs.push(job)
    }

    id = house.add_chore(Chore { jobs })
    if not chore.is_unclaimed() { house.give(id, members[chore.owner()]) }
  }

  for at, member in members { house.set_hours(member, home_except(away[at])) }
  house
}

fn expect_best_trades(model: [ModelChore; 6]) {
  house = house_like(model)
  (members, ids) = (house.people.keys(), house.chores.keys())
  weights = model.map(chore => chore.weights())
  var best = [0; 6], reliefs = List<Int>()
  for trade in suggest(house) {
    var owners = model.map(chore => chore.owner()), moved = List<Int>()
    for handover in trade.handovers {
      at = ids.find(handover.chore) else panic("no such chore")
      owners[at] = members.find(handover.to) else panic("no such person")
      moved.push(at)
    }

    relief = model_relief(model, weights, owners) else panic("the trade doesn't help")
    reliefs.push(relief)
    for at in moved { best[at] = max(best[at], relief) }
  }

  expect best == model_best_reliefs(model)
  expect reliefs.reversed().is_sorted()
}

test "each suggestion helps, and no chore has a better trade" (model: [ModelChore; 6]) {
  expect_best_trades(model)
}

fn rolled_job(edit dice: random.Rng) -> ModelJob {
  var attitudes = [Attitude { rating: 1, roll: 0 }; 4]
  for edit each in attitudes {
    each = Attitude { rating: dice.between(1, 5), roll: dice.below(12) }
  }

  ModelJob { is_long: dice.chance(0.5), day_count: dice.between(1, 3), attitudes }
}

fn rolled_chore(edit dice: random.Rng) -> ModelChore {
  ModelChore {
    owner_roll: dice.below(12),
    doing: rolled_job(edit dice),
    planning: if dice.chance(0.4) { some(rolled_job(edit dice)) } else { none },
    shopping: if dice.chance(0.4) { some(rolled_job(edit dice)) } else { none },
  }
}

// Returns the model with this roll taken out of the planning and shopping.
fn without_nested(model: [ModelChore; 6], roll: Roll) -> [ModelChore; 6] {
  var eased = model
  for edit chore in eased {
    for at in 0..4 {
      if edit chore.planning is some(job) and job.attitudes[at].roll == roll {
        job.attitudes[at].roll = 0
      }

      if edit chore.shopping is some(job) and job.attitudes[at].roll == roll {
        job.attitudes[at].roll = 0
      }
    }
  }

  eased
}

// Generated values lean toward plain ones, so this counts the households in which it mattered.
test "planning or shopping that's unrated, or that the taker would miss, rules a trade out" {
  var dice = random.new(1), unrated_cases = 0, away_cases = 0
  for _ in 0..200 {
    var model = [rolled_chore(edit dice); 6]
    for at in 1..6 { model[at] = rolled_chore(edit dice) }
    expect_best_trades(model)
    best = model_best_reliefs(model)
    if model_best_reliefs(without_nested(model, unrated_roll)) != best { unrated_cases += 1 }
    if model_best_reliefs(without_nested(model, away_roll)) != best { away_cases += 1 }
  }

  expect unrated_cases >= 15 and away_cases >= 15
}
