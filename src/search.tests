import ./fixtures { home_except, monday_chore, person, rated_house }

fn moves_suggested(house: Household) -> List<Text> {
  suggest(house).map(trade => {
    trade.handovers
      .map(each => "{house.chore(each.chore).title()} to {house.person(each.to).name}")
      .join(", ")
  })
}

test "an empty house has no trades" { expect suggest(Household()).is_empty() }

test "a ring of three is found where no two people can agree" {
  house = rated_house([[3, 5, 1], [1, 3, 5], [5, 1, 3]], [0, 1, 2])
  expect moves_suggested(house) == ["Dishes to Padma, Laundry to Arjun, Milk to Ravi"]
}

test "two small chores are traded for a large one, where neither is enough alone" {
  house = rated_house([[2, 2, 3], [2, 2, 5]], [0, 0, 1])
  expect moves_suggested(house) == ["Dishes to Padma, Laundry to Padma, Milk to Ravi"]
}

test "someone who gains from a swap can take a chore off a third person" {
  house = rated_house([[5, 1, 1], [2, 2, 5], [5, 5, 4]], [0, 1, 2])
  expect moves_suggested(house) == ["Dishes to Padma, Laundry to Ravi, Milk to Ravi"]
}

test "a swap isn't suggested to someone who'd be away" {
  var house = rated_house([[5, 1], [1, 5]], [0, 1])
  expect moves_suggested(house) == ["Dishes to Padma, Laundry to Ravi"]
  house.set_hours(house.people.keys()[1], home_except([0]))
  expect suggest(house).is_empty()
}

// A model of four people, written from the spec. It tries every way to share out the chores.
type Roll = Int where 0 <= it < 12
data Attitude { rating: chores.Rating, roll: Roll }
data ModelChore { owner_roll: Roll, is_long: Bool, attitudes: [Attitude; 4] }

fn Attitude.is_unrated(self) -> Bool { @roll == 7 }
fn Attitude.is_away(self) -> Bool { @roll == 8 }

fn ModelChore.minutes(self) -> Int {
  if @is_long { 60 } else { 30 }
}

fn ModelChore.owner(self) -> Int { @owner_roll % 4 }
fn ModelChore.is_unclaimed(self) -> Bool { @owner_roll == 8 }

// Returns the total relief of giving the chores to these owners, if that's a helpful trade.
fn model_relief(model: [ModelChore], owners: [Int]) -> Int? {
  var relief = [0; 4], is_trading = [false; 4], moved = 0
  for at, chore in model {
    (from, to) = (chore.owner(), owners[at])
    if from == to { continue }
    (giver, taker) = (chore.attitudes[from], chore.attitudes[to])
    if chore.is_unclaimed() or [giver, taker].any(each => each.is_unrated() or each.is_away()) {
      return none
    }

    relief[from] += chore.minutes() * giver.rating
    relief[to] -= chore.minutes() * taker.rating
    is_trading[from] = true
    is_trading[to] = true
    moved += 1
  }

  is_small = moved <= 3 and is_trading.count(each => each) <= 3
  if is_small and relief.all(each => each >= 0) and relief.sum() > 0 { relief.sum() } else { none }
}

fn model_best_reliefs(model: [ModelChore; 6]) -> [Int; 6] {
  var best = [0; 6], owners = [0; 6]
  for sharing in 0..4096 {
    for at in 0..6 { owners[at] = (sharing >> (2 * at)) & 3 }
    relief = model_relief(model, owners) else continue
    for at in 0..6 {
      if owners[at] != model[at].owner() { best[at] = max(best[at], relief) }
    }
  }

  best
}

fn house_like(model: [ModelChore]) -> Household {
  var house = Household()
  members = List.filled_by(4, member => {
    away = List
      .filled_by(model.size, hour => Int(hour))
      .filter(hour => model[hour].attitudes[member].is_away())
    house.add_person(person("Person {member}", away))
  })

  for hour, chore in model {
    id = house.add_chore(monday_chore("Chore {hour}", hour, chore.minutes()))
    for at, attitude in chore.attitudes {
      if not attitude.is_unrated() { house.rate(members[at], id, 0, attitude.rating) }
    }

    if not chore.is_unclaimed() and not chore.attitudes[chore.owner()].is_away() {
      house.give(id, members[chore.owner()])
    }
  }

  house
}

test "each suggestion helps, and no chore has a better trade" (model: [ModelChore; 6]) {
  house = house_like(model)
  (members, ids) = (house.people.keys(), house.chores.keys())
  var best = [0; 6], reliefs = List<Int>()
  for trade in suggest(house) {
    var owners = model.map(chore => chore.owner()), moved = List<Int>()
    for handover in trade.handovers {
      at = ids.find(handover.chore) else panic("no such chore")
      owners[at] = members.find(handover.to) else panic("no such person")
      moved.push(at)
    }

    relief = model_relief(model, owners) else panic("the trade doesn't help")
    reliefs.push(relief)
    for at in moved { best[at] = max(best[at], relief) }
  }

  expect best == model_best_reliefs(model)
  expect reliefs.reversed().is_sorted()
}
