import ./fixtures { dinner_with_shopping, home_except, monday_chore, person }

fn lane_sizes(house: Household) -> List<Int> { house.lanes().map(lane => lane.chores.size) }

test "a chore starts unclaimed, and moves from lane to lane" {
  var house = Household()
  (ravi, padma) = (house.add_person(person("Ravi")), house.add_person(person("Padma")))
  dinner = house.add_chore(dinner_with_shopping())
  expect lane_sizes(house) == [1, 0, 0]
  house.give(dinner, ravi)
  house.give(dinner, padma)
  expect lane_sizes(house) == [0, 0, 1]
  house.unclaim(dinner)
  expect lane_sizes(house) == [1, 0, 0]
}

test "someone who is away for the shopping can't take the chore" {
  var house = Household()
  ravi = house.add_person(person("Ravi", away: [10]))
  dinner = house.add_chore(dinner_with_shopping())
  expect house.give(dinner, ravi) fails Away { hour: 10 }
}

test "new hours unclaim just the chores that their owner would miss" {
  var house = Household()
  (ravi, padma) = (house.add_person(person("Ravi")), house.add_person(person("Padma")))
  dinner = house.add_chore(dinner_with_shopping())
  milk = house.add_chore(monday_chore("Milk", 6))
  laundry = house.add_chore(monday_chore("Laundry", 10))
  for (id, owner) in [(dinner, ravi), (milk, ravi), (laundry, padma)] { house.give(id, owner) }
  house.set_hours(ravi, home_except([10]))
  expect house.lanes().map(lane => lane.chores) == [[dinner], [milk], [laundry]]
}

test "a chore keeps its owner at a new time only if they're home then" {
  var house = Household()
  ravi = house.add_person(person("Ravi", away: [10]))
  milk = house.add_chore(monday_chore("Milk", 6))
  house.give(milk, ravi)
  house.update_chore(milk, monday_chore("Milk", 9))
  expect lane_sizes(house) == [0, 1]
  house.update_chore(milk, monday_chore("Milk", 10))
  expect lane_sizes(house) == [1, 0]
}

test "someone who leaves doesn't take their chores with them" {
  var house = Household()
  ravi = house.add_person(person("Ravi"))
  milk = house.add_chore(monday_chore("Milk", 6))
  house.give(milk, ravi)
  house.remove_person(ravi)
  expect lane_sizes(house) == [1]
  house.remove_chore(milk)
  expect lane_sizes(house) == [0]
}

test "the same chore weighs differently on different owners" {
  var house = Household()
  (ravi, padma) = (house.add_person(person("Ravi")), house.add_person(person("Padma")))
  dinner = house.add_chore(dinner_with_shopping())
  for (who, cooking, shopping) in [(ravi, 1, 5), (padma, 4, 2)] {
    house.rate(who, Card { chore: dinner, job: 0 }, cooking)
    house.rate(who, Card { chore: dinner, job: 1 }, shopping)
  }

  house.give(dinner, ravi)
  expect (house.load(ravi), house.load(padma)) == (60 * 1 + 30 * 5, 0)
  house.give(dinner, padma)
  expect (house.load(ravi), house.load(padma)) == (0, 60 * 4 + 30 * 2)
}

test "a job counts once for each of its days" {
  var house = Household(), milk = monday_chore("Milk", 6, 10)
  milk.jobs[0].schedule.days = [:monday, :thursday, :sunday]
  (ravi, id) = (house.add_person(person("Ravi")), house.add_chore(milk))
  house.rate(ravi, Card { chore: id, job: 0 }, 2)
  house.give(id, ravi)
  expect house.load(ravi) == 60
}

test "no rating is guessed for a job that its owner hasn't rated" {
  var house = Household()
  (ravi, dinner) = (house.add_person(person("Ravi")), house.add_chore(dinner_with_shopping()))
  house.give(dinner, ravi)
  house.rate(ravi, Card { chore: dinner, job: 0 }, 3)
  expect house.load(ravi) == 180 and house.has_unrated_load(ravi)
  house.rate(ravi, Card { chore: dinner, job: 1 }, 1)
  expect house.load(ravi) == 210 and not house.has_unrated_load(ravi)
  house.remove_person(ravi)
  expect house.chore(dinner).weight(ravi) == 0
}
