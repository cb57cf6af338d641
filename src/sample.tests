import ./fixtures { sample_without }
import ./search

test "the sample has unclaimed chores, and trades among both two and three people" {
  house = family()
  sizes = search.suggest(house).map(trade => trade.traders().size)
  expect house.chores_of(none).size == 2 and sizes.has(2) and sizes.has(3)
}

test "trading comes to an end, with nobody worse off than at the start" {
  start = family()
  var house = start
  while search.suggest(house).first() is some(trade) {
    house = trade.outcome(house) else panic("a suggested trade can be made")
  }

  expect house != start and house.chores_of(none) == start.chores_of(none)
  expect house.people.all((id, _) => house.load(id) <= start.load(id))
}

test "a trip changes no lane, no load on the board and no trade" {
  (before, after) = (family(), sample_without("Lakshmi"))
  expect after.lanes() == before.lanes()
  expect before.people.all((id, _) => after.load(id) == before.load(id))
  expect search.suggest(after) == search.suggest(before) and search.suggest(after).size == 9
}
