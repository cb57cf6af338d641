import ./fixtures { rated_house }
import ./pins { Pin }

test "a PIN opens only its own person's ratings" {
  var house = rated_house([[5], [2]], [0])
  [ravi, padma] = house.people.keys() else panic("there are two people")
  expect unlock(house, ravi, "") is none
  house.set_pin(ravi, Pin("1111", [1]))
  house.set_pin(padma, Pin("2222", [2]))
  expect unlock(house, ravi, "2222") is none and unlock(house, ravi, "1111")?.person == ravi
}

test "replacing someone's PIN is no way to read their ratings" {
  var house = rated_house([[5], [2]], [0])
  [ravi, padma] = house.people.keys() else panic("there are two people")
  house.set_pin(ravi, Pin("0000", [1]))
  access = unlock(house, ravi, "0000") else panic("that's the PIN")
  dishes = house.chores.values()[0]
  expect access.rating(dishes.jobs[0]) is none and dishes.weight(padma) == 120
}
