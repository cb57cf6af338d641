import ./fixtures { home_except, person, rated_house }

// Each person hands the chore that has their own number to the next person.
fn rotation(house: Household) -> Trade {
  (members, ids) = (house.people.keys(), house.chores.keys())
  Trade {
    handovers: List.filled_by(members.size, at => {
      Handover { chore: ids[at], from: members[at], to: members[(at + 1) % members.size] }
    }),
  }
}

fn is_swap_helpful(ratings: [List<Int>]) -> Bool {
  house = rated_house(ratings, [0, 1])
  rotation(house).outcome(house) is not none
}

test "a swap helps if both gain, or if one gains and the other doesn't mind" {
  expect is_swap_helpful([[5, 1], [1, 5]])
  expect is_swap_helpful([[5, 4], [3, 3]])
}

test "a large gain doesn't make up for someone else's small loss" {
  expect not is_swap_helpful([[5, 1], [3, 2]])
}

test "a swap that changes no load doesn't help" { expect not is_swap_helpful([[2, 2], [4, 4]]) }

test "a chore that its taker hasn't rated isn't taken to be weightless" {
  expect not is_swap_helpful([[5, 1], [0, 5]])
}

test "three people can trade, but four can't" {
  three = rated_house([[5, 1, 1], [1, 5, 1], [1, 1, 5]], [0, 1, 2])
  expect rotation(three).outcome(three) == rated_house([[5, 1, 1], [1, 5, 1], [1, 1, 5]], [1, 2, 0])
  four = rated_house([[5, 1, 1, 1], [1, 5, 1, 1], [1, 1, 5, 1], [1, 1, 1, 5]], [0, 1, 2, 3])
  expect rotation(four).outcome(four) is none
}

test "a trade is refused once the household has moved on" {
  var house = rated_house([[5, 1], [1, 5]], [0, 1])
  swap = rotation(house)
  dishes = swap.handovers[0]
  match each(0..4) {
    0 => house.set_hours(dishes.to, home_except([0]))
    1 => house.unclaim(dishes.chore)
    2 => house.remove_chore(dishes.chore)
    else => house.remove_person(dishes.to)
  }

  expect swap.outcome(house) is none
}

test "a trade can't list a chore twice" {
  house = rated_house([[5, 1], [1, 5]], [0, 1])
  swap = rotation(house).handovers
  expect Trade { handovers: swap + [swap[0]] }.outcome(house) is none
}
