import bytes
import ../fixtures { person, rated_house }
import ./driver { Driver, clear_field, down, escape, go_away, left, right, up }

test "an empty board says how to begin, and the help lists the keys" {
  var user = Driver(Household())
  expect user.press("").contains("Press a to add a person")
  expect user.press("?").contains("add planning or shopping")
  expect not user.press(escape).contains("add planning or shopping")
}

// Single keys, and whole forms, which single keys would seldom complete.
const gestures: List<Text> = [up, down, right, left, escape]
  + ["\r", "\t", " ", "?", "e", "h", "r", "t", "w", "n", " {right} ", " {left} ", "xy", "Xy", "t\r"]
  + ["aLatha\r", "hd\r", "ha\r", "cMilk\rsun\r23:30\r60\r", "sOkra\rmon\r1\r30\r"]
  + ["pMenu\rtue\r2\r5\r", "e\r\r{clear_field}2\r\r", "r1234\r1234\r513{escape}"]
  + ["o", "oxy", "w\r\r", "w\rx", "wf\r", "u", go_away]

test "whatever is pressed, each chore is in one lane, and the household can be saved" (
  choices: List<u8>,
) {
  var start = rated_house([[3, 5, 1], [1, 3, 5], [5, 1, 3]], [0, 1, 2])
  _ = start.add_person(person("Suresh", away: [0, 2]))
  var user = Driver(start, (60, 16))
  for choice in choices {
    _ = user.press(gestures[choice % gestures.size])
    house = user.house()
    in_lanes = house.lanes().flat_map(lane => lane.chores)
    expect house.chores.all((id, _) => in_lanes.count(other => other == id) == 1)
    expect bytes.try_decode<Household>(bytes.encode(house)) == house
  }
}

test "every dialog can be drawn on a cramped screen" {
  var user = Driver(rated_house([[5, 1], [1, 5]], [0, 1]), each((0, 0), (3, 2), (24, 6)))
  _ = user.press(right)
  for keys in ["t", "w", "h", "e", "n", "x", "?", "o", "oa", "r", "r1234\r1234\r"] {
    _ = user.press(keys)
    expect user.state.dialog is not none
    _ = user.press(escape)
    expect user.state.dialog is none
  }
}

test "a turn can be covered on a cramped screen" {
  var user = Driver(rated_house([[5, 1], [1, 5]], [0, 1]), each((0, 0), (3, 2), (24, 6)))
  for keys in ["w", "\r", down, "\r", "f", "\r", escape] { _ = user.press(keys) }
  expect user.house().covers.size == 1 and user.state.dialog is none
}
