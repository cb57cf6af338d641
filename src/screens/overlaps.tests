// However two of someone's turns come to be at the same time, they're marked.
import ../fixtures { listed, march_date, named, trip }
import ../sample
import ./driver { Driver, clear_field, escape, keys_to_turn, right }

// Returns the selected job's line, if the board shows it with a mark on its time.
fn Driver.marked_job(edit self, title: Str) -> Text? {
  @go_to_job(title)
  screen = @press(escape)
  if screen.count("!") != 1 { return none }
  screen.lines().first_where(line => line.contains(" · ")).map(line => "{line}")
}

test "a trade that gives Ravi a chore during his cover is marked, before and after" {
  var user = Driver(sample.family())
  user.cover("Book it", 8, "Ravi")
  expect user.read("t")
    .cut_text("2 of").0
    .contains("! Ravi's Cook dinner would overlap Plan: Book it.")
  _ = user.press("\r")
  expect user.marked_job("Cook dinner")
    == "Cook dinner · Daily 19:00, 50 min · this job overlaps Plan: Book it"

  lines = [
    "19:00  Ravi - Cook dinner (50 min) !",
    "19:00  Ravi (cover) - Plan: Book it, for Water tanker (10 min) !",
  ]

  expect listed(user.house(), 8, "!") == lines.map(line => "Mon {line}")
  screen = user.press("w{right}")
  expect lines.all(line => screen.contains("[ ] {line}")) and screen.count("!") == 2

  user.today = march_date(9)
  expect not user.press(escape).contains("!") and user.press("w").count("!") == 2
}

test "a new time that overlaps a cover is marked, and one that starts as it ends isn't" {
  var user = Driver(sample.family())
  _ = user.press("w{right}f\r{escape}")
  user.go_to_job("Draw the muggu")
  _ = user.press("e\r\r{clear_field}19:00\r\r")
  expect user.marked_job("Draw the muggu") is some(line) and line.ends_with("Plan: Book it")
  expect listed(user.house(), 8, "!") == [
    "Mon 19:00  Ananya - Draw the muggu (15 min) !",
    "Mon 19:00  Ananya (cover) - Plan: Book it, for Water tanker (10 min) !",
    "Thu 19:00  Ananya - Draw the muggu (15 min) !",
    "Thu 19:00  Ananya (cover) - Plan: Book it, for Water tanker (10 min) !",
  ]

  expect not user.press("e\r\r{clear_field}19:10\r\r").contains("!")
  expect listed(user.house(), 8, "!").is_empty()
}

test "a turn that comes back to its owner during her cover is marked" {
  var user = Driver(sample.family())
  user.cover("Cook dinner", 8, "Ravi")
  user.cover("Book it", 8, "Lakshmi")
  expect not user.press("").contains("!") and listed(user.house(), 8, "!").is_empty()

  user.state.board.house.add_trip(named(user.house(), "Ravi"), trip(8, 0, 9, 0))
  expect user.marked_job("Cook dinner") is some(line) and line.ends_with("Plan: Book it")
  expect listed(user.house(), 8, "!") == [
    "Mon 19:00  Lakshmi - Cook dinner (50 min) !",
    "Mon 19:00  Lakshmi (cover) - Plan: Book it, for Water tanker (10 min) !",
  ]
}

test "an overlap that a move or an undo brings about is marked" {
  var user = Driver(sample.family())
  is_undone = each(false, true)
  user.cover("Book it", 8, "Ravi")
  _ = user.carry("Cook dinner", "Ravi")
  if is_undone {
    user.cover("Book it", 8, "Lakshmi")
    expect user.read("u").contains("Undone")
  }

  expect user.marked_job("Cook dinner") is not none and listed(user.house(), 8, "!").size == 2
}

test "a job that overlaps both a cover and another in its lane names them both" {
  var user = Driver(sample.family())
  user.cover("Book it", 8, "Lakshmi")
  user.go_to_job("Cook dinner")
  _ = user.press("sCurd and coriander\rtue\r19:30\r10\r")
  user.go_to_job("Cook dinner")
  expect user.read("").contains("this job overlaps Plan: Book it, Buy: Curd and coriander")
}

test "the board marks a lane's overlap in any week, and the list only when both turns are hers" {
  var user = Driver(sample.family(), (80, 30))
  _ = user.carry("Water tanker", "Lakshmi")
  user.cover("Cook dinner", 8, "Ravi")
  board = user.read("")
  expect board.contains("! Daily 19:00") and board.contains("! Mon,Thu 19:00")
  expect board.count("!") == 2
  expect listed(user.house(), 8, "!") == [
    "Thu 19:00  Lakshmi - Cook dinner (50 min) !",
    "Thu 19:00  Lakshmi - Plan: Book it, for Water tanker (10 min) !",
  ]
}

test "a minute's overlap across the end of a week is marked on the board and in both lists" {
  var user = Driver(sample.family())
  _ = user.press("cNight watch\rsun\r23:30\r391\r")
  _ = user.carry("Night watch", "Arjun")
  to_muggu = keys_to_turn(user.house(), "Draw the muggu", 15)
  expect user.read("w{right}{right}{to_muggu}\r").contains("Arjun ! has another turn then")
  user.down_to("Arjun")
  _ = user.press("\r{escape}")
  expect user.marked_job("Night watch") is some(line)
    and line.ends_with("this job overlaps Draw the muggu")
  expect listed(user.house(), 8, "!") == ["Sun 23:30  Arjun - Night watch (391 min) !"]
  expect listed(user.house(), 15, "!") == ["Mon 06:00  Arjun (cover) - Draw the muggu (15 min) !"]

  expect not user.press("e\r\r\r{clear_field}390\r").contains("!")
  expect listed(user.house(), 8, "!").is_empty() and listed(user.house(), 15, "!").is_empty()
}
