// These tests run whole copies of the program on a simulated machine.
import tasks
import server/scenarios { HostProcess, main_host, start_command }
import ./fixtures { march_date, rated_house, sample_without }
import ./household { Household }
import ./household_file
import ./main as program
import ./running { kill, open_board, press, saved_file, saved_household, shows }
import ./sample
import ./screens/driver { Driver, ctrl_c, down, keys_to_turn, right }

const claim_a_chore = " {right} "

// Nobody could press another key in this time.
const an_instant = 20ms

test "a second copy is kept out, and a change outlives a kill" with scenarios {
  scenarios.run(program.main, autostart: false, () => {
    first = open_board("2 chores")
    second = start_command("home")
    expect second.wait_for_exit(5s) == 1 and second.stderr().contains("already open")

    _ = press(first, claim_a_chore)
    kill(first)
    _ = open_board("1 chore ")
  })
}

test "a change that met a full disk is saved once there's room" with scenarios {
  scenarios.run(program.main, autostart: false, () => {
    process = open_board("2 chores")
    _ = tasks.sleep(1s)
    main_host().edit_disk(disk => disk.free_bytes = 0)
    process.type_text(claim_a_chore)
    expect shows(process, "Not saved")

    main_host().edit_disk(disk => disk.free_bytes = 1 << 20)
    _ = tasks.sleep(1s)
    kill(process)
    _ = open_board("1 chore ")
  })
}

test "someone who is rating is told that their ratings aren't being saved" with scenarios {
  scenarios.run(program.main, autostart: false, () => {
    process = open_board("2 chores")
    main_host().edit_disk(disk => disk.free_bytes = 0)
    process.type_text("{right}r1234\r5")
    expect shows(process, "dread it") and shows(process, "Not saved")
  })
}

const dialog_keys: List<Text> = [
  "", " ", "?", "a", "c", "e", "h", "n", "o", "oa", "p", "r", "r1234\r", "t", "w", "w\r", "wf", "x",
  "X",
]

test "a failed save is shown whatever is open, until one works" with scenarios {
  keys = each(dialog_keys)
  scenarios.run(program.main, autostart: false, () => {
    process = open_board("2 chores")
    main_host().edit_disk(disk => disk.free_bytes = 0)
    process.type_text("{claim_a_chore}{keys}")
    expect shows(process, "Not saved") and shows(process, "anyway.")

    main_host().edit_disk(disk => disk.free_bytes = 1 << 20)
    _ = tasks.sleep(1s)
    expect not shows(process, "Not saved")
  })
}

test "a change outlives a program that's stopped straight after it" with scenarios {
  scenarios.run(program.main, autostart: false, () => {
    process = open_board("2 chores")
    _ = tasks.sleep(1s)
    _ = press(process, claim_a_chore, an_instant)
    kill(process)
    _ = open_board("1 chore ")
  })
}

// Each of these begins and ends in Nanamma's lane, and changes the household.
const changes: List<Text> = [
  "n!\r",
  "hd\r",
  "cMilk\rsun\r6\r5\r{right}",
  "aLatha\rXy{right}",
  "r1234\r2\r",
  "t\r",
]

test "the file keeps up with the board, faster than anyone can press another key" with scenarios {
  first = each(0..changes.size)
  scenarios.run(program.main, autostart: false, () => {
    process = open_board("2 chores")
    var twin = Driver(sample.family())
    process.type_text(right)
    _ = twin.press(right)
    for keys in changes[first..] + changes[..first] {
      before = twin.house()
      _ = (press(process, keys, an_instant), twin.press(keys))
      expect twin.house() != before and saved_household() == twin.house()
    }
  })
}

// Types the keys, and kills the program straight after one more Enter.
fn kill_after_entering(process: HostProcess, keys: Str) {
  _ = press(process, keys)
  _ = press(process, "\r", an_instant)
  kill(process)
}

const wedding_but_for_enter = "oa12 March 2027\r19\r14 March 2027\r18"

test "a trip outlives a program that's stopped straight after it" with scenarios {
  scenarios.run(program.main, autostart: false, () => {
    kill_after_entering(open_board("2 chores"), "{right.repeat(3)}{wedding_but_for_enter}")
    expect saved_household() == sample_without("Lakshmi")
  })
}

test "after a restart, the saved list has the trip and the cover" with scenarios {
  scenarios.run(program.main, autostart: false, () => {
    _ = tasks.sleep(march_date(1).start_of_day() + 12h - Clock.now())
    kill_after_entering(open_board("2 chores"), "{right.repeat(3)}{wedding_but_for_enter}")

    // Ravi is the third who's in for Friday's dinner.
    to_dinner = keys_to_turn(sample.family(), "Cook dinner", 12)
    kill_after_entering(open_board("5 turns need cover"), "w{right}{to_dinner}\r{down}{down}")
    process = open_board("4 turns need cover")
    process.type_text("w{right}s")
    expect shows(process, "Saved")
    list = scenarios.read_file("home/week-2027-03-08.txt") else panic("it was saved")
    (until_saturday, some(from_saturday)) = list.cut_text("Saturday") else panic("a day is missing")
    expect list.contains("Lakshmi is away from 12 March 2027 19:00 until 14 March 2027 18:00")
    expect until_saturday.contains("[ ] 19:00  Ravi (cover) - Cook dinner (50 min)")
    expect from_saturday.contains("[ ] 19:00  NEEDS COVER - Cook dinner (50 min)")
  })
}

test "an undo is saved, and a restart leaves nothing to undo" with scenarios {
  dinner_to_ravi = "{right.repeat(3)}{down}{down} {right}"
  var twin = Driver(sample.family())
  _ = twin.carry("Cook dinner", "Ravi")
  scenarios.run(program.main, autostart: false, () => {
    first = open_board("Lakshmi     2430")
    _ = press(first, "{dinner_to_ravi} ")
    expect saved_household() == twin.house()
    _ = press(first, "u", an_instant)
    kill(first)
    expect saved_household() == sample.family()

    kill_after_entering(open_board("Lakshmi     2430"), dinner_to_ravi)
    third = open_board("Lakshmi     1060")
    third.type_text("u")
    expect shows(third, "There's nothing to undo")
    _ = tasks.sleep(1s)
    expect saved_household() == twin.house()
  })
}

// The lock doesn't stop a backup from being put back, or a second copy in a folder that has taken
// this one's name.
test "a file that something else has written isn't saved over until it's moved away"
    with scenarios {
  other = each(household_file.encode(rated_house([[5], [1]], [0])), copy "damaged".bytes)
  scenarios.run(program.main, autostart: false, () => {
    process = open_board("2 chores")
    scenarios.write_file(saved_file, other)
    _ = press(process, claim_a_chore)
    expect scenarios.read_file_bytes(saved_file) == other and shows(process, "Not saved")

    scenarios.remove_file(saved_file)
    _ = tasks.sleep(1s)
    expect saved_household() is some(house) and house.chores_of(none).size == 1
  })
}

fn after_first_trade() -> HostProcess {
  process = open_board("2 chores")
  _ = press(process, "t\r")
  process
}

fn expect_first_trade_to_open() {
  process = open_board("Lakshmi     1450", "home")
  expect shows(process, "Ravi        1000") and shows(process, "Suresh       870")
}

test "q and Ctrl-C save the board again if its file was deleted" with scenarios {
  (key, exit_code) = each(("q", 0), (ctrl_c, 130))
  scenarios.run(program.main, autostart: false, () => {
    process = after_first_trade()
    scenarios.remove_file(saved_file)
    process.type_text(key)
    expect process.wait_for_exit(1s) == exit_code
    expect_first_trade_to_open()
  })
}

test "q doesn't quit until a file that was cut short or replaced is moved away" with scenarios {
  is_cut_short = each(true, false)
  scenarios.run(program.main, autostart: false, () => {
    process = after_first_trade()
    saved = scenarios.read_file_bytes(saved_file) else panic("the trade was saved")
    other = if is_cut_short {
      copy saved[..100]
    } else {
      household_file.encode(rated_house([[5]], [0]))
    }

    scenarios.write_file(saved_file, other)
    process.type_text("q")
    expect process.wait_for_exit(1s) is none and shows(process, "file away")
    expect scenarios.read_file_bytes(saved_file) == other

    scenarios.remove_file(saved_file)
    process.type_text("q")
    expect process.wait_for_exit(1s) == 0
    expect_first_trade_to_open()
  })
}

fn remove_the_folder() {
  scenarios.remove_file(saved_file)
  main_host().edit_disk(disk => _ = disk.folders.swap_remove("home"))
}

fn has_the_folder() -> Bool {
  var is_there = false
  main_host().edit_disk(disk => is_there = disk.is_folder("home"))
  is_there
}

test "q doesn't make a removed folder again, and quits once it's back" with scenarios {
  scenarios.run(program.main, autostart: false, () => {
    process = after_first_trade()
    remove_the_folder()
    expect press(process, "q").contains("Not saved") and process.exit_code() is none
    expect not has_the_folder()

    main_host().edit_disk(disk => disk.folders["home"] = true)
    expect not press(process, "").contains("Not saved")
    process.type_text("q")
    expect process.wait_for_exit(1s) == 0
    expect_first_trade_to_open()
  })
}

test "Ctrl-C reports the loss while the folder is gone" with scenarios {
  scenarios.run(program.main, autostart: false, () => {
    process = after_first_trade()
    remove_the_folder()
    process.type_text(ctrl_c)
    expect process.wait_for_exit(1s) == 1 and not has_the_folder()
    expect process.terminal_output().contains("the last changes weren't saved")
  })
}

type Tampering = nothing | delete | empty | flip_a_bit | put_back_a_backup | another_household

// The file holds the sample after its first trade.
fn Tampering.apply(self) {
  var file = scenarios.read_file_bytes(saved_file) else panic("the trade was saved")
  match self {
    :nothing => return
    :delete => return scenarios.remove_file(saved_file)
    :empty => file.clear()
    :flip_a_bit => file[500] ^= 1
    :put_back_a_backup => file = household_file.encode(sample.family())
    :another_household => file = household_file.encode(Household())
  }

  scenarios.write_file(saved_file, file)
}

test "however it's left, this board opens next, or the file is left alone and I'm told"
    with scenarios {
  set_time_limit(120s)
  (tampering, key) = (each(Tampering.all), each("q", ctrl_c))
  (change, pause) = each(("", 0s), (claim_a_chore, 0s), (claim_a_chore, 1s))
  var twin = Driver(sample.family())
  _ = twin.press("t\r{change}")
  scenarios.run(program.main, autostart: false, () => {
    process = after_first_trade()
    tampering.apply()
    file = scenarios.read_file_bytes(saved_file)
    _ = press(process, change, pause)
    process.type_text(key)
    exit_code = process.wait_for_exit(1s)
    if tampering is :nothing | :delete {
      expect exit_code == if key == "q" { 0 } else { 130 }
      expect saved_household() == twin.house()
      return
    }

    expect scenarios.read_file_bytes(saved_file) == file
    if key == "q" {
      expect exit_code is none and shows(process, "file away")
    } else {
      expect exit_code == 1 and process.terminal_output().contains("weren't saved")
    }
  })
}

test "a new board with nothing entered needs no file, even after another's was moved away"
    with scenarios {
  (key, meets_another) = each(("q", false), (ctrl_c, false), ("q", true))
  scenarios.run(program.main, autostart: false, () => {
    process = open_board("Press a", "home")
    if meets_another {
      scenarios.write_file(saved_file, household_file.encode(sample.family()))
      process.type_text("q")
      expect shows(process, "file away")
      scenarios.remove_file(saved_file)
    }

    process.type_text(key)
    expect process.wait_for_exit(1s) == if key == "q" { 0 } else { 130 }
    expect scenarios.read_file_bytes(saved_file) is none
  })
}
