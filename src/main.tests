// These tests run the real main on a fake terminal. Time is simulated, so waiting takes no time.
import sockets { FakeSignals }
import system { FakeDisk, FakeEnv, FakeLog, FakeStdin, FakeStdout }
import time
import unix { FakeTerminal }
import ./screens/driver { ctrl_c, escape, right }
import ./week_list

with Env = FakeEnv { vars: Map(), arguments: ["home", "--sample"] },
  Fs, Disk, FileInfo, FileControl = FakeDisk.new(),
  Log = FakeLog.new(),
  Signals = FakeSignals.new(),
  Stdin = FakeStdin { input: [], stays_open: true },
  Stdout, Console = FakeStdout.new(),
  Terminal = FakeTerminal.new()

test "q quits, and the terminal is put back" {
  // If the q were lost, the program would rightly keep running.
  run_as_written()
  Stdin.after(1s, "+")
  Stdin.after(2s, "q")
  expect main() == 0 and Terminal.mode is :normal
  expect Stdout.out.contains("Unclaimed") and folder.load("home") == sample.family()
}

test "Ctrl-C isn't a success" {
  run_as_written()
  Stdin.after(1s, ctrl_c)
  expect main() == 130
}

test "after SIGTERM, the last change is saved and the terminal is put back" {
  run_as_written()  // If the signal were lost, the program would rightly keep running.
  Signals.after(1s, :term)
  Stdin.after(950ms, " {right} ")
  _ = main()
  expect Terminal.mode is :normal and Signals.exit_signal == :term
  expect folder.load("home") is some(house) and house.chores_of(none).size == 1
}

test "it says so if there's no terminal" {
  Terminal.attached = false
  expect main() == 1 and Log.lines.any(line => line.contains("can't use the terminal"))
}

test "the sample never replaces a saved household, even an empty one" {
  run_as_written()
  io.make_folders("home")
  folder.save("home", Household())
  Stdin.after(1s, "q")
  expect main() == 0 and folder.load("home") == Household()
}

test "a file that can't be read is left alone" {
  io.make_folders("home")
  io.save("home/household.dat", "shopping list")
  expect main() == 1 and Fs.files["home/household.dat"] == "shopping list"
  expect Log.lines.any(line => line.contains("damaged"))
}

test "a household that's damaged or out of reach isn't replaced by the sample" {
  run_as_written()
  io.make_folders("home")
  folder.save("home", sample.family())
  is_damaged = each(true, false)
  if is_damaged {
    Fs.files["home/household.dat"][500] ^= 1
  } else {
    Fs.denied = ["home/household.dat"]
  }

  before = Fs.files["home/household.dat"]
  Stdin.after(1s, "q")
  expect main() == 1 and Fs.files["home/household.dat"] == before
  expect Log.lines.any(line => line.contains(if is_damaged { "is damaged" } else { "can't read" }))
}

test "on a full disk, q doesn't quit, and Ctrl-C reports the loss" {
  run_as_written()
  io.make_folders("home")
  Fs.free_bytes = 0
  start = Clock.now()
  Stdin.after(1s, "q")
  Stdin.after(3s, ctrl_c)
  expect main() == 1 and Clock.now() - start >= 3s
  expect Stdout.out.contains("Not saved") and Log.lines.any(line => line.contains("weren't saved"))
}

test "an Alt key in a form doesn't hand the rest of the typing to the board" {
  run_as_written()
  Stdin.after(1s, "cWash cr")
  Stdin.after(2s, "{escape}{each("\x7f", "b", "d", "f")}")
  Stdin.after(3s, "the mat\r")
  Stdin.after(4s, ctrl_c)
  expect main() == 130 and folder.load("home") == sample.family()
}

test "Escape by itself closes a form" {
  run_as_written()
  Stdin.after(1s, "c{escape}")
  Stdin.after(2s, "q")
  Stdin.after(3s, ctrl_c)
  expect main() == 0
}

test "next week's list is saved under its Monday's date" {
  run_as_written()
  monday = time.date(Clock.now() + 24h * 7).monday()
  Stdin.after(1s, "w{right}s")
  Stdin.after(2s, "q")
  expect main() == 0 and Stdout.out.contains("Saved week-{monday}.txt")
  expect io.read_text("home/week-{monday}.txt") == week_list.text(sample.family(), monday)
}

test "a list that can't be saved isn't said to be" {
  run_as_written()
  io.make_folders("home")
  folder.save("home", sample.family())
  Fs.free_bytes = 0
  Stdin.after(1s, "ws")
  Stdin.after(2s, "q")
  expect main() == 0 and Stdout.out.contains("The list wasn't saved")
}

test "q doesn't write a file that already holds the board" {
  run_as_written()
  io.make_folders("home")
  folder.save("home", sample.family())
  Fs.free_bytes = 0
  Stdin.after(1s, "q")
  expect main() == 0
}
