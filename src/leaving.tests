// What the program leaves on a terminal that has no alternate screen, where the shell's prompt
// comes back in the middle of whatever was last drawn.
import unix
import server/scenarios { HostProcess }
import ./main as program
import ./running { open_board, press, screens }
import ./screens/driver { ctrl_c, ctrl_z, right }

// Does what the shell's `fg` does.
fn resume(process: HostProcess) -> Text {
  process.signal(:cont)
  press(process, "")
}

fn has_a_rating(screen: Str) -> Bool {
  ["enjoy it", "don't mind", "so-so", "dislike it", "dread it"].any(word => screen.contains(word))
}

fn open_nanammas_ratings() -> HostProcess {
  process = open_board("2 chores")
  expect has_a_rating(press(process, "{right}r1234\r"))
  process
}

test "Ctrl-C leaves no rating on the screen, and keeps the one that was given" with scenarios {
  scenarios.run(program.main, autostart: false, () => {
    process = open_nanammas_ratings()
    _ = press(process, "2")
    expect not has_a_rating(press(process, ctrl_c)) and process.exit_code() == 130

    again = open_nanammas_ratings()
    expect press(again, "")
      .lines()
      .any(line => line.contains("Draw the muggu") and line.contains("2 don't mind"))
  })
}

test "Ctrl-Z leaves no rating at the prompt, and after it they need the PIN" with scenarios {
  scenarios.run(program.main, autostart: false, () => {
    process = open_nanammas_ratings()
    _ = press(process, "2{ctrl_z}")
    expect screens(process).size == 2 and not screens(process).any(screen => has_a_rating(screen))
    expect not has_a_rating(resume(process)) and press(process, "r").contains("type your PIN")
  })
}

// Keys that arrive together are all handled before the screen is next drawn. So the ratings can
// still be showing when the program leaves, even though they've been closed.
test "whichever keys bring the prompt back, no rating is left showing" with scenarios {
  set_time_limit(120s)
  keys = each("", "2", "\r", "\rr1234\r", ctrl_z) + each(ctrl_c, ctrl_z, "\rq")
  scenarios.run(program.main, autostart: false, () => {
    process = open_nanammas_ratings()
    _ = (press(process, keys), resume(process))
    expect screens(process).size > 1 and not screens(process).any(screen => has_a_rating(screen))
  })
}

test "a signal that asks the program to stop leaves no rating showing" with scenarios {
  signal = each(unix.SignalKind.term, :int, :hup, :quit)
  scenarios.run(program.main, autostart: false, () => {
    process = open_nanammas_ratings()
    process.signal(signal)
    expect process.wait_for_exit(1s) is not none
    expect not screens(process).any(screen => has_a_rating(screen))
  })
}

test "a PIN that was typed before Ctrl-Z isn't there for whoever resumes" with scenarios {
  scenarios.run(program.main, autostart: false, () => {
    process = open_nanammas_ratings()
    _ = press(process, "\rr1234")
    _ = (press(process, ctrl_z), resume(process))
    expect not has_a_rating(press(process, "\r"))
  })
}

test "any other screen comes back whole after Ctrl-Z" with scenarios {
  keys = each("", " ", "?", "cMilk", "h", "o", "t", "w\r", "x")
  scenarios.run(program.main, autostart: false, () => {
    process = open_nanammas_ratings()
    before = press(process, "\r{keys}")
    expect press(process, ctrl_z).is_blank() and screens(process).size == 2
    expect resume(process) == before
  })
}
