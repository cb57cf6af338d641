// Starts a whole copy of the program on a simulated machine, types into it and reads its screen.
import tasks
import extra/tui
import server/scenarios { HostProcess, becomes_true, start_command }
import ./household { Household }
import ./household_file

pub const saved_file = "home/household.dat"

const enter_alternate_screen = "\x1b[?1049h"
const leave_alternate_screen = "\x1b[?1049l"

// Starts the program, and waits until it shows this text.
pub fn open_board(expected: Str, arguments: Str = "home --sample") -> HostProcess {
  process = start_command(arguments, has_terminal: true)
  expect shows(process, expected)
  process
}

// Returns the screen at each time that the shell got it back, and then the screen as it is now.
// This terminal has no alternate screen, so whatever the program leaves there stays in view.
pub fn screens(process: HostProcess) -> List<Text> {
  var pane = tui.Pane.new(80, 24, 0), found = List<Text>()
  output = process.terminal_output().replace(enter_alternate_screen, "")
  for piece in output.split_text(leave_alternate_screen) {
    _ = pane.push(piece.bytes)
    found.push(pane.frame(0).text())
  }

  found
}

fn screen(process: HostProcess) -> Text {
  screens(process).last() else panic("there's always a screen")
}

// Returns whether the text is on the screen within two seconds.
pub fn shows(process: HostProcess, text: Str) -> Bool {
  becomes_true(2s, () => screen(process).contains(text))
}

// Types the keys, and returns what's on the screen after a pause.
pub fn press(process: HostProcess, keys: Str, pause: Duration = 1s) -> Text {
  process.type_text(keys)
  _ = tasks.sleep(pause)
  screen(process)
}

// Gives the program no chance to save.
pub fn kill(process: HostProcess) {
  process.signal(:kill)
  _ = process.wait_for_exit(1s)
}

pub fn saved_household() -> Household? {
  household_file.decode(try scenarios.read_file_bytes(saved_file))
}
