// chore-lanes FOLDER
//
// Shows the family's chore board on the terminal, and saves each change in FOLDER.
import cli
import io
import screen_io { ScreenIo }
import system
import terminal
import time { Date }
import zone
import extra/term_ui as ui
import ./folder
import ./household { Household }
import ./sample
import ./saver { Saver }
import ./screens/app { App }
import ./week_list

// A chore board that weighs each job by how its doer feels about it.
data Options {
  folder: cli.File,  // where the household and the weeks' lists are kept
  sample: Bool,      // start with a made-up family, if FOLDER has no household yet
}

Options is cli.Cli { folder as "FOLDER" }

// How long the program has to finish after a signal such as SIGTERM.
const time_to_stop = 5s

// A change is saved by a timer, and not by its key, so that one that panics when it's drawn is
// undone before it reaches the file. A longer wait would only give a kill more time to lose it.
const save_delay = 1ms
const retry_delay = 200ms

// The household is saved only after the folder has been locked and what it held has been read.
claim before folder.load(_) { folder.lock returned _ }
claim before folder.save(_, _) { folder.load returned _ }
claim never uses files except [files.read, folder.lock, folder.save, folder.save_list]

type Failure { message: LogLine }

type State { screen: App, saver: Saver }

fn State.needs_save(self) -> Bool { @saver.needs_save(@screen.board.house) }

fn State.try_to_save(edit self, path: Path) { @saver.try_to_save(path, @screen.board.house) }

fn State.save_list(edit self, path: Path, monday: Date) {
  folder.save_list(path, monday, week_list.text(@screen.board.house, monday)) catch e {
    @screen.board.notice = "The list wasn't saved: {e}"
    return
  }

  @screen.board.notice = "Saved {folder.list_name(monday)} in {path.display()}."
}

// A terminal with no alternate screen would keep the last frame above the shell's prompt, and that
// may have someone's ratings. This goes row by row, since some terminals keep a screen that's
// cleared whole in their scrollback.
fn erase_screen() {
  (_, rows) = ScreenIo.size()
  var codes = "\x1b[0m"
  for row in reverse 0..rows { codes.add("\x1b[{row + 1};1H\x1b[2K") }
  ScreenIo.write(codes)
}

// A save that fails is tried again.
fn State.save_when_due(edit self, path: Path) {
  delay = if @saver.problem is none { save_delay } else { retry_delay }
  if @needs_save() and ui.every("save", delay) { @try_to_save(path) }
}

// Until a save works, q doesn't throw the changes away.
fn State.quit_if_saved(edit self, path: Path) {
  claim before ui.quit() {
    last Saver.save(_, _, house) returned _ and house == old @screen.board.house
  }

  @try_to_save(path)
  if @saver.problem is none { ui.quit() }
}

fn State.show(edit self, path: Path, today: Date) {
  claim before ui.quit() { last Saver.save returned _ }

  problem = @saver.problem.map(reason => "Not saved: {reason}. Still trying. Ctrl-C quits anyway.")
  @screen.show(today, problem)
  if @screen.week_to_save.take() is some(monday) { @save_list(path, monday) }

  is_quitting = replace(edit @screen.wants_to_quit, false)
  if is_quitting { @quit_if_saved(path) } else { @save_when_due(path) }

  // After Ctrl-Z no timer runs, and after Ctrl-C a second one would end the program at once.
  ui.intercept_keys(event => {
    if event is :key(:char('c'), :ctrl) { @try_to_save(path) }
    if event is :key(:char('z'), :ctrl) {
      erase_screen()
      if @needs_save() { @try_to_save(path) }
    }

    false
  })
}

fn run_on_terminal(edit state: State, path: Path) -> ui.Ending {
  local = zone.local(system.time_zone()) catch e {
    fail Failure { message: "can't tell the date: {e}" }
  }

  options = ui.Options { uses_mouse: false }
  (ending, received) = terminal.full_screen(time_to_stop, screen => with ScreenIo = screen.io() {
    how = ui.run(edit state, options, (edit draft, edit provider) => with ui.View = edit provider {
      draft.show(path, local.to_local(Clock.now()).date)
    })

    erase_screen()
    how
  }) catch e {
    fail Failure { message: "can't use the terminal: {e}" }
  }

  // If a signal stopped the program, it exits by that signal once main has returned.
  if received is some(signal) { Signals.exit_with_signal(signal) }
  ending
}

fn run(path: Path, wants_sample: Bool) -> ui.Ending {
  _lock = folder.lock(path) catch e {
    if e.reason is :busy {
      fail Failure { message: "this board is already open somewhere else" }
    }

    fail Failure { message: "can't open the folder: {e}" }
  }

  found = folder.load(path) catch e { fail Failure { message: "can't read the household: {e}" } }
  saved = found else Household()
  var state = State {
    screen: App(if wants_sample and found is none { sample.family() } else { saved }),
    saver: Saver(saved),
  }

  ending = run_on_terminal(edit state, path)
  state.saver.save(path, state.screen.board.house) catch e {
    fail Failure { message: "the last changes weren't saved: {e}" }
  }

  ending
}

pub fn main() -> u8 {
  options = cli.read<Options>("chore-lanes") catch e { return cli.report(e) }
  ending = run(options.folder.path(), options.sample) catch failure {
    return io.report(1, "chore-lanes: {failure.message}")
  }

  match ending {
    :quit => 0
    :interrupted => 130  // as a shell reports Ctrl-C
  }
}
