// chore-lanes FOLDER
//
// Shows the family's chore board on the terminal, and saves each change in FOLDER.
import cli
import io
import screen_io { ScreenIo }
import system
import terminal
import time { Date }
import zone
import extra/term_ui as ui
import ./folder
import ./household { Household }
import ./sample
import ./screens/app { App }
import ./week_list

// A chore board that weighs each job by how its doer feels about it.
data Options {
  folder: cli.File,  // where the household and the weeks' lists are kept
  sample: Bool,      // start with a made-up family, if FOLDER has no household yet
}

Options is cli.Cli { folder as "FOLDER" }

// How long the program has to finish after a signal such as SIGTERM.
const time_to_stop = 5s

// A change is saved by a timer, and not by its key, so that one that panics when it's drawn is
// undone before it reaches the file. A longer wait would only give a kill more time to lose it.
const save_delay = 1ms
const retry_delay = 200ms

// The household is saved only after the folder has been locked and what it held has been read.
claim before folder.load(_) { folder.lock returned _ }
claim before folder.save(_, _) { folder.load returned _ }
claim never uses files except [files.read, folder.lock, folder.save, folder.save_list]

type Failure { message: LogLine }

data Replaced {}

Replaced is Shown {
  fn text(self) -> LogLine {
    "{folder.file_name} has changed since it was read. To keep this board, move that file away"
  }
}

type State {
  screen: App,
  // The household that was last read or saved, and the last that a save was begun with.
  saved: Household,
  attempted: Household? = none,
  save_problem: Text? = none,
}

// A save that failed may still have replaced the file, so `saved` can't be trusted after one.
fn State.needs_save(self) -> Bool { @screen.board.house != @saved or @save_problem is not none }

// Checks the file even if nothing has changed, and writes it if it's missing or out of date.
fn State.save(edit self, path: Path) {
  // The file is replaced only if it's just been found missing, or as this copy may have left it.
  claim before folder.save(target, _) {
    last folder.load(target) returned found
      and (found is none or found == old @saved or found == old @attempted)
  }

  // It succeeds only if this board would open next. With no file, an empty board opens.
  claim identical(@screen, old @screen)
  claim if succeeds {
    if folder.save called {
      last folder.save(_, house) returned _ and house == @screen.board.house
    } else {
      last folder.load(_) returned found and @screen.board.house == (found else Household())
    }
  }

  // The lock doesn't keep the file from being deleted, or a backup from being put back.
  found = folder.load(path) catch folder.Unreadable(_) { fail Replaced {} }
  if found is some(house) {
    if house != @saved and house != @attempted { fail Replaced {} }
    @saved = house
  }

  needs_writing = if found is none { @screen.board.house != Household() } else { @needs_save() }
  if needs_writing {
    @attempted = @screen.board.house
    folder.save(path, @screen.board.house)
  }

  @saved = @screen.board.house
  @save_problem = none
}

fn State.try_to_save(edit self, path: Path) {
  @save(path) catch e { @save_problem = "{e}" }
}

fn State.save_list(edit self, path: Path, monday: Date) {
  folder.save_list(path, monday, week_list.text(@screen.board.house, monday)) catch e {
    @screen.board.notice = "The list wasn't saved: {e}"
    return
  }

  @screen.board.notice = "Saved {folder.list_name(monday)} in {path.display()}."
}

// A terminal with no alternate screen would keep the last frame above the shell's prompt, and that
// may have someone's ratings. This goes row by row, since some terminals keep a screen that's
// cleared whole in their scrollback.
fn erase_screen() {
  (_, rows) = ScreenIo.size()
  var codes = "\x1b[0m"
  for row in reverse 0..rows { codes.add("\x1b[{row + 1};1H\x1b[2K") }
  ScreenIo.write(codes)
}

// A save that fails is tried again, and until one works, q doesn't throw the changes away.
fn State.show(edit self, path: Path, today: Date) {
  claim before ui.quit() { last State.save returned _ }

  problem = @save_problem.map(reason => "Not saved: {reason}. Still trying. Ctrl-C quits anyway.")
  @screen.show(today, problem)
  if @screen.week_to_save.take() is some(monday) { @save_list(path, monday) }

  is_quitting = replace(edit @screen.wants_to_quit, false)
  delay = if @save_problem is none { save_delay } else { retry_delay }
  if is_quitting or (@needs_save() and ui.every("save", delay)) { @try_to_save(path) }

  // After Ctrl-Z no timer runs, and after Ctrl-C a second one would end the program at once.
  ui.intercept_keys(event => {
    if event is :key(:char('c'), :ctrl) { @try_to_save(path) }
    if event is :key(:char('z'), :ctrl) {
      erase_screen()
      if @needs_save() { @try_to_save(path) }
    }

    false
  })

  if is_quitting and @save_problem is none { ui.quit() }
}

fn run_on_terminal(edit state: State, path: Path) -> ui.Ending {
  local = zone.local(system.time_zone()) catch e {
    fail Failure { message: "can't tell the date: {e}" }
  }

  options = ui.Options { uses_mouse: false }
  (ending, received) = terminal.full_screen(time_to_stop, screen => with ScreenIo = screen.io() {
    how = ui.run(edit state, options, (edit draft, edit provider) => with ui.View = edit provider {
      draft.show(path, local.to_local(Clock.now()).date)
    })

    erase_screen()
    how
  }) catch e {
    fail Failure { message: "can't use the terminal: {e}" }
  }

  // If a signal stopped the program, it exits by that signal once main has returned.
  if received is some(signal) { Signals.exit_with_signal(signal) }
  ending
}

fn run(path: Path, wants_sample: Bool) -> ui.Ending {
  _lock = folder.lock(path) catch e {
    if e.reason is :busy {
      fail Failure { message: "this board is already open somewhere else" }
    }

    fail Failure { message: "can't open the folder: {e}" }
  }

  found = folder.load(path) catch e { fail Failure { message: "can't read the household: {e}" } }
  saved = found else Household()
  var state = State {
    screen: App(if wants_sample and found is none { sample.family() } else { saved }),
    saved,
  }

  ending = run_on_terminal(edit state, path)
  state.save(path) catch e {
    fail Failure { message: "the last changes weren't saved: {e}" }
  }

  ending
}

pub fn main() -> u8 {
  options = cli.read<Options>("chore-lanes") catch e { return cli.report(e) }
  ending = run(options.folder.path(), options.sample) catch failure {
    return io.report(1, "chore-lanes: {failure.message}")
  }

  match ending {
    :quit => 0
    :interrupted => 130  // as a shell reports Ctrl-C
  }
}
