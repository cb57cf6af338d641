// Runs the board on the terminal, and decides when it's saved and what each way of leaving does.
//
// A change is saved straight after it's drawn. A save that fails is shown, and tried again.
//
// - q saves, and quits only if that worked.
// - Ctrl-C saves, and quits whether or not that worked.
// - Ctrl-Z closes the ratings, saves any change, and suspends the program.
// - A signal such as SIGTERM, or a closed terminal, quits with no key to handle.
//
// All of them erase the screen. After all but Ctrl-Z, `run` saves once more, and fails if it can't.
import screen_io { ScreenIo }
import system
import terminal
import time { Date }
import zone
import extra/term_ui as ui
import ./folder
import ./household { Household }
import ./saver { Saver }
import ./screens/app { App }
import ./week_list

// How long the program has to finish after a signal such as SIGTERM.
const time_to_stop = 5s

// A change is saved by a timer, and not by its key, so that one that panics when it's drawn is
// undone before it reaches the file. A longer wait would only give a kill more time to lose it.
const save_delay = 1ms
const retry_delay = 200ms

// Why the board couldn't be opened, or couldn't be saved as it closed.
pub data Failure { message: LogLine }

pub type Session { screen: App, saver: Saver }

// The board starts with `shown`, and the folder holds `saved`. They differ for a new sample.
pub fn Session.new(take shown: Household, take saved: Household) -> Session {
  Session { screen: App(shown), saver: Saver(saved) }
}

pub fn Session.run(edit self, path: Path) -> ui.Ending {
  ending = @run_on_terminal(path)
  @saver.save(path, @screen.board.house) catch e {
    fail Failure { message: "the last changes weren't saved: {e}" }
  }

  ending
}

fn Session.run_on_terminal(edit self, path: Path) -> ui.Ending {
  local = zone.local(system.time_zone()) catch e {
    fail Failure { message: "can't tell the date: {e}" }
  }

  options = ui.Options { uses_mouse: false }
  (ending, received) = terminal.full_screen(time_to_stop, screen => with ScreenIo = screen.io() {
    how = ui.run(edit self, options, (edit draft, edit provider) => with ui.View = edit provider {
      draft.show(path, local.to_local(Clock.now()).date)
    })

    erase_screen()
    how
  }) catch e {
    fail Failure { message: "can't use the terminal: {e}" }
  }

  // If a signal stopped the program, it exits by that signal once main has returned.
  if received is some(signal) { Signals.exit_with_signal(signal) }
  ending
}

// Draws the screen, and carries out what it asks for.
fn Session.show(edit self, path: Path, today: Date) {
  claim before ui.quit() { last Saver.save returned _ }

  @watch_control_keys(path)
  problem = @saver.problem.map(reason => "Not saved: {reason}. Still trying. Ctrl-C quits anyway.")
  @screen.show(today, problem)
  if @screen.week_to_save.take() is some(monday) { @save_list(path, monday) }

  is_quitting = replace(edit @screen.wants_to_quit, false)
  if is_quitting { @quit_if_saved(path) } else { @save_when_due(path) }
}

fn Session.save_when_due(edit self, path: Path) {
  delay = if @saver.problem is none { save_delay } else { retry_delay }
  if @needs_save() and ui.every("save", delay) { @try_to_save(path) }
}

fn Session.quit_if_saved(edit self, path: Path) {
  claim before ui.quit() {
    last Saver.save(_, _, house) returned _ and house == old @screen.board.house
  }

  @try_to_save(path)
  if @saver.problem is none { ui.quit() }
}

// Each key is passed on afterwards, for term_ui to quit or suspend.
fn Session.watch_control_keys(edit self, path: Path) {
  ui.intercept_keys(event => {
    // This doesn't wait for `run` to save, since a second Ctrl-C would end the program at once.
    if event is :key(:char('c'), :ctrl) { @try_to_save(path) }
    if event is :key(:char('z'), :ctrl) { @prepare_to_suspend(path) }
    false
  })
}

// Whoever resumes the program may be someone else, and no timer runs until they do.
fn Session.prepare_to_suspend(edit self, path: Path) {
  @screen.close_ratings()
  erase_screen()
  if @needs_save() { @try_to_save(path) }
}

fn Session.needs_save(self) -> Bool { @saver.needs_save(@screen.board.house) }

fn Session.try_to_save(edit self, path: Path) { @saver.try_to_save(path, @screen.board.house) }

fn Session.save_list(edit self, path: Path, monday: Date) {
  folder.save_list(path, monday, week_list.text(@screen.board.house, monday)) catch e {
    @screen.board.notice = "The list wasn't saved: {e}"
    return
  }

  @screen.board.notice = "Saved {folder.list_name(monday)} in {path.display()}."
}

// A terminal with no alternate screen would keep the last frame above the shell's prompt, and that
// may have someone's ratings. This goes row by row, since some terminals keep a screen that's
// cleared whole in their scrollback.
fn erase_screen() {
  (_, rows) = ScreenIo.size()
  var codes = "\x1b[0m"
  for row in reverse 0..rows { codes.add("\x1b[{row + 1};1H\x1b[2K") }
  ScreenIo.write(codes)
}
