// Runs the screens with no terminal.
import tasks
import time { Date }
import extra/term_ui as ui
import extra/tui
import ../fixtures { cover, march_date, named, turn_of }
import ../household { Household }
import ../rota
import ./app { App }
import ./wording { lane_name }

pub const up = "\x1b[A"
pub const down = "\x1b[B"
pub const right = "\x1b[C"
pub const left = "\x1b[D"
pub const clear_field = "\x15"
pub const escape = "\x1b"
pub const ctrl_c = "\x03"
pub const ctrl_z = "\x1a"

// This adds a week's trip from the Driver's today, for the person whose lane it's typed in.
pub const go_away = "oa1 March 2027\r1\r8 March 2027\r1\r"

// Returns the keys that go from a week's first turn down to this job's, on a day of March 2027.
pub fn keys_to_turn(house: Household, title: Str, day: Int) -> Text {
  turns = rota.turns_of_week(house, march_date(day).monday().day_number())
  down.repeat(turns.find(turn_of(house, title, day)) else panic("it isn't done on that day"))
}

// Returns the text as one line, with a single space between its words.
pub fn words_of(text: Str) -> Text { text.words().list().join(" ") }

pub type Driver {
  pub state: App,
  pub today: Date,
  pub save_problem: Text? = none,
  session: ui.Session,
}

pub fn Driver.new(take house: Household, size: (Int, Int) = (80, 24)) -> Driver {
  Driver { state: App(house), today: march_date(1), session: ui.Session.new(size) }
}

fn Driver.render(edit self) -> tui.Frame {
  @session.render((edit provider) => with ui.View = edit provider {
    @state.show(@today, @save_problem)
  })
}

// Types the keys, and returns what's then on the screen. An Escape here is a key of its own, as if
// there were a pause after it.
pub fn Driver.press(edit self, keys: Str) -> Text {
  @session.send_keys(keys, uses_alt: false)
  @render().text()
}

// The same, as one line, with single spaces and no borders.
pub fn Driver.read(edit self, keys: Str) -> Text { words_of(@press(keys).replace("│", " ")) }

pub fn Driver.go_to_lane(edit self, name: Str) { @state.board.select_lane(named(@house(), name)) }

pub fn Driver.go_to_job(edit self, title: Str) {
  @state.board.select(turn_of(@house(), title, 1).card())
}

// Sets up a cover without pressing any keys.
pub fn Driver.cover(edit self, title: Str, day: Int, name: Str) {
  cover(edit @state.board.house, title, day, name)
}

// Carries a chore to the lane that has this name, and returns what's then on the screen.
pub fn Driver.carry(edit self, title: Str, lane: Str) -> Text {
  @go_to_job(title)
  _ = @press(" ")
  for _ in @house().lanes() {
    if lane_name(@house(), @state.board.current_lane().owner) == lane { return @read(" ") }
    _ = @press(right)
  }

  panic("the chore can't go to that lane")
}

// On the week's screen, this goes down to the next turn whose line has this text.
pub fn Driver.down_to(edit self, text: Str) {
  for _ in 0..200 {
    _ = @press(down)
    if @highlighted().contains(text) { return }
  }

  panic("no such turn")
}

// Returns what's on the screen with its colors and styles, which could give something away too.
pub fn Driver.styled_screen(edit self) -> List<List<tui.Run>> { @render().runs() }

pub fn Driver.wait(edit self, time: Duration) {
  _ = tasks.sleep(time)
  @session.advance(time)
}

// Time passes, but term_ui's timers don't count it, as while the program is suspended.
pub fn Driver.suspend(self, time: Duration) { _ = tasks.sleep(time) }

pub fn Driver.highlighted(edit self) -> Text { ui.highlighted_text(@render()).trim() }

pub fn Driver.house(self) -> Household { @state.board.house }

pub fn Driver.lane_sizes(self) -> List<Int> { @house().lanes().map(lane => lane.chores.size) }
