// A grid of the week, on which a person marks the hours when they're home.
import extra/term_ui as ui
import extra/tui { Frame, Style }
import ../people { PersonId }
import ../week { Day, HomeHours, Hour, hours_in_week }
import ./board { Board }
import ./styles
import ./wording { chore_name }

pub type HoursForm { person: PersonId, home: HomeHours, cursor: Hour = 0 }

pub fn HoursForm.new(person: PersonId, state: Board) -> HoursForm {
  HoursForm { person, home: state.house.person(person).home }
}

// Returns true when the form is finished with.
pub fn HoursForm.show(edit self, edit state: Board) -> Bool {
  title = "When is {state.house.person(@person).name} home?"
  var is_done = false
  ui.dialog("hours", title, width: :fixed(60), () => {
    ui.canvas(height: :fixed(9), (edit frame) => @draw_grid(edit frame))
    ui.label("{week.hour_text(@cursor)}: {if @home.is_home[@cursor] { "home" } else { "away" }}")
    missed = @missed_chores(state).join(", ")
    if not missed.is_empty() {
      ui.text("Saving will unclaim {missed}.", style: styles.warning)
    }

    @editing_keys()
    if ui.is_pressed(:enter, help: "save") {
      notice = if missed.is_empty() { "" } else { "Now unclaimed: {missed}." }
      state.change(notice, (edit house) => house.set_hours(@person, @home))
      state.select_lane(@person)
      is_done = true
    }

    if ui.is_pressed(:escape, help: "cancel") { is_done = true }
    ui.key_help()
  })

  is_done
}

fn HoursForm.editing_keys(edit self) {
  if ui.is_pressed(:left) { @move(-1) }
  if ui.is_pressed(:right) { @move(1) }
  if ui.is_pressed(:up) { @move(-24) }
  if ui.is_pressed(:down) { @move(24) }
  if ui.is_pressed(:char('h'), help: "home") { @mark(true) }
  if ui.is_pressed(:char('a'), help: "away") { @mark(false) }

  midnight = @cursor / 24 * 24
  if ui.is_pressed(:char('d'), help: "whole day") {
    was_home_all_day = @home.is_home[midnight..midnight + 24].all(is_home => is_home)
    for hour in midnight..midnight + 24 { @home.is_home[hour] = not was_home_all_day }
  }

  if ui.is_pressed(:char('c'), help: "copy to the next day") {
    for hour in midnight..midnight + 24 {
      @home.is_home[(hour + 24) % hours_in_week] = @home.is_home[hour]
    }

    @move(24)
  }
}

fn HoursForm.move(edit self, hours: Int) { @cursor = (@cursor + hours).floor_mod(hours_in_week) }

// The cursor moves on, so that holding the key paints a stretch of hours.
fn HoursForm.mark(edit self, is_home: Bool) {
  @home.is_home[@cursor] = is_home
  @move(1)
}

fn HoursForm.missed_chores(self, state: Board) -> List<Text> {
  var titles = List<Text>()
  for id in state.house.chores_of(@person) {
    chore = state.house.chore(id)
    if chore.first_hour_away(@home) is not none { titles.push(chore_name(state.house, id)) }
  }

  titles
}

fn HoursForm.draw_grid(self, edit frame: Frame) {
  for hour in 0..24 by 3 { frame.put(5 + hour * 2, 0, "{hour}", styles.muted) }
  for day in Day.all { frame.put(0, Int(day) + 1, day.short, styles.heading) }
  for hour, is_home in @home.is_home {
    style = Style {
      color: if is_home { styles.lane_color(@person) } else { :usual },
      reverse: hour == @cursor,
    }

    frame.put(5 + hour % 24 * 2, hour / 24 + 1, if is_home { "■" } else { "·" }, style)
  }
}
