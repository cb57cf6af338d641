// Shows the week's list as it would be saved.
import time { Date }
import extra/term_ui as ui
import ../household { Household }
import ../week_list
import ./styles

pub type WeekSheet { monday: Date }

pub fn WeekSheet.new(today: Date) -> WeekSheet { WeekSheet { monday: today.monday() } }

// Returns true when the screen is finished with.
pub fn WeekSheet.show(edit self, house: Household, edit week_to_save: Date?) -> Bool {
  text = week_list.text(house, @monday)
  lines = text.lines()
  var is_done = false
  ui.dialog("week", lines[0], width: :fill, height: :fill, gap: 1, () => {
    ui.scroll_list("lines", lines.size - 1, at => {
      line = lines[at + 1]
      if line.starts_with(" ") { ui.text(line) } else { ui.label(line, style: styles.heading) }
    })

    if ui.is_pressed(:char('s'), help: "save this list") {
      (week_to_save, is_done) = (@monday, true)
    }

    if ui.is_pressed(:left, help: "week before") { @move(-7) }
    if ui.is_pressed(:right, help: "week after") { @move(7) }
    if ui.is_pressed(:escape, help: "back") { is_done = true }
    ui.key_help()
  })

  is_done
}

fn WeekSheet.move(edit self, days: Int) {
  if @monday.plus_days(days) is some(monday) { @monday = monday }
}
