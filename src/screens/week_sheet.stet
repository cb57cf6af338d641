// Shows the week's list as it would be saved, below that week's loads, and arranges cover for its
// turns.
import time { Date }
import extra/term_ui as ui
import extra/tui
import ../household { Household }
import ../rota
import ../week_list { Line }
import ./board { Board }
import ./cover_picker { CoverPicker }
import ./proposed_cover { ProposedCover }
import ./styles

type Question = picker(CoverPicker) | proposed(ProposedCover)

// `selected` is a position in the list's lines.
pub type WeekSheet { pub readonly monday: Date, selected: Size, question: Question? = none }

pub fn WeekSheet.new(today: Date, house: Household) -> WeekSheet {
  monday = today.monday()
  WeekSheet { monday, selected: week_list.lines(house, monday).find_where(has_turn) else 0 }
}

fn has_turn(line: Line) -> Bool { line.turn is not none }

// Returns true when the screen is finished with.
pub fn WeekSheet.show(edit self, edit state: Board, today: Date, edit week_to_save: Date?) -> Bool {
  lines = week_list.lines(state.house, @monday)
  var is_done = false
  ui.dialog("week", week_list.title(@monday), width: :fill, height: :fill, gap: 1, () => {
    ui.with_size((columns, rows) => ui.column(height: :fill, gap: 1, () => {
      @show_loads(state.house, columns, rows / 2)
      @show_lines(lines)
    }))

    if not state.notice.is_empty() { ui.text(state.notice, style: styles.warning) }
    if lines[@selected].turn is some(turn) and ui.is_pressed(:enter, help: "cover") {
      @question = :picker(CoverPicker(turn))
    }

    if ui.is_pressed(:char('f'), help: "fill the gaps") {
      @question = :proposed(ProposedCover(state.house, @monday, today))
    }

    if ui.is_pressed(:char('s'), help: "save this list") {
      (week_to_save, is_done) = (@monday, true)
    }

    if ui.is_pressed(:left, help: "week before") { @move(-7, state.house) }
    if ui.is_pressed(:right, help: "week after") { @move(7, state.house) }
    if ui.is_pressed(:escape, help: "back") { is_done = true }
    ui.key_help()
  })

  @show_question(edit state)
  is_done
}

fn WeekSheet.show_question(edit self, edit state: Board) {
  edit open = @question else return
  is_answered = match edit open {
    :picker(picker) => picker.show(edit state)
    :proposed(cover) => cover.show(edit state.house)
  }

  if is_answered { @question = none }
}

// As many loads go on a row as fit, and none is split between two rows.
fn WeekSheet.show_loads(self, house: Household, columns: Size, max_rows: Size) {
  var rows: List<Text> = ["Week's loads:"]
  for id, load in rota.week_loads(house, @monday.day_number()) {
    entry = "{house.person(id).name} {load.total}{if load.has_unrated { "+?" } else { "" }}"
    edit row = rows[rows.size - 1]
    if tui.display_width("{row}  {entry}") <= columns {
      row.add("  {entry}")
    } else {
      rows.push(entry)
    }
  }

  ui.column(height: :at_most(max_rows), () => for row in rows { ui.text(row) })
}

fn WeekSheet.show_lines(edit self, lines: [Line]) {
  wanted = ui.list("lines", lines.size, @selected, at => {
    text = lines[at].text
    if text.starts_with(" ") { ui.text(text) } else { ui.label(text, style: styles.heading) }
  })

  if wanted != @selected { @select_near(wanted, lines) }
}

// The cursor goes from turn to turn. It passes the first or the last only to bring the lines beyond
// them into view.
fn WeekSheet.select_near(edit self, wanted: Size, lines: [Line]) {
  next = lines[wanted..].find_where(has_turn).map(offset => wanted + offset)
  previous = lines[..wanted + 1].find_last_where(has_turn)
  (first_shown, end_shown) = ui.visible_items("lines")
  (ahead, behind, is_end_shown) = if wanted > @selected {
    (next, previous, end_shown == lines.size)
  } else {
    (previous, next, first_shown == 0)
  }

  last_turn = if is_end_shown and has_turn(lines[@selected]) { behind } else { none }
  @selected = ahead else last_turn else wanted
}

// Two weeks' lists differ in length only by their trips, so this keeps the same job selected.
fn WeekSheet.move(edit self, days: Int, house: Household) {
  monday = @monday.plus_days(days) else return
  extra_lines = week_list.lines(house, monday).size - week_list.lines(house, @monday).size
  (@monday, @selected) = (monday, max(@selected + extra_lines, 0))
}
