// Draws the loads, the lanes and the line below them.
import time { Date }
import extra/term_ui as ui
import extra/tui { Style }
import ../chores { Card }
import ../household { Household, Lane }
import ../overlaps
import ../people { PersonId }
import ../rota
import ../schedule_text
import ../week
import ./board { Board }
import ./styles
import ./wording { lane_name, missed_turns }

const min_lane_width = 20
const min_name_width = 9
const bar_width = 17  // for a load's number and its bar
const card_height = 2
const max_detail_rows = 3

pub fn show(state: Board, today: Date) {
  ui.with_size((columns, rows) => {
    loads(state.house, columns, rows / 3)
    lanes(state, today, max(columns / min_lane_width - 1, 1))
  })

  if carrying_warning(state, today) is some(warning) {
    ui.text(warning, style: styles.warning)
  } else if state.notice.is_empty() {
    show_detail(state, today)
  } else {
    ui.text(state.notice, style: styles.warning)
  }
}

fn load_text(house: Household, person: PersonId) -> Text {
  "{house.load(person)}{if house.has_unrated_load(person) { "+?" } else { "" }}"
}

// Names get the room that they need, unless that would push a load off the screen.
fn name_width(house: Household, columns: Size, max_rows: Size) -> Size {
  longest = house.people.map((_, person) => tui.display_width(person.name)).max() else 0
  needed_per_row = max(house.people.size.ceil_div(max(max_rows, 1)), 1)
  max(min(longest, columns / needed_per_row - bar_width), min_name_width)
}

fn loads(house: Household, columns: Size, max_rows: Size) {
  members = house.people.keys()
  heaviest = members.map(id => house.load(id)).max() else return
  width = name_width(house, columns, max_rows)
  per_row = max(columns / (width + bar_width), 1)
  ui.column(
    height: :at_most(max_rows),
    padding: (1, 0),
    () => for group in members.chunks(per_row) {
      ui.row(gap: 2, () => {
        for id in group { load_bar(house, id, width, heaviest) }
        for _ in group.size..per_row { ui.spacer() }
      })
    },
  )
}

fn load_bar(house: Household, person: PersonId, name_columns: Size, heaviest: Int) {
  style = Style { color: styles.lane_color(person) }
  ui.row(width: :fill, gap: 1, () => {
    ui.label(house.person(person).name, style: style, width: :fixed(name_columns))
    ui.label(load_text(house, person), align: :right, width: :fixed("{heaviest}+?".size))
    ui.canvas(height: :fixed(1), (edit frame) => {
      cells = (house.load(person) * frame.columns).ceil_div(max(heaviest, 1))
      frame.put(0, 0, "■".repeat(cells), style)
    })
  })
}

// The unclaimed lane is always in view. The people's lanes are shown a page at a time.
fn lanes(state: Board, today: Date, per_page: Size) {
  all = state.house.lanes()
  first = 1 + max(state.lane - 1, 0) / per_page * per_page
  end = min(first + per_page, all.size)
  ui.row(gap: 2, padding: (1, 0), style: styles.muted, () => {
    cover_count(state.house, today)
    ui.spacer()
    if first > 1 { ui.label("◀ {first - 1} more") }
    if end < all.size { ui.label("{all.size - end} more ▶") }
  })

  ui.row(height: :fill, () => {
    lane_panel(state, all[0], state.lane == 0, today)
    for at in first..end { lane_panel(state, all[at], state.lane == at, today) }
    if first > 1 {
      for _ in end..first + per_page { ui.spacer() }
    }
  })
}

fn cover_count(house: Household, today: Date) {
  monday = today.monday().day_number()
  this_week = rota.count_needing_cover(house, monday)
  next_week = rota.count_needing_cover(house, monday + 7)
  if this_week + next_week == 0 { return }
  turns = (this_week + next_week).with_noun("turn needs", "turns need")
  ui.label("{turns} cover: {this_week} this week, {next_week} next", style: Style {
    ..styles.warning,
    dim: false,
  })
}

fn lane_panel(state: Board, lane: Lane, is_current: Bool, today: Date) {
  title = "{if is_current { "▸ " } else { "" }}{lane_name(state.house, lane.owner)}"
  border = Style { color: styles.lane_color(lane.owner), bold: is_current }
  ui.panel(title, width: :fill, height: :fill, border_style: border, () => {
    lane_summary(state, lane)
    if is_current and state.carried is some(id) {
      ui.label("» {state.house.chore(id).title()}", style: Style { ..border, reverse: true })
    }

    ui.with_size((_, rows) => {
      stack = state.house.cards(lane.chores)
      per_page = max((rows - 1) / card_height, 1)
      first = if is_current { state.row / per_page * per_page } else { 0 }
      end = min(first + per_page, stack.size)
      for at in first..end {
        is_selected = is_current and at == state.row and state.carried is none
        show_card(state, stack[at], is_selected, today)
      }

      if stack.size > per_page {
        ui.spacer()
        ui.label("{first + 1}-{end} of {stack.size} jobs", style: styles.muted, align: :right)
      }
    })
  })
}

fn lane_summary(state: Board, lane: Lane) {
  person = lane.owner
    else return ui.label(lane.chores.size.with_noun("chore", "chores"), style: styles.warning)

  if state.hour_away(person) is some(hour) {
    return ui.label("Away {week.hour_text(hour)}", style: styles.problem)
  }

  ui.label("Load {load_text(state.house, person)}", style: Style {
    color: styles.lane_color(person),
  })
}

fn show_card(state: Board, card: Card, is_selected: Bool, today: Date) {
  jobs = state.house.chore(card.chore).jobs
  (branch, stem) = if card.job == 0 {
    ("", " ")
  } else if card.job < jobs.size - 1 {
    ("├ ", "│ ")
  } else {
    ("└ ", "  ")
  }

  job = jobs[card.job]
  style = if state.carried == card.chore {
    styles.muted
  } else {
    Style { bold: card.job == 0, reverse: is_selected }
  }

  ui.label("{branch}{job.label()}", style: style)
  start = schedule_text.start_text(job.schedule)
  if overlaps.job_overlaps(state.house, card, today.day_number()) {
    ui.label("{if card.job == 0 { "" } else { stem }}! {start}", style: styles.warning)
  } else {
    ui.label("{stem}{start}", style: styles.muted)
  }
}

// Says what this lane's person would miss of the carried chore, if they were to take it.
fn carrying_warning(state: Board, today: Date) -> Text? {
  id = try state.carried
  taker = try state.current_lane().owner
  if state.house.owners.get(id) == taker { return none }
  missed_turns(state.house, id, taker, today)
}

// Spells out the selected job, which its lane may be too narrow for.
fn show_detail(state: Board, today: Date) {
  if state.carried is some(id) {
    return ui.label("Use ← and → to carry {state.house.chore(id).title()} to a lane.")
  }

  if state.house.chores.is_empty() {
    return ui.label("Press a to add a person, or c to add a chore.")
  }

  card = state.card() else return ui.label("")
  job = state.house.job_at(card)
  text = "{job.label()} · {schedule_text.full_text(job.schedule)}"
  others = overlaps.overlapping_jobs(state.house, card, today.day_number())
  if others.is_empty() { return ui.label(text) }
  ui.column(height: :at_most(max_detail_rows), () => {
    ui.text("{text} · this job overlaps {others.join(", ")}")
  })
}
