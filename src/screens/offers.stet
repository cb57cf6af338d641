// The suggested trades. This says whose load would be lighter, but not by how much, since that
// would give away how they rate the chores.
import time { Date }
import extra/term_ui as ui
import ../household { Household }
import ../overlaps
import ../people { PersonId }
import ../search
import ../trades { Trade }
import ./board { Board }
import ./offer_layout { Row, Share }
import ./styles
import ./wording { chore_name, missed_turns }

const scrollbar_width = 1

// A trade that's taller than the list is shown a page at a time.
pub type Offers { suggested: List<Trade>, selected: Size = 0, page: Size = 0 }

pub fn Offers.new(house: Household) -> Offers { Offers { suggested: search.suggest(house) } }

// Returns true when the screen is finished with. A failed save's message goes below the trades,
// since on top of them it could hide a warning.
pub fn Offers.show(edit self, edit state: Board, today: Date, save_problem: Text?) -> Bool {
  var is_done = false
  ui.dialog("trades", "Trades that leave nobody worse off", width: :fill, height: :fill, () => {
    ui.with_size((_, rows) => ui.column(height: :fill, () => {
      @show_trades(state.house, today)
      ui.column(height: :at_most(rows / 2), () => {
        if save_problem is some(problem) { ui.text(problem, style: styles.problem) }
        remind_to_rate(state.house)
      })
    }))

    if not @suggested.is_empty() and ui.is_pressed(:enter, help: "we agree, so make this trade") {
      state.make_trade(@suggested[@selected])
      is_done = true
    }

    if ui.is_pressed(:escape, help: "back") { is_done = true }
    ui.key_help()
  })

  is_done
}

fn Offers.show_trades(edit self, house: Household, today: Date) {
  if @suggested.is_empty() {
    ui.text("No trade of two or three chores would help anyone without costing someone else.")
    return ui.spacer()
  }

  ui.with_size((columns, height) => {
    width = max(columns - scrollbar_width, 1)
    if ui.is_pressed(:char(' ')) { @page += 1 }
    wanted = ui.list("trades", @suggested.size, @selected, at => {
      rows = @offer_rows(at, house, today, width)
      if at == @selected and rows.size > height { return show_page(rows, @page, height) }
      for row in rows { show_row(row) }
      if rows.size != height { ui.label("") }
    })

    if wanted != @selected { (@selected, @page) = (wanted, 0) }
  })
}

// The first page comes again after the last.
fn show_page(rows: [Row], page: Size, height: Size) {
  per_page = max(height - 1, 1)
  first = page % rows.size.ceil_div(per_page) * per_page
  end = min(first + per_page, rows.size)
  for row in rows[first..end] { show_row(row) }
  for _ in end..first + per_page { ui.label("") }
  ui.label(
    "{if end < rows.size { "▼ More below" } else { "▲ More above" }}: press Space",
    style: styles.heading,
  )
}

fn show_row(row: Row) { ui.styled_text(row, wraps: false) }

fn outcome(trade: Trade, house: Household) -> Household {
  trade.outcome(house) else panic("nothing changes while the trades are shown")
}

fn Offers.offer_rows(self, at: Size, house: Household, today: Date, width: Size) -> List<Row> {
  trade = @suggested[at]
  after = outcome(trade, house)
  shares = trade.traders().map(person => Share {
    name: house.person(person).name,
    text: share_text(trade, person, house),
    is_lighter: trades.is_lighter(person, house, after),
  })

  heading = "{at + 1} of {@suggested.size}: {shares.map(share => share.name).join(", ")}"
  offer_layout.rows(heading, shares, warnings(trade, house, after, today), width)
}

fn warnings(trade: Trade, house: Household, after: Household, today: Date) -> List<Text> {
  var found = List<Text>()
  for handover in trade.handovers {
    name = house.person(handover.to).name
    for card in house.cards([handover.chore]) {
      for other in overlaps.overlapping_jobs(after, card, today.day_number()) {
        found.push("! {name}'s {house.job_at(card).label()} would overlap {other}.")
      }
    }

    if missed_turns(house, handover.chore, handover.to, today) is some(text) { found.push(text) }
  }

  found
}

fn share_text(trade: Trade, person: PersonId, house: Household) -> Text {
  var given = List<Text>(), taken = List<Text>()
  for handover in trade.handovers {
    title = chore_name(house, handover.chore)
    if handover.from == person { given.push(title) }
    if handover.to == person { taken.push(title) }
  }

  "gives {given.join(" + ")}, takes {if taken.is_empty() { "nothing" } else { taken.join(" + ") }}"
}

fn remind_to_rate(house: Household) {
  var names = List<Text>()
  for id, person in house.people {
    if house.chores.any((_, chore) => not chore.is_rated_by(id)) { names.push(person.name) }
  }

  if names.is_empty() { return }
  ui.text(
    "Unrated chores can't be traded. Still to finish rating: {names.join(", ")}.",
    style: styles.warning,
  )
}
