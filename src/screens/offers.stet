// The suggested trades. This says whose load would be lighter, but not by how much, since that
// would give away how they rate the chores.
import time { Date }
import extra/term_ui as ui
import extra/tui { Style }
import ../household { Household }
import ../people { PersonId }
import ../search
import ../trades { Trade }
import ../undo { Placing, Undo }
import ./board { Board, Card, chore_name, missed_turns, overlapping_jobs }
import ./styles

// The column of names grows to fit them, up to this width. A longer one wraps.
const max_name_width = 24

pub type Offers { suggested: List<Trade>, selected: Size = 0 }

pub fn Offers.new(house: Household) -> Offers { Offers { suggested: search.suggest(house) } }

// Returns true when the screen is finished with.
pub fn Offers.show(edit self, edit state: Board, today: Date) -> Bool {
  var is_done = false
  ui.dialog("trades", "Trades that leave nobody worse off", width: :fill, height: :fill, () => {
    if @suggested.is_empty() {
      ui.text("No trade of two or three chores would help anyone without costing someone else.")
      ui.spacer()
    } else {
      @selected =
        ui.list("trades", @suggested.size, @selected, at => @show_offer(at, state.house, today))
      if ui.is_pressed(:enter, help: "we agree, so make this trade") {
        make_trade(@suggested[@selected], edit state)
        is_done = true
      }
    }

    remind_to_rate(state.house)
    if ui.is_pressed(:escape, help: "back") { is_done = true }
    ui.key_help()
  })

  is_done
}

fn outcome(trade: Trade, house: Household) -> Household {
  trade.outcome(house) else panic("nothing changes while the trades are shown")
}

fn make_trade(trade: Trade, edit state: Board) {
  after = outcome(trade, state.house)
  state.last_move = Undo(trade.handovers.map(each => each.chore), state.house, after)
  state.house = after
  state.move_down(0)
  placings = trade.handovers.map(each => Placing { chore: each.chore, owner: each.to })
  state.notice = "Traded: {state.placings_text(placings)}."
}

fn Offers.show_offer(self, at: Size, house: Household, today: Date) {
  trade = @suggested[at]
  after = outcome(trade, house)
  traders = trade.traders()
  names = traders.map(id => house.person(id).name)
  ui.label("{at + 1} of {@suggested.size}: {names.join(", ")}", style: styles.heading)
  var name_width = 12
  for name in names {
    name_width = max(name_width, min(tui.display_width(name), max_name_width))
  }

  for person in traders {
    ui.row(gap: 1, padding: (2, 0), () => {
      ui.text(house.person(person).name, width: :fixed(name_width))
      ui.text(share_text(trade, person, house), width: :fill)
      is_lighter = trades.is_lighter(person, house, after)
      ui.label(if is_lighter { "lighter" } else { "no change" }, style: Style { bold: is_lighter })
    })
  }

  for handover in trade.handovers {
    name = house.person(handover.to).name
    for job, taken in house.chore(handover.chore).jobs {
      for other in overlapping_jobs(after, Card { chore: handover.chore, job }, today) {
        ui.text("  ! {name}'s {taken.label()} would overlap {other}.", style: styles.warning)
      }
    }

    if missed_turns(house, handover.chore, handover.to, today) is some(warning) {
      ui.text("  {warning}", style: styles.warning)
    }
  }

  ui.label("")
}

fn share_text(trade: Trade, person: PersonId, house: Household) -> Text {
  var given = List<Text>(), taken = List<Text>()
  for handover in trade.handovers {
    title = chore_name(house, handover.chore)
    if handover.from == person { given.push(title) }
    if handover.to == person { taken.push(title) }
  }

  "gives {given.join(" + ")}, takes {if taken.is_empty() { "nothing" } else { taken.join(" + ") }}"
}

fn remind_to_rate(house: Household) {
  var names = List<Text>()
  for id, person in house.people {
    if house.chores.any((_, chore) => not chore.is_rated_by(id)) { names.push(person.name) }
  }

  if names.is_empty() { return }
  ui.text(
    "Unrated chores can't be traded. Still to finish rating: {names.join(", ")}.",
    style: styles.warning,
  )
}
