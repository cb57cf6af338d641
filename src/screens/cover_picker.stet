// Offers one turn to everyone who's in for it.
import extra/term_ui as ui
import ../chores { Turn }
import ../gaps { Candidate }
import ../household { Household }
import ../people { PersonId }
import ../week_list
import ./board { Board }
import ./styles

pub type CoverPicker { turn: Turn, selected: Size = 0 }

pub fn CoverPicker.new(turn: Turn) -> CoverPicker { CoverPicker { turn } }

// Returns true when the dialog is finished with.
pub fn CoverPicker.show(edit self, edit state: Board) -> Bool {
  offered = gaps.candidates(state.house, @turn)
  var is_done = false
  ui.dialog("cover", "Who will do it?", width: :fixed(60), gap: 1, () => {
    ui.text(week_list.turn_name(state.house, @turn), style: styles.heading)
    if offered.is_empty() {
      ui.text("Nobody is in for this turn.", style: styles.warning)
    } else {
      height = ui.Length.fixed(min(offered.size, 12))
      @selected = ui.list("people", offered.size, @selected, height: height, at => {
        @show_candidate(offered[at], state.house)
      })

      if ui.is_pressed(:enter, help: "choose") {
        @choose(offered[@selected].person, edit state)
        is_done = true
      }
    }

    if state.house.covers.has(@turn) and ui.is_pressed(:char('x'), help: "clear the cover") {
      state.change("", (edit house) => house.clear_cover(@turn))
      is_done = true
    }

    if ui.is_pressed(:escape, help: "back") { is_done = true }
    ui.key_help()
  })

  is_done
}

// Choosing the owner ends the turn's cover.
fn CoverPicker.choose(self, person: PersonId, edit state: Board) {
  state.change("", (edit house) => {
    house.cover(@turn, person) catch _ { panic("everyone offered is in") }
  })
}

fn CoverPicker.show_candidate(self, candidate: Candidate, house: Household) {
  role = if house.owners.get(@turn.chore) == candidate.person {
    " (owner)"
  } else if house.covers.get(@turn) == candidate.person {
    " (cover)"
  } else {
    ""
  }

  overlap = if candidate.has_overlap { "  ! has another turn then" } else { "" }
  ui.text("{house.person(candidate.person).name}{role}{overlap}")
}
