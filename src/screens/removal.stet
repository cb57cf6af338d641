// Asks before a job, a person or a trip is removed, since that can't be undone.
import extra/term_ui as ui
import ../chores { Card }
import ../people { PersonId }
import ./board { Board }
import ./styles
import ./wording { ending_covers, lane_name }

pub type Removal = job(Card) | person(PersonId) | trip(PersonId, Size)

// Returns true when the question has been answered.
pub fn Removal.show(self, edit state: Board) -> Bool {
  var is_done = false
  ui.dialog("remove", "Remove?", gap: 1, () => {
    ui.text(@question(state))
    if @warning(state) is some(warning) { ui.text(warning, style: styles.warning) }
    if ui.is_pressed(:char('y'), help: "remove") {
      @carry_out(edit state)
      is_done = true
    }

    if ui.is_pressed(:escape, help: "keep") or ui.is_pressed(:char('n')) { is_done = true }
    ui.key_help()
  })

  is_done
}

fn Removal.question(self, state: Board) -> Text {
  match self {
    :person(id) =>
      "Remove {lane_name(state.house, id)} and their ratings? Their chores become unclaimed."
    :trip(id, at) =>
      "Remove {lane_name(state.house, id)}'s trip {state.house.person(id).trips[at].describe()}?"
    :job(card) => {
      jobs = state.house.chore(card.chore).jobs
      nested = if card.job == 0 and jobs.size > 1 { " and all that's under it" } else { "" }
      "Remove {jobs[card.job].label()}{nested}?"
    }
  }
}

fn Removal.warning(self, state: Board) -> Text? {
  :trip(id, at) = self else return none
  ending_covers(state.house, (edit house) => house.remove_trip(id, at))
}

fn Removal.carry_out(self, edit state: Board) {
  match self {
    :person(id) => {
      state.house.remove_person(id)
      state.select_lane(none)
    }
    :trip(id, at) => {
      state.house.remove_trip(id, at)
      state.notice = "Removed {lane_name(state.house, id)}'s trip."
    }
    :job(card) if card.job == 0 => {
      state.house.remove_chore(card.chore)
      state.move_down(0)
    }
    :job(card) => state.remove_job(card)
  }
}
