// Asks before a job, a person or a trip is removed, since that can't be undone.
import ../chores { Card }
import ../household { Household }
import ../people { PersonId }
import ./board { Board }
import ./confirmation { Confirmation }
import ./wording { ending_covers, lane_name }

pub type Target = job(Card) | person(PersonId) | trip(PersonId, Size)

pub type Removal { target: Target, warning: Text? = none }

// Only a trip's removal says first how many covers it ends.
pub fn Removal.new(target: Target, house: Household) -> Removal {
  :trip(id, at) = target else return Removal { target }
  Removal { target, warning: ending_covers(house, (edit after) => after.remove_trip(id, at)) }
}

// Returns true when the question has been answered.
pub fn Removal.show(self, edit state: Board) -> Bool {
  answer = Confirmation.removal.ask(@question(state.house), @warning) else return false
  if answer is :yes { @carry_out(edit state) }
  true
}

fn Removal.question(self, house: Household) -> Text {
  match @target {
    :person(id) => "Remove {lane_name(house, id)} and their ratings? Their chores become unclaimed."
    :trip(id, at) => "Remove {lane_name(house, id)}'s trip {house.person(id).trips[at].describe()}?"
    :job(card) => {
      has_nested = card.job == 0 and house.chore(card.chore).jobs.size > 1
      nested = if has_nested { " and all that's under it" } else { "" }
      "Remove {house.job_at(card).label()}{nested}?"
    }
  }
}

fn Removal.carry_out(self, edit state: Board) {
  match @target {
    :person(id) => {
      state.change("", (edit house) => house.remove_person(id))
      state.select_lane(none)
    }
    :trip(id, at) => {
      notice = "Removed {lane_name(state.house, id)}'s trip."
      state.change(notice, (edit house) => house.remove_trip(id, at))
    }
    :job(card) if card.job == 0 => {
      state.change("", (edit house) => house.remove_chore(card.chore))
      state.move_down(0)
    }
    :job(card) => state.remove_job(card)
  }
}
