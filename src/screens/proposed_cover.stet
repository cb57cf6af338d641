// The cover that's proposed for a week's gaps. It shows no loads, and changes nothing until Enter.
import time { Date }
import extra/term_ui as ui
import ../gaps { Proposal }
import ../household { Household }
import ../week_list
import ./styles

pub type ProposedCover { proposals: List<Proposal> }

pub fn ProposedCover.new(house: Household, monday: Date, today: Date) -> ProposedCover {
  // The turns that nobody can take go first, where they can't be overlooked.
  proposals = gaps.propose(house, monday.day_number(), today.day_number())
  ProposedCover { proposals: proposals.sorted_by(each => each.taker is not none) }
}

// Returns true when the dialog is finished with.
pub fn ProposedCover.show(self, edit house: Household) -> Bool {
  var is_done = false
  ui.dialog("gaps", "Proposed cover", width: :fill, height: :fill, gap: 1, () => {
    if @proposals.is_empty() {
      ui.text("This week has no turns without someone, from today on.")
      ui.spacer()
    } else {
      ui.scroll_list("proposals", @proposals.size, at => show_proposal(@proposals[at], house))
    }

    has_takers = @proposals.any(each => each.taker is not none)
    if ui.is_pressed(:enter, help: if has_takers { "accept all" } else { "" }) {
      gaps.accept(edit house, @proposals)
      is_done = true
    }

    if ui.is_pressed(:escape, help: "change nothing") { is_done = true }
    ui.key_help()
  })

  is_done
}

fn show_proposal(proposal: Proposal, house: Household) {
  turn = week_list.turn_name(house, proposal.turn)
  taker = proposal.taker else return ui.text("{turn}: nobody can take it", style: styles.warning)
  ui.text("{turn}: {house.person(taker).name}")
}
