// Asks for a person's PIN, or has them choose one.
import extra/term_ui as ui
import ../household { Household }
import ../people { PersonId }
import ../pins { Pin }
import ../privacy { Access }
import ./fields { Mistake, field }
import ./styles

pub type PinForm {
  person: PersonId,
  is_choosing: Bool,
  typed: Text = "",
  again: Text = "",
  problem: Text = "",
}

pub fn PinForm.new(person: PersonId, house: Household) -> PinForm {
  PinForm { person, is_choosing: house.person(person).pin is none }
}

// Returns access to the person's ratings, once they've given their PIN.
pub fn PinForm.show(edit self, edit house: Household) -> Access? {
  if not @is_choosing {
    ui.text("Check that nobody's looking, and type your PIN.")
  } else if house.person(@person).pin is none {
    ui.text("Choose a PIN, to keep your ratings to yourself.")
  } else {
    ui.text("A new PIN erases all of this person's ratings.", style: styles.warning)
  }

  var is_entered = field("PIN", edit @typed, is_masked: true)
  if @is_choosing {
    if is_entered { ui.focus("Again") }
    is_entered = field("Again", edit @again, is_masked: true)
  } else if ui.is_pressed(:char('r'), mods: :ctrl, help: "I've forgotten it") {
    self = PinForm { person: @person, is_choosing: true }
  }

  ui.label(@problem, style: styles.problem)
  if not is_entered { return none }
  @submit(edit house) catch mistake {
    (@typed, @again, @problem) = ("", "", mistake.point_out())
    return none
  }
}

fn PinForm.submit(self, edit house: Household) -> Access {
  if @is_choosing {
    if @typed.char_count() < pins.min_length {
      fail Mistake { field: "PIN", message: "Use at least {pins.min_length} digits or letters." }
    }

    if @typed != @again {
      fail Mistake { field: "PIN", message: "Those two didn't match." }
    }

    house.set_pin(@person, Pin(@typed, Random.bytes(16)))
  }

  privacy.unlock(house, @person, @typed)
    else fail Mistake { field: "PIN", message: "That isn't the PIN." }
}
