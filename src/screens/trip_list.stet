// One person's trips, in the order that they leave on them.
import extra/term_ui as ui
import ../household { Household }
import ../people { PersonId }

pub type TripList { pub readonly person: PersonId, selected: Size = 0 }

// `remove` has a position in the person's trips.
pub type Request = add | remove(Size) | close

pub fn TripList.new(person: PersonId) -> TripList { TripList { person } }

// Returns what was asked for, when the list is finished with.
pub fn TripList.show(edit self, house: Household) -> Request? {
  person = house.person(@person)
  order = List.filled_by(person.trips.size, at => at).sorted_by(at => person.trips[at].from)
  var request: Request? = none
  ui.dialog("trips", "{person.name}'s trips", width: :fixed(70), gap: 1, () => {
    if order.is_empty() {
      ui.label("No trips yet.")
    } else {
      @selected = ui.list(
        "trips",
        order.size,
        @selected,
        height: :fixed(min(order.size, 10)),
        row => { ui.label("Away {person.trips[order[row]].describe()}") },
      )
    }

    if ui.is_pressed(:char('a'), help: "add a trip") { request = :add }
    if not order.is_empty() and ui.is_pressed(:char('x'), help: "remove") {
      request = :remove(order[@selected])
    }

    if ui.is_pressed(:escape, help: "back") { request = :close }
    ui.key_help()
  })

  request
}
