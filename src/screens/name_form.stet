// The form that adds a person, or renames one.
import unicode
import extra/term_ui as ui
import ../names
import ../people { Person, PersonId }
import ./board { Board }
import ./fields { Mistake, field }
import ./styles
import ./wording { lane_name }

// `person` is none for someone new.
pub type NameForm { person: PersonId?, name: Text = "", problem: Text = "" }

pub fn NameForm.new(person: PersonId?, state: Board) -> NameForm {
  id = person else return NameForm { person }
  NameForm { person, name: state.house.person(id).name }
}

// Returns true when the form is finished with.
pub fn NameForm.show(edit self, edit state: Board) -> Bool {
  var is_done = false
  ui.dialog("name", if @person is none { "New person" } else { "Rename" }, () => {
    if field("Name", edit @name) {
      is_done = true
      @submit(edit state) catch mistake { (@problem, is_done) = (mistake.point_out(), false) }
    }

    ui.label(@problem, style: styles.problem)
    if ui.is_pressed(:escape, help: "cancel") { is_done = true }
    ui.key_help()
  })

  is_done
}

fn NameForm.submit(self, edit state: Board) {
  name = names.parse(@name) else fail Mistake { field: "Name", message: "Give the person a name." }
  key = unicode.name_key(name)
  is_taken =
    state.house.people.any((id, other) => @person != id and unicode.name_key(other.name) == key)
  if is_taken or key == unicode.name_key(lane_name(state.house, none)) {
    fail Mistake { field: "Name", message: "A lane already has that name." }
  }

  if @person is some(id) {
    state.house.rename(id, name)
  } else {
    id = state.house.add_person(Person { name })
    state.select_lane(id)
    state.notice = "Next, h gives the hours when {name} is home, and r rates the chores."
  }
}
