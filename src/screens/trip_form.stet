// The form that adds a trip.
import extra/term_ui as ui
import ../people { PersonId }
import ../schedule_text
import ../trips { DatedHour, Trip }
import ./board { Board }
import ./confirmation { Confirmation }
import ./fields { Mistake, field }
import ./styles
import ./wording { ending_covers, lane_name }

// What's been typed for one end of the trip.
data End { date: Text = "", hour: Text = "" }

// A trip that would end covers, and is waiting for a yes.
data Unconfirmed { trip: Trip, warning: Text }

pub type TripForm {
  person: PersonId,
  from: End = End {},
  until: End = End {},
  problem: Text = "",
  unconfirmed: Unconfirmed? = none,
}

pub fn TripForm.new(person: PersonId) -> TripForm { TripForm { person } }

// Returns true when the form is finished with.
pub fn TripForm.show(edit self, edit state: Board) -> Bool {
  var is_done = false
  ui.dialog("trip", "New trip for {lane_name(state.house, @person)}", width: :fixed(60), () => {
    if field("Leave on", edit @from.date, "12 March 2027") { ui.focus("Leave at") }
    if field("Leave at", edit @from.hour, "a whole hour: 19:00 or 7pm") { ui.focus("Back on") }
    if field("Back on", edit @until.date, "14 March 2027") { ui.focus("Back at") }
    if field("Back at", edit @until.hour, "18:00 or 6pm") {
      is_done = @submit(edit state) catch mistake {
        @problem = mistake.point_out()
        false
      }
    }

    ui.label(@problem, style: styles.problem)
    ui.label("Enter goes to the next field, and saves at the last.", style: styles.muted)
    if ui.is_pressed(:escape, help: "cancel") { is_done = true }
    ui.key_help()
  })

  if @unconfirmed is some(waiting) { @confirm(waiting, edit state) } else { is_done }
}

// Asks on top of the form, which stays as it was typed. Returns true once the trip has been added.
fn TripForm.confirm(edit self, waiting: Unconfirmed, edit state: Board) -> Bool {
  question = "Add {lane_name(state.house, @person)}'s trip\n{waiting.trip.describe()}?"
  answer = Confirmation.addition.ask(question, waiting.warning) else return false
  if answer is :yes { @add(waiting.trip, edit state) } else { @unconfirmed = none }
  answer is :yes
}

fn End.parse(self, date_field: Str, hour_field: Str) -> DatedHour {
  date = schedule_text.parse_date(@date) catch problem {
    message = match problem {
      :unreadable => "Give a date with its year, such as 12 March 2027."
      :no_such_day => "There's no such date as {@date.trim()}."
    }

    fail Mistake { field: date_field, message }
  }

  if schedule_text.parse_clock(@hour) is some(minute) and minute % 60 == 0 {
    return trips.dated_hour(date, minute / 60)
  }

  fail Mistake { field: hour_field, message: "Give a whole hour, such as 19:00 or 7pm." }
}

// Returns true if the trip was added, and false if it has to be asked about first.
fn TripForm.submit(edit self, edit state: Board) -> Bool {
  from = @from.parse("Leave on", "Leave at")
  until = @until.parse("Back on", "Back at")
  if until <= from {
    fail Mistake { field: "Back on", message: "A trip has to end after it starts." }
  }

  trip = Trip { from, until }
  if ending_covers(state.house, (edit after) => after.add_trip(@person, trip)) is some(warning) {
    (@unconfirmed, @problem) = (Unconfirmed { trip, warning }, "")
    return false
  }

  @add(trip, edit state)
  true
}

fn TripForm.add(self, trip: Trip, edit state: Board) {
  notice = "{lane_name(state.house, @person)} is away {trip.describe()}."
  state.change(notice, (edit house) => house.add_trip(@person, trip))
}
