// The form that adds a trip.
import extra/term_ui as ui
import ../people { PersonId }
import ../schedule_text
import ../trips { DatedHour, Trip }
import ./board { Board }
import ./fields { Mistake, field }
import ./styles

// What's been typed for one end of the trip.
data End { date: Text = "", hour: Text = "" }

pub type TripForm { person: PersonId, from: End = End {}, until: End = End {}, problem: Text = "" }

pub fn TripForm.new(person: PersonId) -> TripForm { TripForm { person } }

// Returns true when the form is finished with.
pub fn TripForm.show(edit self, edit state: Board) -> Bool {
  var is_done = false
  ui.dialog("trip", "New trip for {state.lane_name(@person)}", width: :fixed(60), () => {
    if field("Leave on", edit @from.date, "12 March 2027") { ui.focus("Leave at") }
    if field("Leave at", edit @from.hour, "a whole hour: 19:00 or 7pm") { ui.focus("Back on") }
    if field("Back on", edit @until.date, "14 March 2027") { ui.focus("Back at") }
    if field("Back at", edit @until.hour, "18:00 or 6pm") {
      is_done = true
      @submit(edit state) catch mistake { (@problem, is_done) = (mistake.point_out(), false) }
    }

    ui.label(@problem, style: styles.problem)
    ui.label("Enter goes to the next field, and saves at the last.", style: styles.muted)
    if ui.is_pressed(:escape, help: "cancel") { is_done = true }
    ui.key_help()
  })

  is_done
}

fn End.parse(self, date_field: Str, hour_field: Str) -> DatedHour {
  date = schedule_text.parse_date(@date) catch problem {
    message = match problem {
      :unreadable => "Give a date with its year, such as 12 March 2027."
      :no_such_day => "There's no such date as {@date.trim()}."
    }

    fail Mistake { field: date_field, message }
  }

  if schedule_text.parse_clock(@hour) is some(minute) and minute % 60 == 0 {
    return trips.dated_hour(date, minute / 60)
  }

  fail Mistake { field: hour_field, message: "Give a whole hour, such as 19:00 or 7pm." }
}

fn TripForm.submit(self, edit state: Board) {
  from = @from.parse("Leave on", "Leave at")
  until = @until.parse("Back on", "Back at")
  if until <= from {
    fail Mistake { field: "Back on", message: "A trip has to end after it starts." }
  }

  trip = Trip { from, until }
  state.house.add_trip(@person, trip)
  state.notice = "{state.lane_name(@person)} is away {trip.describe()}."
}
