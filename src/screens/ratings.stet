// The private screen on which one person rates the jobs.
import extra/term_ui as ui
import ../chores { Rating }
import ../household { Household }
import ../people { PersonId }
import ../privacy { Access }
import ../schedule_text
import ./pin_form { PinForm }
import ./styles

// The screen closes by itself if its person walks away from it.
const idle_time = 2m

const columns = [
  ui.TableColumn { title: "Job" },
  ui.TableColumn { title: "When" },
  ui.TableColumn { title: "Rating", width: :fixed(13) },
]

table feeling(rating: Rating) -> Str {
  1 => "enjoy it"
  2 => "don't mind"
  3 => "so-so"
  4 => "dislike it"
  5 => "dread it"
}

pub type Ratings {
  person: PersonId,
  lock: PinForm,
  access: Access? = none,
  selected: Size = 0,
  // When the PIN was given, or the cursor last moved.
  last_used: Moment = Moment.epoch(),
}

pub fn Ratings.new(person: PersonId, house: Household) -> Ratings {
  Ratings { person, lock: PinForm(person, house) }
}

// Returns true when the screen is finished with.
pub fn Ratings.show(edit self, edit house: Household) -> Bool {
  title = "{house.person(@person).name}'s ratings"
  var is_done = false
  if @access is some(access) {
    if @is_abandoned() { return true }
    ui.dialog("ratings", title, width: :fill, height: :fill, gap: 1, () => {
      row_before = @selected
      @rate_jobs(access, edit house)
      if @selected != row_before { @last_used = Clock.now() }
      if ui.is_pressed(:escape, help: "done") or ui.is_pressed(:enter) { is_done = true }
      ui.key_help()
    })
  } else {
    ui.dialog("pin", title, width: :fixed(56), () => {
      if @lock.show(edit house) is some(access) { (@access, @last_used) = (access, Clock.now()) }
      is_done = ui.is_pressed(:escape, help: "cancel")
      ui.key_help()
    })
  }

  is_done
}

// A timer stops while the program is suspended or the computer sleeps, and the clock can be set
// back. So this asks both.
fn Ratings.is_abandoned(self) -> Bool {
  _ = ui.every("look at the clock", 1s)
  ui.after("idle at {@selected}", idle_time) or Clock.now() - @last_used >= idle_time
}

fn Ratings.rate_jobs(edit self, access: Access, edit house: Household) {
  rows = house.cards(house.chores.keys())
  if rows.is_empty() { return ui.text("There are no chores to rate yet.") }
  ui.text("How does each job feel to you? Its length is already counted.")
  @selected = ui.table_list("jobs", columns, rows.size, @selected, (row, column) => {
    job = house.job_at(rows[row])
    if column == 0 {
      ui.label("{if rows[row].job == 0 { "" } else { "  " }}{job.label()}")
    } else if column == 1 {
      ui.label(schedule_text.full_text(job.schedule))
    } else if access.rating(job) is some(rating) {
      ui.label("{rating} {feeling(rating)}")
    } else {
      ui.label("not rated", style: styles.warning)
    }
  })

  for rating in 1..=5 {
    if ui.is_pressed(:char(Char('0' + u8(rating))), help: feeling(rating)) {
      house.rate(access.person, rows[@selected], rating)
      @selected = min(@selected + 1, rows.size - 1)
    }
  }
}
