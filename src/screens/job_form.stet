// The form for a chore, or for the planning or shopping under one.
import extra/term_ui as ui
import ../chores { Card, Chore, ChoreId, Job, Kind }
import ../names
import ../schedule_text
import ../week { Schedule }
import ./board { Board }
import ./fields { Mistake, field }
import ./styles

pub type Target = new_chore | nested(ChoreId, Kind) | existing(Card)

pub type JobForm {
  target: Target,
  title: Text = "",
  days: Text = "",
  start: Text = "",
  minutes: Text = "",
  problem: Text = "",
}

pub fn JobForm.new(target: Target, state: Board) -> JobForm {
  :existing(card) = target else return JobForm { target }
  job = state.house.job_at(card)
  JobForm {
    target,
    title: job.title,
    days: schedule_text.days_text(job.schedule.days),
    start: week.clock_text(job.schedule.start),
    minutes: "{job.schedule.minutes}",
  }
}

// Returns true when the form is finished with.
pub fn JobForm.show(edit self, edit state: Board) -> Bool {
  heading: Text = match @target {
    :new_chore => "New chore"
    :nested(id, kind) => "New {kind.name} for {state.house.chore(id).title()}"
    :existing(_) => "Edit the job"
  }

  var is_done = false
  ui.dialog("job", heading, width: :fixed(60), () => {
    if field("Name", edit @title) { ui.focus("Days") }
    if field("Days", edit @days, "daily, mon-fri, or tue sat") { ui.focus("Starts") }
    if field("Starts", edit @start, "6:30, 19:00 or 7pm") { ui.focus("Minutes") }
    if field("Minutes", edit @minutes, "each time it's done") {
      is_done = true
      @submit(edit state) catch mistake { (@problem, is_done) = (mistake.point_out(), false) }
    }

    ui.label(@problem, style: styles.problem)
    ui.label("Enter goes to the next field, and saves at the last.", style: styles.muted)
    if ui.is_pressed(:escape, help: "cancel") { is_done = true }
    ui.key_help()
  })

  is_done
}

fn JobForm.schedule(self) -> Schedule {
  days = schedule_text.parse_days(@days)
    else fail Mistake { field: "Days", message: "Give days such as daily, mon-fri, or tue sat." }
  start = schedule_text.parse_clock(@start)
    else fail Mistake { field: "Starts", message: "Give a time such as 6:30, 19:00 or 7pm." }
  minutes = schedule_text.parse_minutes(@minutes)
    else fail Mistake { field: "Minutes", message: "Give a number of minutes from 1 to 1440." }
  Schedule { days, start, minutes }
}

fn JobForm.submit(self, edit state: Board) {
  title = names.parse(@title) else fail Mistake { field: "Name", message: "Give the job a name." }
  schedule = @schedule()
  match @target {
    :new_chore => {
      id = state.house.add_chore(Chore { jobs: [Job(:doing, title, schedule)] })
      state.select(Card { chore: id, job: 0 })
    }
    :nested(id, kind) => {
      var chore = copy state.house.chore(id)
      chore.jobs.push(Job(kind, title, schedule))
      state.update_chore(Card { chore: id, job: chore.jobs.size - 1 }, chore)
    }
    :existing(card) => {
      var chore = copy state.house.chore(card.chore)
      chore.jobs[card.job].title = title
      chore.jobs[card.job].schedule = schedule
      state.update_chore(card, chore)
    }
  }
}
