// The whole screen: the board, its keys, and any dialog that's open over it.
import time { Date }
import extra/term_ui as ui
import ../chores { Card }
import ../household { Household }
import ../people { PersonId }
import ./board { Board }
import ./board_view
import ./help
import ./hours_form { HoursForm }
import ./job_form { JobForm }
import ./name_form { NameForm }
import ./offers { Offers }
import ./ratings { Ratings }
import ./removal { Removal }
import ./styles
import ./trip_form { TripForm }
import ./trip_list { TripList }
import ./week_sheet { WeekSheet }

pub type Dialog =
  | job(JobForm)
  | name(NameForm)
  | hours(HoursForm)
  | trips(TripList)
  | trip(TripForm)
  | removal(Removal)
  | ratings(Ratings)
  | offers(Offers)
  | week(WeekSheet)
  | help

pub data App {
  board: Board,
  dialog: Dialog? = none,
  // The screens use no files, so they leave these two requests for session.stet to carry out.
  week_to_save: Date? = none,
  wants_to_quit: Bool = false,
}

pub fn App.new(take house: Household) -> App { App { board: Board(house) } }

// session.stet calls this at Ctrl-Z. It closes the form for the ratings' PIN too.
pub fn App.close_ratings(edit self) {
  if @dialog is some(:ratings(_)) { @dialog = none }
}

pub fn App.show(edit self, today: Date, save_problem: Text?) {
  ui.intercept_keys(_ => {
    // A notice stays until the next key.
    @board.notice.clear()
    false
  })

  ui.row(gap: 2, padding: (1, 0), () => {
    ui.label("Household Chore Lanes", style: styles.heading)
    ui.label(
      "load = minutes a week × its owner's rating",
      style: styles.muted,
      align: :right,
      width: :fill,
    )
  })

  board_view.show(@board, today)
  if ui.is_pressed(:left) { @board.move_right(-1) }
  if ui.is_pressed(:right) { @board.move_right(1) }
  if @board.carried is none { @board_keys(today) } else { @carrying_keys() }
  if @dialog is none { ui.key_help() } else { ui.label("") }

  var problem_to_show = save_problem
  @show_dialog(today, edit problem_to_show)
  if problem_to_show is some(message) { @show_problem(message) }
}

// A dialog may fill the screen, so the message then goes on top of it.
fn App.show_problem(self, message: Str) {
  if @dialog is none { return ui.text(message, style: styles.problem) }
  ui.overlay(:bottom_left, width: :fill, () => ui.text(message, style: styles.problem))
}

// A dialog that makes room for a failed save's message takes it, and shows it itself.
fn App.show_dialog(edit self, today: Date, edit problem_to_show: Text?) {
  edit open = @dialog else return
  is_done = match edit open {
    :job(form) => form.show(edit @board)
    :name(form) => form.show(edit @board)
    :hours(form) => form.show(edit @board)
    :trips(list) => {
      request = list.show(@board.house) else return
      return @follow_up(list.person, request)
    }
    :trip(form) => form.show(edit @board)
    :removal(question) => question.show(edit @board)
    :ratings(screen) => screen.show(edit @board.house)
    :offers(screen) => screen.show(edit @board, today, problem_to_show.take())
    :week(sheet) => sheet.show(edit @board, today, edit @week_to_save)
    :help => help.show()
  }

  if is_done { @dialog = none }
}

fn App.follow_up(edit self, person: PersonId, request: trip_list.Request) {
  @dialog = match request {
    :add => :trip(TripForm(person))
    :remove(at) => :removal(Removal(:trip(person, at), @board.house))
    :close => none
  }
}

fn App.carrying_keys(edit self) {
  if ui.is_pressed(:char(' '), help: "put it here") or ui.is_pressed(:enter) { @board.put_down() }
  if ui.is_pressed(:escape, help: "put it back") { @board.put_back() }
}

fn App.board_keys(edit self, today: Date) {
  if ui.is_pressed(:up) { @board.move_down(-1) }
  if ui.is_pressed(:down) { @board.move_down(1) }
  if ui.is_pressed(:char(' '), help: "move") { @board.pick_up() }
  if ui.is_pressed(:char('u')) { @board.undo() }
  if ui.is_pressed(:char('c'), help: "chore") { @dialog = :job(JobForm(:new_chore, @board)) }
  if ui.is_pressed(:char('a')) { @dialog = :name(NameForm(none, @board)) }
  if @board.current_lane().owner is some(person) { @person_keys(person) }
  if @board.card() is some(card) { @card_keys(card) }
  if ui.is_pressed(:char('t'), help: "trades") { @dialog = :offers(Offers(@board.house)) }
  if ui.is_pressed(:char('w'), help: "week") { @dialog = :week(WeekSheet(today, @board.house)) }
  if ui.is_pressed(:char('?'), help: "all keys") { @dialog = :help }
  if ui.is_pressed(:char('q'), help: "quit") { @wants_to_quit = true }
}

fn App.card_keys(edit self, card: Card) {
  if ui.is_pressed(:char('x')) { @dialog = :removal(Removal(:job(card), @board.house)) }
  if ui.is_pressed(:char('e')) { @dialog = :job(JobForm(:existing(card), @board)) }
  if ui.is_pressed(:char('p')) {
    @dialog = :job(JobForm(:nested(card.chore, :planning), @board))
  }

  if ui.is_pressed(:char('s')) {
    @dialog = :job(JobForm(:nested(card.chore, :shopping), @board))
  }
}

fn App.person_keys(edit self, person: PersonId) {
  if ui.is_pressed(:char('h'), help: "hours") { @dialog = :hours(HoursForm(person, @board)) }
  if ui.is_pressed(:char('r'), help: "rate") { @dialog = :ratings(Ratings(person, @board.house)) }
  if ui.is_pressed(:char('o')) { @dialog = :trips(TripList(person)) }
  if ui.is_pressed(:char('n')) { @dialog = :name(NameForm(person, @board)) }
  if ui.is_pressed(:char('X')) { @dialog = :removal(Removal(:person(person), @board.house)) }
}
