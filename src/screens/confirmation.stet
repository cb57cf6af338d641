// The dialog that asks for a yes before a change that can't be undone.
import extra/term_ui as ui
import ./styles

// `yes` and `no` are what the key help calls each answer.
pub table Confirmation | title: Str | width: Size | yes: Str | no: Str {
  addition             | "Add?"     | 64          | "add"    | "back"
  removal              | "Remove?"  | 50          | "remove" | "keep"
}

pub type Answer = yes | no

// Returns none until the question has been answered. Only y is a yes.
pub fn Confirmation.ask(self, question: Str, warning: Text?) -> Answer? {
  var answer: Answer? = none
  ui.dialog(@name, @title, width: :fixed(@width), gap: 1, () => {
    ui.text(question)
    if warning is some(text) { ui.text(text, style: styles.warning) }
    if ui.is_pressed(:char('y'), help: @yes) { answer = :yes }
    if ui.is_pressed(:escape, help: @no) or ui.is_pressed(:char('n')) { answer = :no }
    ui.key_help()
  })

  answer
}
