// The parts that the forms share.
import extra/term_ui as ui
import ./styles

// What's wrong with a form, and the title of the field where it can be mended.
pub data Mistake { field: Text, message: Text }

// Returns true when Enter is pressed in the field.
pub fn field(title: Str, edit value: Text, example: Str = "", is_masked: Bool = false) -> Bool {
  style = if ui.has_focus(title) { styles.heading } else { styles.muted }
  var is_entered = false
  ui.row(gap: 1, () => {
    ui.label(title, style: style, width: :fixed(8))
    is_entered = ui.text_input(title, edit value, placeholder: example, is_masked: is_masked)
  })

  is_entered
}

// Moves to the field that has the mistake, and returns what to say about it.
pub fn Mistake.point_out(self) -> Text {
  ui.focus(@field)
  @message
}
