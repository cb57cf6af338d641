// The list of the board's keys.
import extra/term_ui as ui
import ./styles

const keys: [(Str, Str); 14] = [
  ("arrows", "go from lane to lane, and from job to job"),
  ("space", "pick a chore up, and put it down in another lane"),
  ("c", "add a chore"),
  ("p  s", "add planning or shopping under the selected chore"),
  ("e  x", "edit or remove the selected job"),
  ("a", "add a person"),
  ("h", "give the hours when this lane's person is home"),
  ("o", "list, add or remove this lane's person's trips"),
  ("r", "rate the jobs in private, as this lane's person"),
  ("n  X", "rename or remove this lane's person"),
  ("t", "find trades that leave nobody worse off"),
  ("u", "undo the last move or trade"),
  ("w", "see the week's list, arrange cover, and save it"),
  ("q", "quit (every change is saved as it's made)"),
]

// Returns true when the screen is finished with.
pub fn show() -> Bool {
  var is_done = false
  ui.dialog("help", "Keys", width: :fixed(64), gap: 1, () => {
    ui.column(
      () => for (key, meaning) in keys {
        ui.row(() => {
          ui.label(key, style: styles.heading, width: :fixed(8))
          ui.text(meaning)
        })
      }
    )
    ui.text("A load that ends in +? leaves out an unrated job.")
    is_done = ui.is_pressed(:escape, help: "back") or ui.is_pressed(:char('?'))
    ui.key_help()
  })

  is_done
}
