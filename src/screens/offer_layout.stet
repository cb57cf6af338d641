// Wraps a trade into rows before it's drawn, so that the list can tell whether all of it is in
// view.
import extra/tui { Run, Style }
import ./styles

// The column of names grows to fit them, up to this width. A longer one wraps.
const max_name_width = 24
const min_name_width = 12
const min_text_width = 30
const margin = "  "

pub type Row = List<Run>

// One person's part in a trade. `text` says what they give and take.
pub data Share { name: Text, text: Text, is_lighter: Bool }

fn Share.effect(self) -> Str {
  if @is_lighter { "lighter" } else { "no change" }
}

pub fn rows(heading: Str, shares: [Share], warnings: [Text], width: Size) -> List<Row> {
  wrapped([Run { text: heading, style: styles.heading }], width)
    + (as_table(shares, width) else shares.flat_map(share => as_paragraph(share, width)))
    + warnings.flat_map(
      text => wrapped([Run { text: "{margin}{text}", style: styles.warning }], width)
    )
}

fn wrapped(runs: [Run], width: Size) -> List<Row> {
  var lines = tui.wrap(runs, width)
  for edit line in lines {
    // Blanks may pass the edge, and a name can have any kind.
    edit run = line.last() else continue
    while run.text.char_list().last() is some(char) and char.is_space() { _ = run.text.pop() }
  }

  lines
}

fn as_paragraph(share: Share, width: Size) -> List<Row> {
  effect = Run { text: "({share.effect()})", style: Style { bold: share.is_lighter } }
  wrapped([Run { text: "{margin}{share.name} {share.text} " }, effect], width)
}

// Returns none if the columns would be cramped, or would split a word.
fn as_table(shares: [Share], width: Size) -> List<Row>? {
  longest = try shares.map(share => tui.display_width(share.name)).max()
  name_width = longest.clamp(min_name_width, max_name_width)
  var table_rows = List<Row>()
  for share in shares {
    text_width = width - 2 * margin.size - name_width - share.effect().size - 2
    if text_width < min_text_width { return none }
    names = try cells(share.name, name_width)
    texts = try cells(share.text, text_width)
    for at in 0..max(names.size, texts.size) {
      name = names.get(at) else " ".repeat(name_width)
      var row: Row = [Run { text: "{margin}{name} {texts.get(at) else ""} " }]
      if at == 0 {
        row.push(Run { text: share.effect(), style: Style { bold: share.is_lighter } })
      }

      table_rows.push(row)
    }
  }

  table_rows
}

// Wraps the text into cells of just this width, unless one of its words is wider.
fn cells(text: Str, width: Size) -> List<Text>? {
  if text.words().any(word => tui.display_width(word) > width) { return none }
  wrapped([Run { text }], width).map(line => {
    cell = line.map(run => run.text).join("")
    "{cell}{" ".repeat(width - tui.display_width(cell))}"
  })
}
