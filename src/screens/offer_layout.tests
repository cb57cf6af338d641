import random

// Wide characters, joined ones, and blanks and marks where a row may or may not end.
const pieces: List<Text> = [
  " ",
  " ",
  "   ",
  "\u{3000}",
  "\u{2003}",
  "\u{a0}",
  "\u{200c}",
  "అమ్మమ్మ",
  "家务",
  "🧹",
  "e\u{301}",
  "-",
  "!",
  "(",
  "Dishes",
]

type Width = Int where 12 <= it <= 110

fn without_blanks(text: Str) -> List<Char> {
  text.char_list()
    .filter(char => char is not ' ' | '\u{a0}' | '\u{2003}' | '\u{3000}' | '(' | ')')
    .sorted()
}

test "whatever the names, no row is too wide and no letter is lost" (seed: u64, width: Width) {
  var dice = random.new(seed)
  texts = List.filled_by(4, _ => {
    "a{List.filled_by(dice.below(30), _ => pieces[dice.below(pieces.size)]).join("")}z"
  })

  share = Share { name: texts[1], text: texts[2], is_lighter: true }
  laid_out = rows(texts[0], [share], [texts[3]], width)
  expect laid_out.all(row => tui.row_width(row) <= width)
  expect without_blanks(laid_out.flat_map(row => row.map(run => run.text)).join(""))
    == without_blanks("{texts.join("")}lighter")
}

test "an unusual blank at the end of a full row doesn't pass the edge" {
  expect wrapped([Run { text: "Dishes\u{2003}Milk" }], 6).map(row => tui.row_width(row)) == [6, 4]
}
