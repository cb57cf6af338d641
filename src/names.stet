// What people and jobs are called.
import unicode

pub type Name = Text where not it.is_empty()

// A name has to fit on one line of the week's list, so it can't hold control characters.
pub fn parse(typed: Str) -> Name? {
  trimmed = unicode.trim(typed)
  if trimmed.chars.any(char => char.is_unsafe_to_print()) { return none }
  Name.of(trimmed)
}

expect parse("  అమ్మమ్మ ") == "అమ్మమ్మ"
expect parse("ఫ్రిజ్\u{200c}లో") is not none  // Telugu and Urdu need the zero-width non-joiner.
expect parse(" \u{a0}") is none
expect parse("two\nlines") is none
expect parse("\x1b[2J") is none
