// The styles that the screens share.
import extra/tui { Color, Style }
import ../people { PersonId }

pub const heading = Style { bold: true }
pub const muted = Style { dim: true }
pub const warning = Style { color: :yellow, bold: true }
pub const problem = Style { color: :red, bold: true }

// These can be read on both light and dark backgrounds.
const person_colors: [u8; 8] = [37, 168, 71, 69, 173, 134, 31, 137]

pub fn lane_color(owner: PersonId?) -> Color {
  id = owner else return :yellow
  :numbered(person_colors[Int(id).floor_mod(person_colors.size)])
}
