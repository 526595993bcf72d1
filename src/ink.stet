// The size of a screen, and the styles that the screens share. Color is never the only sign of
// something, since a terminal may have none.
import extra/tui { Style }

pub const columns = 80
pub const rows = 24

pub const plain = Style {}
pub const faint = Style { dim: true }
pub const strong = Style { bold: true }
pub const gold = Style { color: :yellow, bold: true }
pub const good = Style { color: :green }
pub const bad = Style { color: :red, bold: true }
pub const learning = Style { color: :cyan, bold: true }
pub const helping = Style { color: :magenta, bold: true }
pub const market = Style { color: :yellow }

pub fn signed(number: Int) -> Text {
  if number > 0 { "+{number}" } else { "{number}" }
}

const most_named = 3

// Gives the first few names, and counts the rest.
pub fn first_few(names: [Text]) -> Text {
  others = if names.size > most_named { " and {names.size - most_named} more" } else { "" }
  "{names.first_items(most_named).join(", ")}{others}"
}
