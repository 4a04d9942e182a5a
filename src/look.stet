// The colors and marks that all of the screens share. Each object has a mark as well as a color, so
// the game can be played with no colors.
import extra/tui { Color, Style }
import ./routine { Prop }

pub const plain = Style {}
pub const faint = Style { dim: true }
pub const strong = Style { bold: true }
pub const success = Style { color: :green }
pub const warning = Style { color: :red }

pub table color_of(prop: Prop) -> Color {
  :barrel => :yellow
  :ball   => :magenta
  :table  => :cyan
}

pub table mark_of(prop: Prop) -> Str {
  :barrel => "▥"
  :ball   => "●"
  :table  => "╥"
}
