// What the screens share in listing their keys and reading them.
import extra/term_ui as ui
import ./look
import ./routine { Card }

// The last line of every screen.
pub fn key_line(keys: Str) { ui.label("{keys}  q quit", style: look.faint) }

pub fn is_digit_pressed(digit: Card) -> Bool { ui.is_pressed(:char(Char(u8('0' + digit)))) }

// Some terminals send it as Ctrl-H.
pub fn is_backspace_pressed() -> Bool {
  ui.is_pressed(:backspace) or ui.is_pressed(:char('h'), mods: :ctrl)
}
