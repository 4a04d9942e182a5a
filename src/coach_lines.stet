// All that the coach says, in the words that the card table shows.
import ./board
import ./coach { Warning }
import ./hand
import ./ways { Way }

pub const no_way = "The coach sees no way from here. Take some cards back."
pub const nothing_to_hint = "Every request is met. Now show them a trick of your own."

pub table warning(kind: Warning) -> Str {
  :cannot_meet_all  => "The requests can't all be met from here."
  :may_cost_another => "The coach's way may cost another request."
}

pub fn ready(way: Way) -> Text { way_line("A request is ready. For", way) }

pub fn hint(way: Way) -> Text { way_line("Coach: for", way) }

// If the line would be wider than the hand, the trick goes by its number alone.
fn way_line(opening: Str, way: Way) -> Text {
  cards = board.digits(way.cards)
  named = "{opening} {board.title(way.request)}, lay {cards}."
  if named.char_count() <= hand.width { named } else { "{opening} {way.request}, lay {cards}." }
}
