// Draws the player's cards, and says why one can't be laid.
import extra/tui { Frame, Style }
import ./act { Act, Refusal }
import ./look
import ./routine { Card, highest_card, long_flight }

const card_width = 6

pub const width = card_width * (highest_card + 1)
pub const height = 4

// The faces of the safe cards are the only thing in a show that's drawn in reverse video.
pub fn draw(edit frame: Frame, act: Act, picked: Card?) {
  safe = act.safe_cards()
  lit = Style {
    color: if act.routine.on_foot() is some(prop) { look.color_of(prop) } else { :usual },
  }

  for card in 0..=highest_card {
    column = card * card_width
    count = if act.held(card) is some(held) { "×{held}" } else { "" }
    line = if picked == card { "━" } else { "─" }
    foot = "{count}{line.repeat(3 - count.char_count())}"
    outline = if picked == card {
      ["┏━━━┓", "┃   ┃", "┗{foot}┛"]
    } else {
      ["╭───╮", "│   │", "╰{foot}╯"]
    }

    is_safe = safe.has(card)
    for row, text in outline {
      frame.put(column, row, text, if is_safe { lit } else { look.faint })
    }

    face = if is_safe { Style { ..lit, reverse: true, bold: true } } else { look.faint }
    frame.put(column + 1, 1, " {card} ", face)
    if picked == card { frame.put(column + 2, 3, "▲", lit) }
    if act.refusal(card) is some(refusal) { frame.put(column, 3, caption(refusal), look.faint) }
  }
}

table caption(refusal: Refusal) -> Str {
  :unsafe(:drop)            => "drop"
  :unsafe(:too_short)       => "short"
  :unsafe(:same_foot)       => "even"
  :unsafe(:collision(_))    => "clash"
  :unsafe(:nothing_to_kick) => ""
  :not_held or :strip_full  => ""
}

pub fn explain(act: Act, card: Card, refusal: Refusal) -> Text {
  a_card = if card == 8 { "An 8" } else { "A {card}" }
  match refusal {
    :strip_full => "The strip is full."
    :not_held => "You have no {card} left."
    :unsafe(:nothing_to_kick) => "There's nothing to kick on this beat, so lay a 0."
    :unsafe(:drop) => "She can't rest now, or she'd drop it."
    :unsafe(:too_short) => "The table needs a flight of {long_flight} or more."
    :unsafe(:same_foot) => "{a_card} would bring the barrel back to the same foot."
    :unsafe(:collision(other)) =>
      "{a_card} would land on beat {act.routine.beat() + card + 1}, and so does the {other.name}."
  }
}
