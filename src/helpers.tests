import ./act { Act, Hand }
import ./routine { Card, Routine }
import ./show { Show }
import ./trick { Trick }

// Reads cards as jugglers write them, such as "5340".
pub fn cards_of(digits: Str) -> List<Card> { digits.bytes.map(digit => Card(Int(digit) - 48)) }

pub fn routine_of(digits: Str) -> Routine {
  var laid = Routine.new()
  for card in cards_of(digits) { laid.lay(card) }
  laid
}

// The throws that are safe next, whatever is in the hand.
pub fn safe_throws(routine: Routine) -> List<Card> {
  cards_of("0123456789").filter(card => routine.hazard(card) is none)
}

// Makes a routine in which each choice picks one of the cards that are safe at that point.
pub fn routine_from(choices: [u8]) -> Routine {
  var laid = Routine.new()
  for choice in choices {
    safe = safe_throws(laid)
    laid.lay(safe[choice % safe.size])
  }

  laid
}

pub fn trick_of(digits: Str) -> Trick { Trick.of(cards_of(digits)) }

pub fn hand_of(cards: [Card]) -> Hand {
  var hand: Hand = [0; 10]
  for card in cards { hand[card] += 1 }
  hand
}

// Makes an act with this hand, in which the cards of `laid` have been played.
pub fn act_of(beats: Size, hand: Str, requests: [Str] = [], laid: Str = "") -> Act {
  act = Act.new(beats, hand_of(cards_of(hand)), requests.map(digits => trick_of(digits)))
  act.after(cards_of(laid)) else panic("{laid} can't be laid")
}

// Makes one move, which is most often to lay one of the safe cards. It does nothing at the curtain.
pub fn make_move(edit show: Show, choice: u8) {
  if show.scene is :curtain { return }
  safe = show.act.safe_cards()
  match choice % 10 {
    0 => bow(edit show)
    1 | 2 => show.ask_for_hint()
    3 | 4 => show.take_back()
    else => if not safe.is_empty() { show.lay(safe[choice / 10 % safe.size]) }
  }
}

pub fn bow(edit show: Show) {
  show.perform()
  show.take_bow()
}
