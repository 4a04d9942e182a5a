import ./act { Act, Hand }
import ./routine { Card, Routine }
import ./trick { Trick }

// Reads cards as jugglers write them, such as "5340".
pub fn cards_of(digits: Str) -> List<Card> { digits.bytes.map(digit => Card(Int(digit) - 48)) }

pub fn routine_of(digits: Str) -> Routine {
  var laid = Routine.new()
  for card in cards_of(digits) { laid.lay(card) }
  laid
}

// Makes a routine in which each choice picks one of the cards that are safe at that point.
pub fn routine_from(choices: [u8]) -> Routine {
  var laid = Routine.new()
  for choice in choices {
    safe = cards_of("0123456789").filter(card => laid.hazard(card) is none)
    laid.lay(safe[choice % safe.size])
  }

  laid
}

pub fn trick_of(digits: Str) -> Trick { Trick.of(cards_of(digits)) }

// Makes an act with this hand, in which the cards of `laid` have been played.
pub fn act_of(beats: Size, hand: Str, requests: [Str] = [], laid: Str = "") -> Act {
  var dealt: Hand = [0; 10]
  for card in cards_of(hand) { dealt[card] += 1 }
  act = Act.new(beats, dealt, requests.map(digits => trick_of(digits)))
  act.after(cards_of(laid)) else panic("{laid} can't be laid")
}
