import ./routine { Card, Routine }

// Reads cards as jugglers write them, such as "5340".
pub fn cards_of(digits: Str) -> List<Card> { digits.bytes.map(digit => Card(Int(digit) - 48)) }

pub fn routine_of(digits: Str) -> Routine {
  var laid = Routine.new()
  for card in cards_of(digits) { laid.lay(card) }
  laid
}

// Makes a routine in which each choice picks one of the cards that are safe at that point.
pub fn routine_from(choices: [u8]) -> Routine {
  var laid = Routine.new()
  for choice in choices {
    safe = cards_of("0123456789").filter(card => laid.hazard(card) is none)
    laid.lay(safe[choice % safe.size])
  }

  laid
}
