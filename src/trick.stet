// A trick is a pattern of cards that goes round and round, so it has no first card.
import ./routine { Card }

// The cards are kept in the order that reads as the largest number, which is how jugglers write
// them.
pub type Trick { pub readonly cards: List<Card> }
  claim @cards.size > 0

pub Trick is Shown {
  fn text(self) -> Text { @cards.map(card => "{card}").join("") }
}

spec fn turned(pattern: [Int], start: Int) -> [Int] {
  if 0 <= start <= pattern.size { pattern[start..] + pattern[..start] } else { pattern }
}

pub fn starting_at(pattern: [Card], start: Size) -> List<Card> {
  require start < pattern.size
  claim result == turned(pattern, start)

  pattern[start..] + pattern[..start]
}

pub fn Trick.of(pattern: [Card]) -> Trick {
  require pattern.size > 0
  claim any start in 0..pattern.size { result.cards == turned(pattern, start) }
  claim every start in 0..pattern.size { not result.cards < turned(pattern, start) }

  var largest = starting_at(pattern, 0)
  for start in 1..pattern.size {
    candidate = starting_at(pattern, start)
    if largest < candidate { largest = candidate }
  }

  Trick { cards: largest }
}

// A pattern is the same trick whichever of its cards it starts on.
pub proof fn same_trick_wherever_it_starts(pattern: [Card], start: Size) {
  require start < pattern.size
  claim Trick.of(starting_at(pattern, start)) == Trick.of(pattern)

  // The two patterns have the same turns, so each one's largest is a turn of the other too.
  size = pattern.size
  shifted = turned(pattern, start)
  prove every k in 0..size {
    turned(shifted, k) == turned(pattern, wrapped(start + k, size))
  }

  prove every k in 0..size {
    turned(pattern, k) == turned(shifted, wrapped(k + size - start, size))
  }
}

spec fn wrapped(start: Int, size: Int) -> Int {
  if start < size { start } else { start - size }
}
