// A trick is a pattern of cards that goes round and round, so it has no first card.
import ./routine { Card }

// The cards are kept in the order that reads as the largest number, which is how jugglers write
// them.
pub type Trick { pub readonly cards: List<Card> }
  claim @cards.size > 0
  claim every start in 0..@cards.size { not @cards < turned(@cards, start) }

pub Trick is Shown {
  fn text(self) -> Text { @cards.map(card => "{card}").join("") }
}

pub Trick is StandIn {
  fn stand_in(self) -> List<Card> { copy @cards }

  fn from_stand_in(take cards: List<Card>) -> Trick? {
    if cards.is_empty() { none } else { Trick.of(cards) }
  }
}

pub spec fn turned(pattern: [Int], start: Int) -> [Int] {
  if 0 <= start <= pattern.size { pattern[start..] + pattern[..start] } else { pattern }
}

// `pattern` has the cards of `other` in the same order, begun on any one of them.
pub spec fn is_turn_of(pattern: [Int], other: [Int]) -> Bool {
  any start in 0..other.size { pattern == turned(other, start) }
}

pub fn starting_at(pattern: [Card], start: Size) -> List<Card> {
  require start < pattern.size
  claim result == turned(pattern, start)

  pattern[start..] + pattern[..start]
}

pub fn Trick.of(pattern: [Card]) -> Trick {
  require pattern.size > 0
  claim any start in 0..pattern.size { result.cards == turned(pattern, start) }
  claim every start in 0..pattern.size { not result.cards < turned(pattern, start) }

  var largest = starting_at(pattern, 0)
  for start in 1..pattern.size {
    candidate = starting_at(pattern, start)
    if largest < candidate { largest = candidate }
  }

  // A turn of the largest is a turn of the pattern too, so it's no larger.
  prove is_turn_of(largest, pattern)
  prove every start in 0..largest.size { not largest < turned(largest, start) } by {
    turn_twice(turned(largest, start), largest, pattern)
  }

  Trick { cards: largest }
}

// A pattern is the same trick whichever of its cards it starts on.
pub proof fn same_trick_wherever_it_starts(pattern: [Card], start: Size) {
  require start < pattern.size
  claim Trick.of(starting_at(pattern, start)) == Trick.of(pattern)

  // The two patterns have the same turns, so each one's largest is a turn of the other too.
  size = pattern.size
  shifted = turned(pattern, start)
  prove every k in 0..size {
    turned(shifted, k) == turned(pattern, wrapped(start + k, size))
  }

  prove every k in 0..size {
    turned(pattern, k) == turned(shifted, wrapped(k + size - start, size))
  }
}

// A pattern is taken for a trick exactly when it's that trick's cards, begun on any one of them.
pub proof fn a_pattern_names_one_trick(pattern: [Card], trick: Trick) {
  require pattern.size > 0
  claim (Trick.of(pattern) == trick) == is_turn_of(pattern, trick.cards)

  named = Trick.of(pattern)
  if is_turn_of(pattern, trick.cards) {
    turn_twice(named.cards, pattern, trick.cards)
    turn_back(named.cards, trick.cards)
  }
}

pub proof fn turn_back(pattern: [Int], other: [Int]) {
  require is_turn_of(pattern, other)
  claim is_turn_of(other, pattern)

  prove every k in 0..other.size {
    turned(turned(other, k), wrapped(other.size - k, other.size)) == other
  }
}

pub proof fn turn_twice(first: [Int], second: [Int], third: [Int]) {
  require is_turn_of(first, second), is_turn_of(second, third)
  claim is_turn_of(first, third)

  prove every j in 0..third.size, k in 0..third.size {
    turned(turned(third, j), k) == turned(third, wrapped(j + k, third.size))
  }
}

spec fn wrapped(start: Int, size: Int) -> Int {
  if start < size { start } else { start - size }
}
