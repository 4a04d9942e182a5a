// Finds the repeating passages in a routine.
part proofs/passages

import ./routine { Card }
import ./trick {
  Trick, a_pattern_names_one_trick, is_turn_of, starting_at, turn_back, turn_twice, turned,
}

const shortest_passage = 4

// The beats from `start` up to `end`, on which one trick goes round and round.
pub data Passage { start: Size, end: Size, trick: Trick }

// A pattern has to go round twice to count. A single card has to come four times, since pairs turn
// up by accident.
pub fn beats_to_count(period: Size) -> Size { max(2 * period, shortest_passage) }

// A pattern can be a trick if it has a throw, and isn't a shorter pattern repeated.
pub spec fn counts_as_trick(pattern: [Int]) -> Bool {
  (any card in pattern { card > 0 })
    and every start in 1..pattern.size { turned(pattern, start) != pattern }
}

// The beats from `start` up to `end` go round this trick, from any one of its cards, at least twice
// and for at least four beats.
pub spec fn performs(cards: [Int], trick: Trick, start: Int, end: Int) -> Bool {
  period = trick.cards.size
  0 <= start
    and start + max(2 * period, 4) <= end <= cards.size
    and counts_as_trick(trick.cards)
    and is_turn_of(cards[start..start + period], trick.cards)
    and every beat in start + period..end { cards[beat] == cards[beat - period] }
}

// The passage performs its trick, and neither of the beats beside it carries that on.
pub spec fn is_passage(cards: [Int], passage: Passage) -> Bool {
  (start, end, period) = (passage.start, passage.end, passage.trick.cards.size)
  performs(cards, passage.trick, start, end)
    and (start == 0 or cards[start - 1] != cards[start - 1 + period])
    and (end == cards.size or cards[end] != cards[end - period])
}

pub spec fn covers(passage: Passage, trick: Trick, start: Int, end: Int) -> Bool {
  passage.trick == trick and passage.start <= start and end <= passage.end
}

// Returns the passages, from the shortest pattern to the longest. Each reaches as far as it can in
// both directions, so it may end partway through its pattern, and it may overlap another.
pub fn find(cards: [Card]) -> List<Passage> {
  claim every passage in result { is_passage(cards, passage) }
  claim every passage: Passage {
    if is_passage(cards, passage) { result.has(passage) }
  }

  // Wherever a trick is performed, and from whichever card, it's found under its own name.
  claim every trick: Trick, start: Size, end: Size {
    if performs(cards, trick, start, end) {
      any passage in result { covers(passage, trick, start, end) }
    }
  } by {
    lies_in_a_passage(cards, trick, start, end)
  }

  var found = List<Passage>()
  for period in 1..=cards.size / 2 {
    for start in 0..cards.size - period {
      invariant every passage: Passage {
        if is_passage(cards, passage)
            and (passage.trick.cards.size, passage.start) < (period, start) {
          found.has(passage)
        }
      }

      if passage_from(cards, start, period) is some(passage) { found.push(passage) }
    }
  }

  found
}

fn passage_from(cards: [Card], start: Size, period: Size) -> Passage? {
  require period > 0, start + period <= cards.size
  claim if result is some(passage) { is_passage(cards, passage) }
  claim every passage: Passage {
    if is_passage(cards, passage)
        and passage.start == start
        and passage.trick.cards.size == period {
      result == passage
    }
  }

  began_earlier = start > 0 and cards[start - 1] == cards[start - 1 + period]
  if began_earlier { return none }

  var end = start + period
  while end < cards.size and cards[end] == cards[end - period] { end += 1 }

  pattern = cards[start..start + period]
  prove every trick: Trick {
    if is_turn_of(pattern, trick.cards) { counts_as_trick(pattern) == counts_as_trick(trick.cards) }
  } by {
    turns_count_alike(pattern, trick.cards)
  }

  if end - start < beats_to_count(period) or not is_trick(pattern) { return none }
  named = Trick.of(pattern)
  prove every trick: Trick { (named == trick) == is_turn_of(pattern, trick.cards) } by {
    a_pattern_names_one_trick(pattern, trick)
  }

  Passage { start, end, trick: named }
}

// Lying still isn't a trick, and 5151 is only 51 twice.
fn is_trick(pattern: [Card]) -> Bool {
  claim result == counts_as_trick(pattern)

  for start in 1..pattern.size {
    if starting_at(pattern, start) == pattern { return false }
  }

  pattern.any(card => card > 0)
}
