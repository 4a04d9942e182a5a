// Finds the repeating passages in a routine.
import ./routine { Card }
import ./trick { Trick, starting_at }

const shortest_passage = 4

// The beats from `start` up to `end`, on which one trick goes round and round.
pub data Passage { start: Size, end: Size, trick: Trick }

// A pattern has to go round twice to count. A single card has to come four times, since pairs turn
// up by accident.
pub fn beats_to_count(period: Size) -> Size { max(2 * period, shortest_passage) }

// Returns the passages, from the shortest pattern to the longest. Each reaches as far as it can in
// both directions, so it may end partway through its pattern, and it may overlap another.
pub fn find(cards: [Card]) -> List<Passage> {
  claim every passage in result { repeats(cards, passage) }

  var found = List<Passage>()
  for period in 1..=cards.size / 2 {
    for start in 0..cards.size - period {
      if passage_from(cards, start, period) is some(passage) { found.push(passage) }
    }
  }

  found
}

spec fn repeats(cards: [Int], passage: Passage) -> Bool {
  period = passage.trick.cards.size
  passage.start + max(2 * period, 4) <= passage.end <= cards.size
    and every beat in passage.start + period..passage.end { cards[beat] == cards[beat - period] }
}

fn passage_from(cards: [Card], start: Size, period: Size) -> Passage? {
  require period > 0, start + period <= cards.size
  claim if result is some(passage) { repeats(cards, passage) }

  began_earlier = start > 0 and cards[start - 1] == cards[start - 1 + period]
  if began_earlier { return none }

  var end = start + period
  while end < cards.size and cards[end] == cards[end - period] { end += 1 }

  pattern = cards[start..start + period]
  if end - start < beats_to_count(period) or not is_trick(pattern) { return none }
  Passage { start, end, trick: Trick.of(pattern) }
}

// Lying still isn't a trick, and 5151 is only 51 twice.
fn is_trick(pattern: [Card]) -> Bool {
  for start in 1..pattern.size {
    if starting_at(pattern, start) == pattern { return false }
  }

  pattern.any(card => card > 0)
}
