// Lemmas for the claims about passages.
part of passages

// A performance grows into a passage, a beat at a time.
proof fn lies_in_a_passage(cards: [Card], trick: Trick, start: Size, end: Size) {
  require performs(cards, trick, start, end)
  decreases start + cards.size - end
  claim any passage: Passage {
    is_passage(cards, passage) and covers(passage, trick, start, end)
  }

  period = trick.cards.size
  if start > 0 and cards[start - 1] == cards[start - 1 + period] {
    (earlier, pattern) = (cards[start - 1..start - 1 + period], cards[start..start + period])
    prove earlier == turned(pattern, period - 1)
    turn_twice(earlier, pattern, trick.cards)
    lies_in_a_passage(cards, trick, start - 1, end)
  } else if end < cards.size and cards[end] == cards[end - period] {
    lies_in_a_passage(cards, trick, start, end + 1)
  } else {
    // It can't grow in either direction, so it's a passage already.
    prove is_passage(cards, Passage { start, end, trick })
  }
}

proof fn turns_count_alike(pattern: [Int], other: [Int]) {
  require is_turn_of(pattern, other)
  claim counts_as_trick(pattern) == counts_as_trick(other)

  turn_back(pattern, other)

  // If the pattern counts, so does the one that it's a turn of.
  prove every k in 0..other.size {
    if counts_as_trick(turned(other, k)) { counts_as_trick(other) }
  } by {
    counts_if_a_turn_does(other, k)
  }

  // The same holds the other way round, since each is a turn of the other.
  prove every k in 0..pattern.size {
    if counts_as_trick(turned(pattern, k)) { counts_as_trick(pattern) }
  } by {
    counts_if_a_turn_does(pattern, k)  // the same lemma, with the two swapped
  }
}

proof fn counts_if_a_turn_does(pattern: [Int], start: Int) {
  require 0 <= start < pattern.size, counts_as_trick(turned(pattern, start))
  claim counts_as_trick(pattern)

  prove every k in 1..pattern.size {
    turned(turned(pattern, start), k) == turned(turned(pattern, k), start)
  }
}
