// What an act is worth.
import ./act { Act }
import ./passages { Passage, counts_as_trick, is_passage, performs }
import ./routine { Card }
import ./trick { Trick, is_turn_of }

pub const request_bonus = 25
pub const full_strip_bonus = 10

// A trick that was performed, with the best of its passages.
pub data Award { passage: Passage, points: Int, is_requested: Bool }

// The awards are in the order of their passages on the strip.
pub data Score { awards: List<Award>, is_strip_full: Bool }

// The trick is somewhere on the strip, begun on any of its cards.
pub spec fn is_performed(cards: [Int], trick: Trick) -> Bool {
  any start: Size, end: Size { performs(cards, trick, start, end) }
}

spec fn worth(cards: [Int], passage: Passage) -> Int {
  if passage.start <= passage.end <= cards.size {
    cards[passage.start..passage.end].sum()
  } else {
    0
  }
}

// The award is for a real passage, and pays its cards added up, with 25 more for a request.
spec fn is_earned(cards: [Int], requests: [Trick], award: Award) -> Bool {
  is_passage(cards, award.passage)
    and award.is_requested == requests.has(award.passage.trick)
    and award.points == worth(cards, award.passage) + if award.is_requested { 25 } else { 0 }
}

spec fn is_as_good(cards: [Int], passage: Passage, other: Passage) -> Bool {
  passage.trick == other.trick and worth(cards, passage) >= worth(cards, other)
}

// Each trick scores once: the cards of its best passage added up, and more if it was requested.
pub fn Score.of(act: Act) -> Score {
  spec laid = act.routine.cards()
  claim every award in result.awards { is_earned(laid, act.requests, award) }

  // No trick is paid twice.
  claim every i, first in result.awards {
    every j, second in result.awards { i == j or first.passage.trick != second.passage.trick }
  }

  // Each is paid for its best passage.
  claim every passage: Passage {
    if is_passage(laid, passage) {
      any award in result.awards { is_as_good(laid, award.passage, passage) }
    }
  }

  // A trick scores, and so a request is met, exactly when it has been performed.
  claim every trick: Trick { result.has(trick) == is_performed(laid, trick) }
  claim result.is_strip_full == (laid.size == act.beats)

  cards = act.routine.cards()
  var best = Map<Trick, Award>()
  found = passages.find(cards)
  for at, passage in found {
    invariant every trick, award in best {
      award.passage.trick == trick and is_earned(cards, act.requests, award)
    }

    invariant every seen in found[..at] {
      best.get(seen.trick) is some(award) and is_as_good(cards, award.passage, seen)
    }

    is_requested = act.requests.has(passage.trick)
    points = cards[passage.start..passage.end].sum() + if is_requested { request_bonus } else { 0 }
    if best.get(passage.trick) is some(earlier) and earlier.points >= points { continue }
    best[passage.trick] = Award { passage, points, is_requested }
  }

  Score {
    awards: best.values().sorted_by(award => award.passage.start),
    is_strip_full: act.is_full(),
  }
}

pub fn Score.total(self) -> Int {
  claim result == @awards.sum(award => award.points) + if @is_strip_full { 10 } else { 0 }

  @awards.sum(award => award.points) + if @is_strip_full { full_strip_bonus } else { 0 }
}

pub fn Score.has(self, trick: Trick) -> Bool { @awards.any(award => award.passage.trick == trick) }

// The requests that haven't been met yet, in the order that they're listed.
pub fn open_requests(act: Act) -> List<Trick> {
  claim every trick: Trick {
    result.has(trick) == (act.requests.has(trick) and not is_performed(act.routine.cards(), trick))
  }

  score = Score.of(act)
  act.requests.filter(request => not score.has(request))
}

// Laying a trick twice running always scores it, from any of its cards and on any beat, whatever
// comes before and after.
pub proof fn scores_wherever_it_starts(
  act: Act,
  trick: Trick,
  before: [Card],
  pattern: [Card],
  after: [Card],
) {
  require trick.cards.size >= 2, counts_as_trick(trick.cards), is_turn_of(pattern, trick.cards)
  require act.routine.cards() == before + pattern + pattern + after
  claim Score.of(act).has(trick)

  prove performs(act.routine.cards(), trick, before.size, before.size + 2 * pattern.size)
}

// No later card can spoil a trick that has scored, or a request that has been met.
pub proof fn a_trick_stays_scored(earlier: Act, later: Act, trick: Trick) {
  require earlier.routine.cards().is_prefix_of(later.routine.cards())
  claim if Score.of(earlier).has(trick) { Score.of(later).has(trick) }

  prove every start: Size, end: Size {
    if performs(earlier.routine.cards(), trick, start, end) {
      performs(later.routine.cards(), trick, start, end)
    }
  }
}
