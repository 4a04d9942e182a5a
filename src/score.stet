// What an act is worth.
import ./act { Act }
import ./passages { Passage }
import ./trick { Trick }

pub const request_bonus = 25
pub const full_strip_bonus = 10

// A trick that was performed, with the best of its passages.
pub data Award { passage: Passage, points: Int, is_requested: Bool }

// The awards are in the order of their passages on the strip.
pub data Score { awards: List<Award>, is_strip_full: Bool }

// Each trick scores once: the cards of its best passage added up, and more if it was requested.
pub fn Score.of(act: Act) -> Score {
  cards = act.routine.cards()
  var best = Map<Trick, Award>()
  for passage in passages.find(cards) {
    is_requested = act.requests.has(passage.trick)
    points = cards[passage.start..passage.end].sum() + if is_requested { request_bonus } else { 0 }
    if best.get(passage.trick) is some(earlier) and earlier.points >= points { continue }
    best[passage.trick] = Award { passage, points, is_requested }
  }

  Score {
    awards: best.values().sorted_by(award => award.passage.start),
    is_strip_full: act.is_full(),
  }
}

pub fn Score.total(self) -> Int {
  @awards.sum(award => award.points) + if @is_strip_full { full_strip_bonus } else { 0 }
}

pub fn Score.has(self, trick: Trick) -> Bool { @awards.any(award => award.passage.trick == trick) }
