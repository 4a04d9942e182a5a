// What the player has done in one go at a show. With the show's number, it's enough to deal the
// acts again and work out every score.
import ./coach { Warning }
import ./repertoire { Billing }
import ./routine { Card }
import ./ways { Way }

// A way that was bought. `route` starts at the first beat, so that it still applies after its cards
// have been laid and taken back. But the cards before `asked_on` are the player's, and aren't
// advice.
pub data Hint { route: Way, asked_on: Size, warning: Warning? }

// What the player had laid and bought in an act, on taking the bow that ended it.
pub data Bow { cards: List<Card>, hints_bought: Size }

// `cards` and `hints` belong to the act that's being played, so a finished attempt has none.
pub data Attempt { bows: List<Bow> = [], cards: List<Card> = [], hints: List<Hint> = [] }

pub fn Attempt.is_finished(self) -> Bool { @bows.size >= Billing.all.size }
