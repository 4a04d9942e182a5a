// The state of the game, and what the player can do to it. This module knows nothing about the
// screen.
import random
import ./act { Act, Refusal, is_playable }
import ./dealer
import ./repertoire { Billing }
import ./routine { Card }

// The answer to the player's last key, when it changed nothing.
pub type Notice = refused(Card, Refusal)

pub type App {
  pub readonly billing: Billing,
  pub readonly act: Act,
  pub readonly house: Act,
  pub readonly notice: Notice? = none,
  cursor: Card = 0,
}

pub fn App.new(seed: u32) -> App {
  var rng = random.new(seed)
  deal = dealer.deal(:matinee, edit rng)
  App { billing: :matinee, act: deal.act, house: deal.house }
}

// The card that Enter would lay: the first safe one from the cursor on, or else the highest.
pub fn App.picked(self) -> Card? {
  claim if result is some(card) { is_playable(@act, card) }

  safe = @act.safe_cards()
  safe.first_where(card => card >= @cursor) else safe.last()
}

// Moves the cursor this many safe cards to the right, going round at the ends.
pub fn App.move_pick(edit self, steps: Int) {
  safe = @act.safe_cards()
  picked = @picked() else return
  at = safe.find(picked) else panic("the picked card is safe")
  @cursor = safe[(at + steps).floor_mod(safe.size)]
  @notice = none
}

pub fn App.lay(edit self, card: Card) {
  @notice = none
  @act.lay(card) catch refusal { @notice = :refused(card, refusal) }
}

pub fn App.take_back(edit self) {
  @notice = none
  if @act.routine.steps.last() is some(step) { @cursor = step.card }
  @act.take_back()
}
