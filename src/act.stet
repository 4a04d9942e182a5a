// One act: a strip of beats to fill, a hand of cards to fill it with, and the audience's requests.
import ./routine { Card, Hazard, Routine, highest_card, is_safe }
import ./trick { Trick }

// How many there are of each card. Rests are free, so the count of 0s is never used.
pub type Hand = [Size; highest_card + 1]

// Whether `counts` has at least as many of each card as `others`.
pub fn has_as_many(counts: [Int], others: [Int]) -> Bool {
  for card, count in others {
    if counts[card] < count { return false }
  }

  true
}

pub type Refusal = strip_full | not_held | unsafe(Hazard)

pub type Act {
  pub readonly beats: Size,
  pub readonly dealt: Hand,
  pub readonly requests: List<Trick>,
  pub readonly routine: Routine,
}
  claim @routine.steps.size <= @beats
  // No card is laid more often than it was dealt.
  claim every card in 1..=9 {
    @routine.steps.count(step => step.card == card) <= @dealt[card]
  }

pub spec fn is_playable(act: Act, card: Card) -> Bool {
  act.routine.steps.size < act.beats
    and is_safe(act.routine, card)
    and (card == 0 or act.routine.steps.count(step => step.card == card) < act.dealt[card])
}

// `later` is the same act, with these cards added to its strip.
pub spec fn follows(act: Act, cards: [Int], later: Act) -> Bool {
  later.routine.cards() == act.routine.cards() + cards
    and (later.beats, later.dealt, later.requests) == (act.beats, act.dealt, act.requests)
}

pub fn Act.new(beats: Size, dealt: Hand, take requests: List<Trick>) -> Act {
  Act { beats, dealt, requests, routine: Routine.new() }
}

pub fn Act.is_full(self) -> Bool { @routine.beat() == @beats }

// How many of this card are still in the hand. It's none for a rest, which never runs out.
pub fn Act.held(self, card: Card) -> Size? {
  if card == 0 { return none }
  @dealt[card] - @routine.steps.count(step => step.card == card)
}

pub fn Act.refusal(self, card: Card) -> Refusal? {
  claim (result is none) == is_playable(self, card)

  if @is_full() { return :strip_full }
  if @held(card) == 0 { return :not_held }
  :unsafe(try @routine.hazard(card))
}

// The cards to highlight, from lowest to highest.
pub fn Act.safe_cards(self) -> List<Card> {
  claim every card: Card { result.has(card) == is_playable(self, card) }

  var safe = List<Card>()
  for card in 0..=highest_card {
    if @refusal(card) is none { safe.push(card) }
  }

  safe
}

pub fn Act.lay(edit self, card: Card) {
  claim succeeds == is_playable(old self, card)
  claim if succeeds { @routine.cards() == (old @routine).cards() + [card] }
  claim if fails { self == old self }
  claim self == Act { ..old self, routine: @routine }

  if @refusal(card) is some(refusal) { fail refusal }
  @routine.lay(card) catch hazard { panic("a card that wasn't refused is unsafe: {hazard}") }
}

// Returns the last card to the hand, if one has been laid.
pub fn Act.take_back(edit self) { @routine.take_back() }

// `lay`, in a form that claims can call.
fn with_card(act: Act, card: Card) -> Act? {
  var next = act
  next.lay(card) catch _ { return none }
  next
}

// What comes of laying these cards one at a time.
pub spec fn with_cards(act: Act, cards: [Card]) -> Act? {
  last = cards.last() else return act
  with_card(try with_cards(act, cards[..cards.size - 1]), last)
}

// The act as it would be after laying these cards, or none if one of them would be refused.
pub fn Act.after(self, cards: [Card]) -> Act? {
  claim if result is some(later) {
    follows(self, cards, later) and with_cards(self, cards) == later
  }

  var next = copy self
  for at, card in cards {
    invariant with_cards(self, cards[..at]) == next

    next.lay(card) catch _ { return none }
  }

  next
}

// Laying a card and taking it back leaves the hand, the strip and every landing as they were.
pub fn taking_back_undoes_laying(before: Act, card: Card) -> Bool {
  claim result

  var act = before
  act.lay(card) catch _ { return true }
  act.take_back()
  act == before
}
