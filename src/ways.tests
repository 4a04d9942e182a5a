import random { Rng }
import ./dealer
import ./helpers { act_of, cards_of, hand_of, routine_from, trick_of }
import ./repertoire { Billing }
import ./routine { Prop }
import ./score { Score }

const plenty = "123456789".repeat(8)

fn straight(laid: Str, request: Str, hand: Str = plenty, beats: Size = 20) -> List<Card>? {
  straight_into(act_of(beats, hand, laid: laid), trick_of(request))
}

test "a trick is begun on whichever card suits the objects" {
  expect straight("", "5340") == cards_of("53405340")
  expect straight("5", "5340") == cards_of("3405340")
  expect straight("", "630") is none
}

test "a trick needs its cards, and room on the strip" {
  expect straight("", "5340", hand: "55334") is none
  expect straight("", "5340", beats: 7) is none
}

test "a way leads into a trick that can't be begun at once" {
  act = act_of(20, plenty, ["630"])
  way = find_way(act) else panic("no way was found")
  expect way == Way { request: trick_of("630"), cards: cards_of("34630630") }
}

test "there's no way once every request is met, or without the cards" {
  expect find_way(act_of(20, plenty, ["5340"], "53405340")) is none
  expect find_way(act_of(20, "12345789".repeat(8), ["630"])) is none
}

test "a way can always be laid, and meets its request" (choices: List<u8>, hand: [u8; 10]) {
  laid = routine_from(choices.first_items(20)).cards()
  var dealt = hand_of(laid)
  for card, count in hand { dealt[card] += count % 5 }
  requests = ["630", "7401", "51", "55500"].map(digits => trick_of(digits))
  act = Act.new(30, dealt, requests).after(laid) else panic("the routine can't be laid")
  way = find_way(act) else return
  finished = act.after(way.cards) else panic("the way can't be laid")
  expect not Score.of(act).has(way.request) and Score.of(finished).has(way.request)
}

// Goes round the trick from each of its cards in turn, until it scores or a card is refused.
fn can_go_straight_into(act: Act, trick: Trick) -> Bool {
  period = trick.cards.size
  for start in 0..period {
    var trial = copy act
    for beat in 0..2 * period {
      trial.lay(trick.cards[(start + beat) % period]) catch _ { break }
    }

    if Score.of(trial).has(trick) { return true }
  }

  false
}

// Tries every run of up to `throws` cards, and skips none for leaving the objects as another did.
fn can_lead_into(act: Act, trick: Trick, throws: Int) -> Bool {
  if can_go_straight_into(act, trick) { return true }
  throws > 0 and cards_of("0123456789").any(card => {
    act.after([card]) is some(next) and can_lead_into(next, trick, throws - 1)
  })
}

type Room = Int where 0 <= it <= 4

test "with cards enough, a way is found just when the strip has room for one" (
  choices: List<u8>,
  billing: Billing,
  pick: u8,
  room: Room,
) {
  laid = routine_from(choices.first_items(12)).cards()
  request = billing.favorites()[pick % billing.favorites().size]
  beats = laid.size + room + 2 * request.cards.size
  act = Act.new(beats, [99; 10], [request]).after(laid) else panic("the routine can't be laid")
  is_possible = not Score.of(act).has(request) and can_lead_into(act, request, room)
  expect (find_way(act) is not none) == is_possible
}

// All that decides which cards can be laid from here on.
fn state_of(act: Act) -> (Size, List<Size>, List<Size?>) {
  (
    act.routine.beat(),
    Prop.all.map(prop => act.routine.due(prop)),
    cards_of("0123456789").map(card => act.held(card)),
  )
}

// Lays every run of cards that the hand and the strip allow, and keeps no card back.
fn can_meet_any(
  act: Act,
  tricks: [Trick],
  edit tried: Set<(Size, List<Size>, List<Size?>)>,
) -> Bool {
  if not tried.add(state_of(act)) { return false }
  if tricks.any(trick => can_go_straight_into(act, trick)) { return true }
  for card in act.safe_cards() {
    if act.after([card]) is some(next) and can_meet_any(next, tricks, edit tried) { return true }
  }

  false
}

test "late in a real deal, a way is found just when there is one" (seed: u32, billing: Billing) {
  var rng = random.new(seed), act = dealer.deal(billing, edit rng).act
  while rng.choice(act.safe_cards()) is some(chosen) {
    // The model is too slow for more beats than this.
    if act.beats - act.routine.beat() <= 10 {
      var tried = Set<(Size, List<Size>, List<Size?>)>()
      expect (find_way(act) is not none) == can_meet_any(act, score.open_requests(act), edit tried)
    }

    act.lay(chosen)
  }
}

// The hand has just the cards of one routine that meets one request, so few other routes will do.
test "on any beat of a routine that meets a request, a way is found" (
  seed: u32,
  billing: Billing,
  choices: List<u8>,
) {
  var rng = random.new(seed)
  requests = rng.sample(billing.favorites(), billing.request_count)
  lead_in = routine_from(choices.first_items(16)).cards()
  rehearsal = Act.new(40, [99; 10], [requests[0]]).after(lead_in) else panic("it can't be laid")
  cards = lead_in + (find_way(rehearsal)?.cards else [])

  var act = Act.new(cards.size, hand_of(cards), requests)
  for card in cards {
    if not Score.of(act).has(requests[0]) { expect find_way(act) is not none }
    act.lay(card)
  }

  expect Score.of(act).has(requests[0])
}

test "anywhere in a real deal, a way is found if a request is ready or one spare card away" (
  seed: u32,
  billing: Billing,
) {
  var rng = random.new(seed), act = dealer.deal(billing, edit rng).act
  while rng.choice(act.safe_cards()) is some(chosen) {
    open = score.open_requests(act)
    spares = act.safe_cards().filter(card => {
      needed = open.sum(request => 2 * request.cards.count(it => it == card))
      if act.held(card) is some(held) { held > needed } else { true }
    })

    for request in open {
      is_ready = can_go_straight_into(act, request)
      expect (straight_into(act, request) is not none) == is_ready
      is_near =
        spares.any(card => act.after([card]) is some(next) and can_go_straight_into(next, request))
      if is_ready or is_near { expect find_way(act) is not none }
    }

    act.lay(chosen)
  }
}

test "a way is found from any beat of the house routine" (seed: u32, billing: Billing) {
  var rng = random.new(seed)
  dealt = dealer.deal(billing, edit rng)
  var act = dealt.act
  for card in dealt.house.routine.cards() {
    expect (find_way(act) is none) == score.open_requests(act).is_empty()
    act.lay(card)
  }
}

// Tries every run of exactly `throws` cards that leaves `kept` in the hand.
fn is_ready_after(act: Act, trick: Trick, throws: Int, kept: [Card]) -> Bool {
  if throws == 0 { return can_go_straight_into(act, trick) }
  act.safe_cards().any(card => {
    spares(act, [card], kept)
      and act.after([card]) is some(next)
      and is_ready_after(next, trick, throws - 1, kept)
  })
}

// Whether the hand has these cards over and above `kept`.
fn spares(act: Act, cards: [Card], kept: [Card]) -> Bool {
  cards.all(card => {
    held = act.held(card) else return true
    held >= (cards + kept).count(it => it == card)
  })
}

// The fewest cards that make one of the tricks ready, and the first trick that so few do.
fn nearest(act: Act, tricks: [Trick], kept: [Card]) -> (Int, Trick)? {
  for throws in 0..=act.beats - act.routine.beat() {
    for trick in tricks {
      if is_ready_after(act, trick, throws, kept) { return (throws, trick) }
    }
  }

  none
}

// The start of the way, up to where its request is ready.
fn lead_in_of(act: Act, way: Way) -> List<Card> {
  for size in 0..way.cards.size {
    later = act.after(way.cards[..size]) else panic("the way can't be laid")
    if can_go_straight_into(later, way.request) { return way.cards[..size] }
  }

  panic("the way doesn't lead to its request")
}

fn twice_round(tricks: [Trick]) -> List<Card> {
  tricks.flat_map(trick => trick.cards + trick.cards)
}

// The hand has few cards beyond those of the requests, so often no lead-in can spare them.
fn tight_act(billing: Billing, edit rng: Rng) -> Act {
  requests = rng.sample(billing.favorites(), billing.request_count)
  laid = routine_from(List.filled_by(rng.below(8), _ => u8(rng.below(256)))).cards()
  var hand = hand_of(laid + twice_round(requests))
  for _ in 0..rng.below(4) { hand[rng.between(1, 9)] += 1 }
  beats = laid.size + 2 * requests[0].cards.size + rng.below(6)
  Act.new(beats, hand, requests).after(laid) else panic("the routine can't be laid")
}

test "the way is to the nearest request, by a lead-in that spares the others if there's one" (
  seed: u32,
) {
  var rng = random.new(seed)
  for billing in [Billing.evening, :gala, :gala, :gala] {
    act = tight_act(billing, edit rng)
    open = score.open_requests(act)
    way = find_way(act) else {
      expect nearest(act, open, []) is none
      continue
    }

    lead_in = lead_in_of(act, way)
    if nearest(act, open, twice_round(open)) is some((throws, _)) {
      expect lead_in.size == throws and spares(act, lead_in, twice_round(open))
    } else {
      expect nearest(act, open, []) == (lead_in.size, way.request)
    }
  }
}
