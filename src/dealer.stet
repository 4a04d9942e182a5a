// Deals an act. The dealer first works out a routine of her own that meets every request, and then
// hands over its cards, so no deal is impossible.
import random { Rng }
import ./act { Act, Hand, follows }
import ./repertoire { Billing }
import ./routine { Card, highest_card }
import ./score { is_performed }
import ./trick { Trick }
import ./ways

// Cards beyond those of the house routine, which leave room for the player's own ideas.
const spare_cards = 8

// `house` is `act` played to the end, with the dealer's routine.
pub data Deal { act: Act, house: Act }

// A show's number decides the deal of each of its acts.
pub fn deal_in_show(number: u32, billing: Billing) -> Deal {
  var rng = random.stream(number, Int(billing))
  deal(billing, edit rng)
}

pub fn deal(billing: Billing, edit rng: Rng) -> Deal {
  // The house has the player's hand and strip, and performs every request. This rests on the checks
  // in `deal_for`, and it's only tested that they pass.
  spec cards = result.house.routine.cards()
  claim follows(result.act, cards, result.house)
  claim every request in result.act.requests { is_performed(cards, request) }

  requests = rng.sample(billing.favorites(), billing.request_count)
  deal_for(billing.beats, requests, edit rng)
}

fn deal_for(beats: Size, requests: [Trick], edit rng: Rng) -> Deal {
  cards = house_routine(beats, requests, edit rng)
  var hand: Hand = [0; highest_card + 1]
  for card in cards { hand[card] += 1 }
  for _ in 0..spare_cards { hand[rng.between(1, highest_card)] += 1 }

  act = Act.new(beats, hand, requests)
  house = act.after(cards) else panic("the hand lacks a card of the house routine")
  if not score.open_requests(house).is_empty() { panic("the requests don't fit on the strip") }
  Deal { act, house }
}

// Meets the requests as directly as it can, and fills the rest of the strip with any safe throws.
fn house_routine(beats: Size, requests: [Trick], edit rng: Rng) -> List<Card> {
  var rehearsal = Act.new(beats, [beats; highest_card + 1], requests)
  while not rehearsal.is_full() {
    cards: List<Card> = if ways.find_way(rehearsal) is some(way) {
      way.cards
    } else {
      [rng.choice(rehearsal.safe_cards()) else panic("some card is always safe")]
    }

    rehearsal = rehearsal.after(cards) else panic("the rehearsal has every card")
  }

  rehearsal.routine.cards()
}
