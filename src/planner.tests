import random { Rng }
import ./helpers { act_of, cards_of, hand_of }
import ./model
import ./repertoire { Billing }
import ./ways

fn unlimited(act: Act, opening: Str = "") -> Plan {
  var budget: Size? = none
  plan(act, cards_of(opening), edit budget)
}

const shared_rest = "53405340555005550"

test "a plan may need two passages to share a card" {
  requests = ["5340", "55500"]
  expect unlimited(act_of(17, shared_rest, requests)) is :found(cards) and cards.size == 17
  expect unlimited(act_of(16, shared_rest, requests)) == :impossible
  expect unlimited(act_of(17, shared_rest.replace("3", "7"), requests)) == :impossible
}

test "a plan carries on from the strip, and begins with the opening" {
  act = act_of(17, shared_rest, ["5340", "55500"], laid: "534053")
  expect unlimited(act, "405") == :found(cards_of("40555005550"))
  expect unlimited(act, each("5", "9")) == :impossible
  expect unlimited(act_of(17, shared_rest, ["5340"], laid: "53405340")) == :found([])
}

test "a passage that lies inside another meets its request too" {
  cards = "5550053405340".repeat(2)
  expect unlimited(act_of(cards.size, cards, ["5340", "5550053405340"])) is :found(_)
}

test "a search that uses up its budget is unsettled, and never impossible" {
  act = act_of(17, shared_rest, ["5340", "55500"])
  var plenty: Size? = 1000
  whole = plan(act, [], edit plenty)
  used = 1000 - (plenty else panic("there's a budget"))
  for positions in 0..=used {
    var budget: Size? = positions
    expect plan(act, [], edit budget) == if positions < used { Plan.unsettled } else { whole }
    expect budget == 0
  }
}

// A routine that meets the requests in this order, with up to `detour` random cards before each.
fn routine_for(requests: [Trick], detour: Size, edit rng: Rng) -> List<Card> {
  var cards = List<Card>()
  for request in requests {
    var act = Act.new(99, [99; 10], [request]).after(cards) else panic("it can't be laid")
    for _ in 0..rng.between(0, detour) {
      act.lay(rng.choice(act.safe_cards()) else panic("some card is always safe"))
    }

    cards = act.routine.cards() + (ways.find_way(act)?.cards else [])
  }

  cards
}

// With no beat or card to spare, a search that asked for one too many would find nothing.
test "on any beat of a routine that meets every request, there's a plan that's no longer" (
  seed: u32,
  billing: Billing,
) {
  var rng = random.new(seed)
  requests = rng.sample(billing.favorites(), billing.request_count)
  cards = routine_for(requests, 2, edit rng)
  var act = Act.new(cards.size, hand_of(cards), requests)
  for card in cards {
    expect unlimited(act) is :found(_)
    act.lay(card)
  }
}

test "with a beat or a card more or less than some routine takes, a plan agrees with the model" (
  seed: u32,
) {
  var rng = random.new(seed)
  billing = each(Billing.evening, Billing.gala)
  requests = rng.sample(billing.favorites(), billing.request_count)
  cards = routine_for(requests, 1, edit rng)
  laid = cards[..rng.between(0, cards.size - 2)]
  var rest = copy cards[laid.size..]
  rest[rng.below(rest.size)] = Card(rng.below(10))
  rest.push(Card(rng.below(10)))
  var act = Act.new(cards.size + rng.between(-1, 1), hand_of(laid + rest), requests)
  for card in laid { act.lay(card) }
  expect (unlimited(act) is :found(_)) == model.can_meet_all(act)
}
