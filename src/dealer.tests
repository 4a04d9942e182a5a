import crc
import ./helpers { cards_of, hand_of }
import ./score { Score }

// Every list of `count` different tricks, in every order.
fn selections(tricks: [Trick], count: Size) -> List<List<Trick>> {
  if count == 0 { return [[]] }
  selections(tricks, count - 1).flat_map(chosen => {
    tricks.filter(trick => not chosen.has(trick)).map(trick => chosen + [trick])
  })
}

fn expect_winnable(dealt: Deal) {
  played =
    dealt.act.after(dealt.house.routine.cards()) else panic("the house routine can't be laid")
  expect dealt.act.routine.beat() == 0 and played.is_full()
  expect dealt.act.requests.all(request => Score.of(played).has(request))
}

// The act after laying the nearest way for as long as there is one. That isn't always the coach's
// advice, which playing/hints.tests follows.
fn after_nearest_ways(start: Act) -> Act {
  var act = start
  while ways.find_way(act) is some(way) {
    act = act.after(way.cards) else panic("the way can't be laid")
  }

  act
}

// The seed only matters once the requests have been met, so this covers every deal.
test "whatever an audience asks for can be done with the cards dealt" {
  billing = each(Billing.all)
  for requests in selections(billing.favorites(), billing.request_count) {
    var rng = random.new(1)
    expect_winnable(deal_for(billing.beats, requests, edit rng))
  }
}

test "a deal fits its billing, and the same seed repeats it" (seed: u32, billing: Billing) {
  var rng = random.new(seed), again = random.new(seed)
  dealt = deal(billing, edit rng)
  expect_winnable(dealt)
  expect dealt.act.beats == billing.beats
    and Set.of(dealt.act.requests).size == billing.request_count
  expect dealt == deal(billing, edit again)
}

test "the hand is the house routine's cards and 8 spares" (seed: u32, billing: Billing) {
  var rng = random.new(seed)
  house = deal(billing, edit rng).house
  expect cards_of("0123456789").filter_map(card => house.held(card)).sum() == 8
}

// Every deal has at least the cards with which the house meets the requests.
test "one nearest way after another meets every set of requests, with no card to spare" {
  billing = each(Billing.all)
  for requests in selections(billing.favorites(), billing.request_count) {
    rehearsal = after_nearest_ways(Act.new(billing.beats, [billing.beats; 10], requests))
    hand = hand_of(rehearsal.routine.cards())
    expect score.open_requests(after_nearest_ways(Act.new(billing.beats, hand, requests))) == []
  }
}

test "from the first beat of a deal, one nearest way after another meets every request" (
  seed: u32,
  billing: Billing,
) {
  var rng = random.new(seed)
  expect score.open_requests(after_nearest_ways(deal(billing, edit rng).act)) == []
}

// The dealer uses `find_way`, and a saved book has only show numbers and cards.
test "every set of requests is dealt as saved books expect" {
  var deals = ""
  for billing in Billing.all {
    for seed, requests in selections(billing.favorites(), billing.request_count) {
      var rng = random.new(seed)
      dealt = deal_for(billing.beats, requests, edit rng)
      deals.add("{dealt.act.dealt} {dealt.house.routine.cards()}\n")
    }
  }

  expect crc.crc32(0, deals) == 2904980296
}
