// Finds ways to meet one of the audience's requests at a time. The dealer makes the house routine
// from them, and the coach chooses among them.
part proofs/ways

import ./act { Act, has_as_many, with_cards }
import ./passages { counts_as_trick, performs }
import ./routine { Card, highest_card }
import ./score { is_performed }
import ./trick { Trick, turned }

// Cards to lay next, after which this request has been met.
pub data Way { request: Trick, cards: List<Card> }

// Laying these cards performs the trick, unless it's one such as 00 that can never count.
pub spec fn leads_to(act: Act, cards: [Int], trick: Trick) -> Bool {
  not counts_as_trick(trick.cards) or is_performed(act.routine.cards() + cards, trick)
}

// The shortest passage of a trick, begun on this card of its pattern.
pub fn passage_of(trick: Trick, start: Size) -> List<Card> {
  require start < trick.cards.size
  claim if counts_as_trick(trick.cards) { performs(result, trick, 0, result.size) }

  period = trick.cards.size
  run = List.filled_by(
    passages.beats_to_count(period),
    beat => trick.cards[(start + beat) % period],
  )
  prove run[..period] == turned(trick.cards, start)
  run
}

// Returns the fewest cards that perform this trick by going straight into it, or by carrying on
// with it. It's none if the objects or the hand don't allow that.
pub fn straight_into(act: Act, trick: Trick) -> List<Card>? {
  claim if result is some(cards) { cards.size > 0 and with_cards(act, cards) is not none }
  claim if result is some(cards) { leads_to(act, cards, trick) }

  laid = act.routine.cards()
  runs = List.filled_by(trick.cards.size, start => passage_of(trick, start))
  for done in reverse 0..passages.beats_to_count(trick.cards.size) {
    for run in runs {
      if laid.last_items(done) == run[..done] and act.after(run[done..]) is not none {
        prove if counts_as_trick(trick.cards) { is_performed(laid + run[done..], trick) } by {
          performed_after(laid[..laid.size - done], run, trick)
        }

        return run[done..]
      }
    }
  }

  none
}

// Which requests' cards a lead-in has to leave in the hand.
type Sparing = all_requests | own_request

// Returns a way to the nearest open request, or none if the hand and the strip allow none. It leads
// in with cards that another open request needs only if there's no other way.
//
// Don't change which way it finds, even in a tie. The dealer makes every house routine, and so
// every hand, from these ways, and a saved book has only show numbers and cards. So the order in
// which `search` and `straight_into` try cards and requests fixes every deal, and another order
// would make saved books unplayable. dealer.tests pins the deals.
pub fn find_way(act: Act) -> Way? {
  claim if result is some(way) {
    act.requests.has(way.request) and not is_performed(act.routine.cards(), way.request)
  }

  claim if result is some(way) { leads_to(act, way.cards, way.request) }
  claim if result is some(way) {
    way.cards.size > 0 and with_cards(act, way.cards) is not none
  }

  requests = score.open_requests(act)

  // With one request, the two searches would be the same.
  if requests.size > 1 and search(act, requests, :all_requests) is some(way) { return way }
  search(act, requests, :own_request)
}

// Returns a way to whichever of these requests needs the fewest throws to lead into it.
fn search(act: Act, requests: [Trick], sparing: Sparing) -> Way? {
  claim if result is some(way) { requests.has(way.request) }
  claim if result is some(way) { leads_to(act, way.cards, way.request) }
  claim if result is some(way) {
    way.cards.size > 0 and with_cards(act, way.cards) is not none
  }

  // The requests of a group share their lead-ins, which spare the cards of the whole group. The
  // groups share one queue, so they advance a beat at a time, and the earlier one wins a tie.
  groups: List<List<Trick>> = match sparing {
    :all_requests => [copy requests]
    :own_request => requests.map(request => [request])
  }

  runs = groups.map(group => group.map(request => passage_of(request, 0)))
  var queue = Deque<(Size, Act)>(), visits = Map<(Size, List<Int>), List<List<Int>>>()
  for group in 0..groups.size { queue.push_back((group, act)) }
  while queue.pop_front() is some((group, reached)) {
    invariant every (_, later) in queue {
      act.routine.cards().is_prefix_of(later.routine.cards())
        and with_cards(act, later.routine.cards()[act.routine.beat()..]) == later
    }

    // A second route to a position is worth following only if it leaves some card that each earlier
    // route spent.
    spares = spare_cards(reached, runs[group])
    edit earlier = visits.get_or_insert((group, reached.routine.position()), [])
    if earlier.any(counts => has_as_many(counts, spares)) { continue }
    earlier.push(spares)

    spec lead_in = reached.routine.cards()[act.routine.beat()..]
    for request in groups[group] {
      if straight_into(reached, request) is some(rest) {
        proof laid_in_two_goes(act, lead_in, reached, rest)
        prove act.routine.cards() + (lead_in + rest) == reached.routine.cards() + rest
        return Way { request, cards: reached.routine.cards()[act.routine.beat()..] + rest }
      }
    }

    for card in reached.safe_cards() {
      if spares[card] == 0 { continue }
      next = reached.after([card]) else panic("a safe card was refused")
      proof laid_in_two_goes(act, lead_in, reached, [card])
      prove next.routine.cards()[act.routine.beat()..] == lead_in + [card]
      queue.push_back((group, next))
    }
  }

  none
}

// How many of each card can go into a lead-in, and still leave the cards for all of `runs` and the
// beats for one. Counting no more than there's room for makes large hands alike, which is what
// keeps the dealer's search short.
fn spare_cards(act: Act, runs: [List<Card>]) -> List<Int> {
  shortest = runs.map(run => run.size).min() else panic("there's a request")
  room = max(act.beats - act.routine.beat() - shortest, 0)
  List.filled_by(highest_card + 1, card => {
    held = act.held(card) else return room
    (held - runs.sum(run => run.count(it => it == card))).clamp(0, room)
  })
}
