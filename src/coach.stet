// Looks for ways to meet the audience's requests. It gives the player hints, and helps the dealer.
part proofs/coach

import ./act { Act, with_cards }
import ./passages { counts_as_trick, performs }
import ./routine { Card, Prop }
import ./score { Score, is_performed }
import ./trick { Trick, turned }

// Cards to lay next, after which this request has been met.
pub data Way { request: Trick, cards: List<Card> }

pub fn open_requests(act: Act) -> List<Trick> {
  claim every trick: Trick {
    result.has(trick) == (act.requests.has(trick) and not is_performed(act.routine.cards(), trick))
  }

  score = Score.of(act)
  act.requests.filter(request => not score.has(request))
}

// Laying these cards performs the trick, unless it's one such as 00 that can never count.
spec fn leads_to(act: Act, cards: [Int], trick: Trick) -> Bool {
  not counts_as_trick(trick.cards) or is_performed(act.routine.cards() + cards, trick)
}

// The shortest passage of a trick, begun on this card of its pattern.
fn passage_of(trick: Trick, start: Size) -> List<Card> {
  require start < trick.cards.size
  claim if counts_as_trick(trick.cards) { performs(result, trick, 0, result.size) }

  period = trick.cards.size
  run = List.filled_by(
    passages.beats_to_count(period),
    beat => trick.cards[(start + beat) % period],
  )
  prove run[..period] == turned(trick.cards, start)
  run
}

// Returns the fewest cards that perform this trick by going straight into it, or by carrying on
// with it. It's none if the objects or the hand don't allow that.
pub fn straight_into(act: Act, trick: Trick) -> List<Card>? {
  claim if result is some(cards) { with_cards(act, cards) is not none }
  claim if result is some(cards) { leads_to(act, cards, trick) }

  laid = act.routine.cards()
  runs = List.filled_by(trick.cards.size, start => passage_of(trick, start))
  for done in reverse 0..passages.beats_to_count(trick.cards.size) {
    for run in runs {
      if laid.last_items(done) == run[..done] and act.after(run[done..]) is not none {
        prove if counts_as_trick(trick.cards) { is_performed(laid + run[done..], trick) } by {
          performed_after(laid[..laid.size - done], run, trick)
        }

        return run[done..]
      }
    }
  }

  none
}

// Returns a way to whichever open request needs the fewest throws to lead into it. Those throws use
// only cards that no open request needs.
//
// The search visits each position of the objects once, whatever cards were spent to reach it. That
// keeps it quick, but it can miss a way even with a nearly full hand: the first route to a position
// may spend the last of a card that's needed later, where another route wouldn't.
pub fn find_way(act: Act) -> Way? {
  claim if result is some(way) {
    act.requests.has(way.request) and not is_performed(act.routine.cards(), way.request)
  }

  claim if result is some(way) { leads_to(act, way.cards, way.request) }
  claim if result is some(way) { with_cards(act, way.cards) is not none }

  requests = open_requests(act)
  reserved = requests.flat_map(request => passage_of(request, 0))
  var queue = Deque<Act>(), seen = Set.of([position(act)])
  queue.push_back(act)
  while queue.pop_front() is some(reached) {
    invariant every later in queue {
      act.routine.cards().is_prefix_of(later.routine.cards())
        and with_cards(act, later.routine.cards()[act.routine.beat()..]) == later
    }

    spec lead_in = reached.routine.cards()[act.routine.beat()..]
    for request in requests {
      if straight_into(reached, request) is some(rest) {
        proof laid_in_two_goes(act, lead_in, reached, rest)
        prove act.routine.cards() + (lead_in + rest) == reached.routine.cards() + rest
        return Way { request, cards: reached.routine.cards()[act.routine.beat()..] + rest }
      }
    }

    for card in reached.safe_cards() {
      if reached.held(card) is some(held) and held <= reserved.count(it => it == card) { continue }
      next = reached.after([card]) else panic("a safe card was refused")
      proof laid_in_two_goes(act, lead_in, reached, [card])
      prove next.routine.cards()[act.routine.beat()..] == lead_in + [card]
      if seen.add(position(next)) { queue.push_back(next) }
    }
  }

  none
}

// How many beats each object has until it lands.
fn position(act: Act) -> List<Int> {
  Prop.all.map(prop => act.routine.due(prop) - act.routine.beat())
}
