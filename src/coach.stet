// The coach, who chooses which way to advise with every open request in mind. Her words are in
// coach_lines.stet.
import ./act { Act, with_cards }
import ./planner { meets_all }
import ./routine { Card }
import ./score { is_performed }
import ./ways { Way, straight_into }

// How many positions she may try for one answer in a Gala. It's a count and not a clock, so that
// the same keys always bring the same advice.
const position_limit = 100_000

// The Evening's two requests are always settled, however many positions that takes.
const most_requests_unlimited = 2

// What the player has to be told beside the advice.
pub type Warning = cannot_meet_all | may_cost_another

pub data Advice { way: Way, warning: Warning? }

// The cards can be laid, and then meet a request that's open now.
spec fn is_way(act: Act, way: Way) -> Bool {
  act.requests.has(way.request)
    and not is_performed(act.routine.cards(), way.request)
    and way.cards.size > 0
    and with_cards(act, way.cards) is not none
    and ways.leads_to(act, way.cards, way.request)
}

// After these cards, there are more that meet every request.
spec fn keeps_all(act: Act, cards: [Card]) -> Bool {
  any plan: List<Card> { cards.is_prefix_of(plan) and meets_all(act, plan) }
}

// Returns none if there's no way to any open request.
pub fn advise(act: Act) -> Advice? {
  claim if result is some(advice) { is_way(act, advice.way) }
  claim if result is some(advice) {
    advice.warning is not none or keeps_all(act, advice.way.cards)
  }

  advise_within(
    act,
    if act.requests.size > most_requests_unlimited { position_limit } else { none },
  )
}

// She prefers a ready request, since that's free, and then the nearest one.
fn advise_within(act: Act, limit: Size?) -> Advice? {
  claim if result is some(advice) { is_way(act, advice.way) }
  claim if result is some(advice) {
    advice.warning is not none or keeps_all(act, advice.way.cards)
  }

  nearest = try ways.find_way(act)
  var budget = limit, candidates = ready_ways(act)
  candidates.push_unique(nearest)
  for way in candidates {
    if planner.plan(act, way.cards, edit budget) is :found(_) {
      return Advice { way, warning: none }
    }
  }

  match planner.plan(act, [], edit budget) {
    :found(cards) => Advice { way: first_way(act, cards), warning: none }
    :impossible => Advice { way: nearest, warning: :cannot_meet_all }
    :unsettled => Advice { way: nearest, warning: :may_cost_another }
  }
}

// The ways that the board shows beside their requests.
pub fn ready_ways(act: Act) -> List<Way> {
  claim every way in result { is_way(act, way) }

  var ready = List<Way>()
  for request in score.open_requests(act) {
    if straight_into(act, request) is some(cards) { ready.push(Way { request, cards }) }
  }

  ready
}

// The start of a plan, as far as the first request that it meets.
fn first_way(act: Act, plan: [Card]) -> Way {
  claim is_way(act, result) and result.cards.is_prefix_of(plan)

  open = score.open_requests(act)
  for size in 1..=plan.size {
    later = act.after(plan[..size]) else panic("the plan can't be laid")
    still_open = score.open_requests(later)
    for request in open {
      if not still_open.has(request) { return Way { request, cards: plan[..size] } }
    }
  }

  panic("the plan meets no request")
}
