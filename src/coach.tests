import random
import ./dealer
import ./helpers { cards_of }
import ./model
import ./repertoire { Billing }

fn act_in(number: u32, billing: Billing, laid: Str) -> Act {
  dealer.deal_in_show(number, billing).act.after(cards_of(laid)) else panic("{laid} can't be laid")
}

test "at her limit she gives the nearest way and a warning, and never says that all is lost" {
  act = act_in(3, :gala, "567")
  nearest = ways.find_way(act) else panic("there's a way")
  expect advise_within(act, each(0, 1, 10)) == Advice { way: nearest, warning: :may_cost_another }
  expect advise(act) is some(advice) and advice.warning is none and advice.way != nearest
}

test "she advises a ready request whenever one keeps the rest in reach" (number: u32) {
  var rng = random.new(number), act = act_in(number, each(Billing.evening, Billing.gala), "")
  while rng.choice(act.safe_cards()) is some(chosen) {
    ready = ready_ways(act)
    if model.spare_beats(act) <= 5
        and ready.any(way => act.after(way.cards) is some(later) and model.can_meet_all(later)) {
      expect advise(act) is some(advice) and ready.has(advice.way) and advice.warning is none
    }

    act.lay(chosen)
  }
}

// The model is too slow for the first beats of a real deal, but there the house shows a way.
test "on the house routine, she never says that the requests can't all be met" (seed: u32) {
  var rng = random.new(seed)
  dealt = dealer.deal(each(Billing.evening, Billing.gala), edit rng)
  var act = copy dealt.act
  for card in dealt.house.routine.cards() {
    if advise(act) is some(advice) { expect advice.warning != :cannot_meet_all }
    act.lay(card)
  }
}
