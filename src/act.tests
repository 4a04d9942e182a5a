import ./helpers { act_of, cards_of }

test "the safe cards are those that are held and can be thrown" {
  expect act_of(8, "134579").safe_cards() == [3, 5, 7, 9]
  expect act_of(8, "134579", laid: "5").safe_cards() == [3, 7, 9]
  expect act_of(8, "24").safe_cards() == []
}

test "a refused card says why, and changes nothing" {
  var act = act_of(8, "145", laid: "5")
  expect act.lay(5) fails Refusal.not_held
  expect act.lay(4) fails Refusal.unsafe(:collision(:barrel))
  expect act == act_of(8, "145", laid: "5")
}

test "rests never run out" { expect act_of(9, "999", laid: "999000000").is_full() }

test "nothing goes on a full strip" {
  act = act_of(3, "5349", laid: "534")
  expect act.refusal(0) == :strip_full and act.safe_cards() == []
}

test "a card that's taken back returns to the hand" {
  var act = act_of(8, "553", laid: "5")
  expect act.held(5) == 1
  act.take_back()
  expect act.held(5) == 2
  act.take_back()
  expect act == act_of(8, "553")
}

test "a run of cards is laid only if all of it can be" {
  expect act_of(8, "553344").after(cards_of("53405340")) is not none
  expect act_of(8, "55334").after(cards_of("53405340")) is none
}
