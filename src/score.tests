import ./helpers { act_of, routine_from, trick_of }

fn score_of(laid: Str, requests: [Str] = [], beats: Size = 40) -> Score {
  Score.of(act_of(beats, laid, requests, laid))
}

test "a trick scores the cards of its passage" {
  expect score_of("5340534").total() == 0
  expect score_of("53405340").total() == 24
  expect score_of("5340534053").total() == 32
}

test "a request is met from any card of its pattern" {
  score = score_of("53405340", [each("5340", "3405", "4053", "0534")])
  expect score.total() == 24 + 25 and score.has(trick_of("5340"))
}

test "the same cards in another order don't meet a request" {
  score = score_of("53405340", ["5304"])
  expect score.total() == 24 and not score.has(trick_of("5304"))
}

test "a trick that comes back scores once, by its best passage" {
  laid = "53405340" + "55500" + "534053405340"
  awards = score_of(laid, ["5340"]).awards
  expect awards.map(award => (award.passage.start, award.points)) == [(12, 36 + 25)]
}

test "different tricks add up" {
  expect score_of("53405340" + "5550055500").total() == 29 + 30
}

test "a full strip earns a bonus" { expect score_of("534", beats: 3).total() == 10 }

test "laying a card never loses points, and no trick is paid twice" (choices: List<u8>) {
  var act = Act.new(36, [36; 10], [trick_of("900"), trick_of("5340")]), before = 0
  for card in routine_from(choices.first_items(36)).cards() {
    act.lay(card)
    score = Score.of(act)
    expect score.total() >= before
    expect Set.of(score.awards.map(award => award.passage.trick)).size == score.awards.size
    before = score.total()
  }
}
