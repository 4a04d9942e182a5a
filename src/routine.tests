import ./helpers { routine_from, routine_of, safe_throws }

test "the barrel must change feet" {
  expect safe_throws(routine_of("")) == [3, 5, 7, 9]
  expect routine_of("4") fails Hazard.same_foot
}

test "the ball takes any throw that lands on a free beat" {
  expect safe_throws(routine_of("5")) == [2, 3, 5, 6, 7, 8, 9]
  expect routine_of("51") fails Hazard.collision(:table)
  expect routine_of("54") fails Hazard.collision(:barrel)
}

test "the table needs a long flight" {
  expect safe_throws(routine_of("53")) == [4, 5, 6, 7, 8, 9]
  expect routine_of("531") fails Hazard.too_short
}

test "she rests when nothing lands, and only then" {
  expect safe_throws(routine_of("534")) == [0]
  expect routine_of("5343") fails Hazard.nothing_to_kick
  expect routine_of("0") fails Hazard.drop
}

test "a pattern can go on for a long time" {
  laid = routine_of("5340".repeat(50))
  expect laid.beat() == 200 and laid.due(:table) == 202
}

test "taking back the last card puts everything as it was" (choices: List<u8>) {
  var laid = routine_from(choices)
  laid.take_back()
  expect laid == routine_from(choices[..max(choices.size - 1, 0)])
}

// This model keeps a countdown for each object, and knows nothing of booked beats.
test "a card is safe exactly when a juggler could throw it" (choices: List<u8>, card: Card) {
  var barrel = 0, ball = 1, table = 2
  laid = routine_from(choices)
  for thrown in laid.cards() {
    barrel = (if barrel == 0 { thrown } else { barrel }) - 1
    ball = (if ball == 0 { thrown } else { ball }) - 1
    table = (if table == 0 { thrown } else { table }) - 1
    expect min(barrel, min(ball, table)) >= 0
  }

  is_free = not [barrel, ball, table].has(card)
  can_throw = match (barrel, ball, table) {
    (0, _, _) => is_free and card is 1 | 3 | 5 | 7 | 9
    (_, 0, _) => is_free
    (_, _, 0) => is_free and card > 3
    else => card == 0
  }

  expect (laid.hazard(card) is none) == can_throw
}
