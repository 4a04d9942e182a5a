import ./helpers { bow, cards_of, make_move, trick_of }

fn resumed(show: Show) -> Show {
  Show.resume(show.number, show.attempt()) else panic("it was refused")
}

fn expect_same_show(a: Show, b: Show) {
  expect (a.scene, a.ended_acts, a.attempt()) == (b.scene, b.ended_acts, b.attempt())
  if a.scene is :cards {
    expect (a.billing, a.act, a.house) == (b.billing, b.act, b.house)
    expect (a.points(), a.hint()) == (b.points(), b.hint())
  }
}

test "stopping after every move changes no card, hint or score" (number: u32, choices: List<u8>) {
  var steady = Show.new(number), stopping = Show.new(number)
  for choice in choices.first_items(40) {
    make_move(edit steady, choice)
    make_move(edit stopping, choice)
    stopping = resumed(stopping)
    expect_same_show(stopping, steady)
  }
}

test "a finished attempt comes back at its curtain, with its hints paid for" {
  var show = Show.new(42)
  show.ask_for_hint()
  for card in cards_of("34630630") { show.lay(card) }
  for _ in Billing.all { bow(edit show) }
  expect resumed(show).scene is :curtain
  expect resumed(show).ended_acts.map(ended => ended.points()) == [38, 0, 0]
}

fn bow_with(digits: Str) -> Bow { Bow { cards: cards_of(digits), hints_bought: 0 } }

test "an attempt with cards that couldn't have been laid is refused" {
  over = List.filled(3, bow_with(""))
  attempt = each(
    Attempt { cards: [4] },                       // The barrel would stay on one foot.
    Attempt { cards: cards_of("999000000999") },  // The hand hasn't six 9s.
    Attempt { bows: [bow_with("33")], cards: [0] },
    Attempt { bows: [bow_with("32")] },
    Attempt { bows: over, cards: [3] },
    Attempt { bows: over + [bow_with("")] },
  )
  expect Show.resume(42, attempt) is none
}

fn with_hint(request: Str, route: Str, asked_on: Size) -> Show? {
  way = Way { request: trick_of(request), cards: cards_of(route) }
  Show.resume(42, Attempt { hints: [Hint { route: way, asked_on, warning: none }] })
}

test "an attempt with a hint that doesn't lead to a request is refused" {
  expect with_hint("630", "34630630", 7) is not none
  expect with_hint("630", "34630630", 8) is none
  expect with_hint("630", "3463063", 0) is none
  expect with_hint("630", "44630630", 0) is none
  expect with_hint("5340", "53405340", 0) is none
}
