import ./helpers { cards_of }

fn written(digits: Str) -> Text { "{Trick.of(cards_of(digits))}" }

test "a trick is written from its highest card" {
  expect written(each("630", "306", "063")) == "630"
  expect written("05505") == "55050"
  expect written("1") == "1"
}

test "the same cards in another order are another trick" {
  expect Trick.of(cards_of("603")) != Trick.of(cards_of("630"))
}
