import ./helpers { act_of }

test "a refusal has \"An\" before an 8, and \"A\" before any other card" (refusal: Refusal) {
  card = each(0..=highest_card)
  words = explain(act_of(16, ""), card, refusal).lower_ascii()
  wrong = if card == 8 { "a 8" } else { "an {card}" }
  expect not words.contains(wrong)
}
