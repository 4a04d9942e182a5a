// Lemmas for the claims about ways.
part of ways

proof fn performed_after(before: [Card], run: [Card], trick: Trick) {
  require performs(run, trick, 0, run.size), before.size + run.size <= 1 << 56
  claim is_performed(before + run, trick)

  prove performs(before + run, trick, before.size, before.size + run.size)
}

proof fn laid_in_two_goes(act: Act, first: [Card], between: Act, second: [Card]) {
  require with_cards(act, first) == between, with_cards(between, second) is not none
  claim with_cards(act, first + second) == with_cards(between, second)

  if second.size > 0 {
    laid_in_two_goes(act, first, between, second[..second.size - 1])
  }
}
