import ./playing/screen_text { advised }
import ./repertoire { Billing }
import ./routine { Card }

test "the longest hint that a strip could hold fits beside the hand" {
  billing = each(Billing.all)
  for request in billing.favorites() {
    for size in 1..=billing.beats {
      line = hint(Way { request, cards: List.filled(size, Card(5)) })
      expect line.char_count() <= hand.width
      expect line.contains("{request}") and advised(line) == "5".repeat(size)
    }
  }
}
