import ./helpers { cards_of }

fn found_in(digits: Str) -> List<Text> {
  find(cards_of(digits)).map(passage => "{passage.trick} {passage.start}..{passage.end}")
}

test "a pattern counts once it has gone round twice" {
  expect found_in(each("", "5", "5340534")) == []
  expect found_in("53405340") == ["5340 0..8"]
}

test "a passage is the same trick wherever it starts" {
  expect found_in("7306306") == ["630 1..7"]
  expect found_in("770630630") == ["630 2..9"]
  expect found_in("6306309063063") == ["630 0..6", "630 7..13"]
}

test "one card has to come four times, and rests alone never count" {
  expect found_in("111") == []
  expect found_in("1111") == ["1 0..4"]
  expect found_in("999000000") == []
}

test "a long passage isn't also a trick of twice the length" {
  expect found_in("51515151") == ["51 0..8"]
}

test "passages may overlap, or lie inside one another" {
  expect found_in("31313030") == ["31 0..5", "30 4..8"]
  expect found_in("1111511115") == ["1 0..4", "1 5..9", "51111 0..10"]
}

fn shortest_period(stretch: [Card]) -> Int {
  var period = 1
  while stretch[period..] != stretch[..stretch.size - period] { period += 1 }
  period
}

// Names a trick without using Trick: it's the largest number of its length in the pattern written
// twice.
fn plain_name(pattern: [Card]) -> Text {
  twice = pattern.map(card => "{card}").join("").repeat(2)
  names = List.filled_by(pattern.size, at => copy twice[at..at + pattern.size])
  names.max() else panic("a pattern has a card")
}

// This model tries every stretch of beats, and keeps those that can't be made longer.
fn expect_what_a_plain_search_finds(cards: [Card]) {
  var expected = List<(Int, Int, Text)>()
  for start in 0..cards.size {
    for end in start + 4..=cards.size {
      stretch = cards[start..end]
      period = shortest_period(stretch)
      can_grow = (start > 0 and shortest_period(cards[start - 1..end]) == period)
        or (end < cards.size and shortest_period(cards[start..end + 1]) == period)
      if stretch.size >= 2 * period and stretch.sum() > 0 and not can_grow {
        expected.push((start, end, plain_name(stretch[..period])))
      }
    }
  }

  found = find(cards).map(passage => (Int(passage.start), Int(passage.end), "{passage.trick}"))
  expect found.sorted() == expected
}

// Few kinds of card make repeats likely.
type FewCards = Int where 0 <= it <= 2

test "finds just what a search of every stretch finds" (drawn: List<FewCards>) {
  expect_what_a_plain_search_finds(drawn.first_items(40).map(card => Card(card)))
}

// With all ten cards, repeats have to be planted. Some of these stop just short of counting.
data Planted { pattern: Pattern, extra_beats: ExtraBeats }
type Pattern = List<Card> where 1 <= it.size <= 6
type ExtraBeats = Int where -2 <= it <= 4

test "finds the same on a strip that has any of the cards" (planted: [Planted; 4]) {
  expect_what_a_plain_search_finds(planted.flat_map(run => {
    period = run.pattern.size
    List.filled_by(2 * period + run.extra_beats, beat => run.pattern[beat % period])
  }))
}

test "a pattern can be half as long as the longest strip" {
  expect found_in("012345678987654321".repeat(2)) == ["987654321012345678 0..36"]
}
