import ./act { Hand }
import ./helpers { act_of, cards_of, routine_from, trick_of }

const plenty = "123456789".repeat(8)

fn straight(laid: Str, request: Str, hand: Str = plenty, beats: Size = 20) -> List<Card>? {
  straight_into(act_of(beats, hand, laid: laid), trick_of(request))
}

test "a trick is begun on whichever card suits the objects" {
  expect straight("", "5340") == cards_of("53405340")
  expect straight("5", "5340") == cards_of("3405340")
  expect straight("", "630") is none
}

test "a trick needs its cards, and room on the strip" {
  expect straight("", "5340", hand: "55334") is none
  expect straight("", "5340", beats: 7) is none
}

test "a way leads into a trick that can't be begun at once" {
  act = act_of(20, plenty, ["630"])
  way = find_way(act) else panic("no way was found")
  expect way == Way { request: trick_of("630"), cards: cards_of("34630630") }
}

test "there's no way once every request is met, or without the cards" {
  expect find_way(act_of(20, plenty, ["5340"], "53405340")) is none
  expect find_way(act_of(20, "12345789".repeat(8), ["630"])) is none
}

test "a way can always be laid, and meets its request" (choices: List<u8>, hand: [u8; 10]) {
  laid = routine_from(choices.first_items(20)).cards()
  var dealt: Hand = [0; 10]
  for card, count in hand { dealt[card] = count % 5 }
  for card in laid { dealt[card] += 1 }
  requests = ["630", "7401", "51", "55500"].map(digits => trick_of(digits))
  act = Act.new(30, dealt, requests).after(laid) else panic("the routine can't be laid")
  way = find_way(act) else return
  finished = act.after(way.cards) else panic("the way can't be laid")
  expect not Score.of(act).has(way.request) and Score.of(finished).has(way.request)
}
