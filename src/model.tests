// A slow, plain answer to whether every request can still be met, which shares nothing with the
// planner. It pencils a passage for each request onto the strip, in every place that it could go,
// and then tries every way to fill the gaps.
import ./act { Act }
import ./helpers { act_of }
import ./routine { Card }
import ./score { Score }
import ./trick { Trick }

fn unmet(act: Act) -> List<Trick> {
  score = Score.of(act)
  act.requests.filter(request => not score.has(request))
}

pub fn can_meet_all(act: Act) -> Bool {
  var strip = List<Card?>()
  for beat in 0..act.beats { strip.push(act.routine.steps.get(beat)?.card) }
  can_place(act, strip, unmet(act))
}

// The beats that would be left if the open requests were laid end to end. Each one more makes the
// model several times slower.
pub fn spare_beats(act: Act) -> Int {
  act.beats - act.routine.beat() - unmet(act).sum(request => 2 * request.cards.size)
}

fn can_place(act: Act, strip: [Card?], tricks: [Trick]) -> Bool {
  trick = tricks.first() else return can_fill(act, strip)
  period = trick.cards.size
  for start in 0..=strip.size - 2 * period {
    for turn in 0..period {
      var penciled = copy strip, fits = true
      for at in 0..2 * period {
        fits = pencil(act, edit penciled, start + at, trick.cards[(turn + at) % period])
        if not fits { break }
      }

      if fits and can_place(act, penciled, tricks[1..]) { return true }
    }
  }

  false
}

// Returns false if the beat has another card, or the strip has every such card that was dealt.
fn pencil(act: Act, edit strip: List<Card?>, beat: Int, card: Card) -> Bool {
  if strip[beat] is some(there) { return there == card }
  strip[beat] = card
  card == 0 or strip.count(it => it == card) <= act.dealt[card]
}

fn can_fill(act: Act, strip: [Card?]) -> Bool {
  beat = act.routine.beat()
  if strip[beat..].all(card => card is none) { return true }
  choices: List<Card> = if strip[beat] is some(card) { [card] } else { act.safe_cards() }
  choices.any(card => {
    var penciled = copy strip
    pencil(act, edit penciled, beat, card)
      and act.after([card]) is some(next)
      and can_fill(next, penciled)
  })
}

test "the model counts beats and cards, and lets two passages share some" {
  cards = "53405340555005550"
  expect can_meet_all(act_of(17, cards, ["5340", "55500"]))
  expect not can_meet_all(act_of(16, cards, ["5340", "55500"]))
  expect not can_meet_all(act_of(17, cards.replace("3", "7"), ["5340", "55500"]))
}
