import ./board
import ./helpers { act_of, routine_of, safe_throws }

fn drawn(laid: Str, beats: Size, columns: Size) -> List<Text> {
  act = act_of(beats, laid, laid: laid)
  var frame = Frame.new((columns, height))
  draw(edit frame, act, Window.around(act.routine.beat(), columns))
  frame.text().lines().map(line => copy line.trim_end())
}

test "the strip shows the cards on their feet, and the landings that they booked" {
  expect drawn("53", 8, 46).first_items(3) == [
    "left  ▥5    [╥]   (●)    ·",
    "right    ●3     ·    (▥)    ·",
    "beat   1  2  3  4  5  6  7  8 ┤end",
  ]
}

test "a passage has a bracket, and one that overlaps it goes below" {
  expect drawn("534053405550055500", 18, 100)[3..] == [
    "      └ 5340 ──────────────────┘",
    "                           └ 55500 ───────────────────────┘",
  ]
}

test "a long strip scrolls, and a passage doesn't run into the margin" {
  rows = drawn("5340".repeat(3), 36, 48)
  expect rows[2].starts_with("beat   9 10 11") and rows[3] == "      ──────────┘"
}

test "a passage that has scrolled by one beat doesn't show the end of its name" {
  expect drawn("53405340", 36, 57)[3] == "      ───────────────────┘"
}

// Lays each choice's card from a few beats back where that's safe, so that passages pile up.
fn repetitive(choices: [u8]) -> Text {
  var laid = routine_of("")
  for choice in choices.first_items(36) {
    safe = safe_throws(laid)
    again = laid.cards().get(laid.beat() - 2 - choice % 4)
    laid.lay(
      if again is some(card) and safe.has(card) { card } else { safe[choice / 4 % safe.size] }
    )
  }

  board.digits(laid.cards())
}

test "a number under the strip is the whole name of a trick that starts in sight" (
  choices: [u8; 36],
) {
  laid = repetitive(choices)
  act = act_of(36, laid, laid: laid)
  awards = Score.of(act).awards
  columns = each(30, 80)
  for first in 0..36 {
    var frame = Frame.new((columns, height))
    window = Window { first, end: first + (columns - margin) / beat_width }
    draw(edit frame, act, window)
    for row in frame.text().lines()[3..] {
      for name in row.replace("─", " ").replace("└", " ").replace("┘", " ").words() {
        expect awards.any(award => "{award.passage.trick}" == name and award.passage.start >= first)
      }
    }
  }
}

test "the next beat is in sight, and so is every landing if there's room" (beat: u8, columns: u8) {
  window = Window.around(beat, columns)
  expect 0 <= window.first <= beat < window.end
  if columns >= 36 { expect window.column(Int(beat) + 9) + beat_width <= columns }
}

test "at any width and any scroll, the row of beats has only whole words" {
  act = act_of(16, "")
  for columns in 0..=90 {
    for beat in 0..=act.beats + highest_card {
      var frame = Frame.new((columns, height))
      window = Window.around(beat, columns)
      draw(edit frame, act, window)
      numbers = List.filled_by(act.beats, at => "{at + 1}")[min(window.first, act.beats)..]
      whole: List<Text> = ["beat"] + numbers + ["┤end"]
      words = (frame.text().lines().get(number_row) else "").words().map(word => copy word)
      expect whole.starts_with(words)

      // It isn't left out where there's room for it.
      if window.first <= act.beats and window.column(act.beats) + 4 <= columns {
        expect words == whole
      }
    }
  }
}
