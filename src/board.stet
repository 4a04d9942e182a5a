// The top of the screen: the score, the audience's requests, and the tricks performed so far.
import extra/term_ui as ui
import extra/tui { Style }
import ./act { Act }
import ./look
import ./repertoire
import ./routine { Card }
import ./score { Award, Score, full_strip_bonus, request_bonus }
import ./trick { Trick }
import ./ways

pub const height = 4

// A warning from the coach takes the place of the heading over the requests.
pub fn draw(act: Act, warning: Str? = none) {
  score = Score.of(act)
  ui.row(height: :fixed(height), gap: 2, () => {
    ui.column(width: :fixed(46), () => requests(act, score, warning))
    ui.column(width: :fill, () => awards(score))
  })
}

pub fn digits(cards: [Card]) -> Text { cards.map(card => "{card}").join("") }

pub fn title(trick: Trick) -> Text {
  if repertoire.name_of(trick) is some(name) { "{trick} {name}" } else { "{trick}" }
}

fn requests(act: Act, score: Score, warning: Str?) {
  match warning {
    none => ui.label("The audience calls for (+{request_bonus} each)", style: look.faint)
    some(words) => ui.label(words, style: look.warning)
  }

  for request in act.requests {
    if score.has(request) {
      ui.label("★ {title(request).pad_end(20)} Bravo!", style: look.success)
    } else if ways.straight_into(act, request) is some(cards) {
      ui.label("☆ {title(request).pad_end(20)} ready: {digits(cards)}", style: look.strong)
    } else {
      ui.label("☆ {title(request)}")
    }
  }
}

// If there isn't room for every trick, the earliest ones share a line.
fn awards(score: Score) {
  if score.is_strip_full {
    points_line("Tricks, and a full strip", full_strip_bonus, look.faint)
  } else {
    ui.label("Tricks", style: look.faint)
  }

  if score.awards.is_empty() { ui.label("Repeat a pattern to score it.", style: look.faint) }

  rows = height - 1
  folded = if score.awards.size > rows { score.awards.size - rows + 1 } else { 0 }
  if folded > 0 {
    points_line("{folded} earlier tricks", score.awards[..folded].sum(award => award.points))
  }

  for award in score.awards[folded..] { award_line(award) }
}

fn award_line(award: Award) {
  style = if award.is_requested { look.success } else { look.plain }
  points_line(title(award.passage.trick), award.points, style)
}

fn points_line(text: Str, points: Int, style: Style = look.plain) {
  ui.row(style: style, () => {
    ui.label(text, width: :fill)
    ui.label("+{points}")
  })
}
