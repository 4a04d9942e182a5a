// The screen at the end of a show, which sets each act beside the house routine.
import extra/term_ui as ui
import ./app { Outcome }
import ./board
import ./look
import ./score { Score }

// `standing` says how the total compares with the player's best.
pub fn show(outcomes: [Outcome], standing: Str) {
  ui.label("")
  ui.column(height: :fill, gap: 1, padding: (2, 0), () => {
    for at, outcome in outcomes { ui.column(() => act_summary(at + 1, outcome)) }

    points = outcomes.sum(outcome => outcome.points())
    house = outcomes.sum(outcome => Score.of(outcome.house).total())
    ui.column(height: :fixed(2), () => {
      ui.label(
        "You scored {points}, and the house {house}. {verdict(points, house)}",
        style: look.strong,
      )
      ui.label(standing)
    })
  })
}

fn act_summary(number: Int, outcome: Outcome) {
  score = Score.of(outcome.act)
  ui.label("{number}. {outcome.billing.title}", style: look.strong)
  requests = outcome.act.requests.map(request => {
    "{if score.has(request) { "★" } else { "☆" }} {board.title(request)}"
  })

  ui.label("   {requests.join("   ")}")
  ui.label(
    "   You   {"{outcome.points()}".pad_start(4)}   {board.digits(outcome.act.routine.cards())}"
  )
  house_points = "{Score.of(outcome.house).total()}".pad_start(4)
  ui.label(
    "   House {house_points}   {board.digits(outcome.house.routine.cards())}",
    style: look.faint,
  )
}

fn verdict(points: Int, house: Int) -> Str {
  if points > house { return "She tops the bill!" }
  if 2 * points >= house {
    "She's asked back for next season."
  } else {
    "Back to the practice mat."
  }
}

test verdict {
  101, 100 => "She tops the bill!"
  100, 100 => "She's asked back for next season."
  50, 100  => "She's asked back for next season."
  49, 100  => "Back to the practice mat."
}
