// The screen at the end of a show, which sets each act beside the house routine.
import extra/term_ui as ui
import ../board
import ../game { Game }
import ../keys { is_digit_pressed, key_line }
import ../look
import ../repertoire { Billing }
import ../score { Score }
import ../show { EndedAct, Show }

pub fn present(edit game: Game, shown: Show) {
  watching = "1-3 watch the house routine  4-6 watch yours"
  best = (game.book.best(shown.number) else panic("a show that's over has a best")).total
  if game.browsing is none {
    standing = if game.is_new_best { "A new best!" } else { "Your best of {best} stands." }
    draw(shown, standing)
    key_line("{watching}  a another show  b book")
    if ui.is_pressed(:char('a')) { game.open_show(shown.number +% 1) }
  } else {
    draw(shown, "This is your best.")
    key_line("{watching}  Esc back to the list")
    if ui.is_pressed(:escape) { game.open_list() }
  }

  if ui.is_pressed(:char('b')) { game.open_list() }
  for billing in Billing.all {
    if is_digit_pressed(Int(billing) + 1) { game.play((edit show) => show.watch(:house, billing)) }
    if is_digit_pressed(Int(billing) + 4) { game.play((edit show) => show.watch(:player, billing)) }
  }
}

// `standing` says how the total compares with the player's best.
fn draw(show: Show, standing: Str) {
  ui.label("")
  ui.column(height: :fill, gap: 1, padding: (2, 0), () => {
    for at, ended in show.ended_acts { ui.column(() => act_summary(at + 1, ended)) }

    (points, house) = (show.total(), show.house_total())
    ui.column(height: :fixed(2), () => {
      ui.label(
        "You scored {points}, and the house {house}. {verdict(points, house)}",
        style: look.strong,
      )
      ui.label(standing)
    })
  })
}

fn act_summary(act_number: Int, ended: EndedAct) {
  score = Score.of(ended.act)
  ui.label("{act_number}. {ended.billing.title}", style: look.strong)
  requests = ended.act.requests.map(request => {
    "{if score.has(request) { "★" } else { "☆" }} {board.title(request)}"
  })

  ui.label("   {requests.join("   ")}")
  ui.label("   You   {"{ended.points()}".pad_start(4)}   {board.digits(ended.act.routine.cards())}")
  house_points = "{ended.house_points()}".pad_start(4)
  ui.label(
    "   House {house_points}   {board.digits(ended.house.routine.cards())}",
    style: look.faint,
  )
}

fn verdict(points: Int, house: Int) -> Str {
  if points > house { return "She tops the bill!" }
  if 2 * points >= house {
    "She's asked back for next season."
  } else {
    "Back to the practice mat."
  }
}

test verdict {
  101, 100 => "She tops the bill!"
  100, 100 => "She's asked back for next season."
  50, 100  => "She's asked back for next season."
  49, 100  => "Back to the practice mat."
}
