// The first line of every screen: any warnings, the title and the score.
import extra/term_ui as ui
import ./act { Act }
import ./game { Game }
import ./look
import ./repertoire { Billing }
import ./score { Score }
import ./screen_size { full_columns, full_rows }
import ./show { Show }

const enlarge = "Enlarge to {full_columns}x{full_rows}"
const not_saved = "Not saved"

// The warnings share the title's row, so that they hide nothing below.
pub fn draw(game: Game, columns: Size, rows: Size) {
  if not screen_size.has_room(columns, rows) {
    warnings_alone(game, columns)
    return
  }

  ui.row(gap: 2, () => {
    if game.saving is :failed { ui.label(not_saved, style: look.warning) }
    is_small = screen_size.is_small(columns, rows)
    if is_small { ui.label("{enlarge}.", style: look.warning) }
    match game.on_screen() {
      some(show) => scene_title(show, is_small)
      none => ui.label("Your scrapbook", style: look.strong)
    }
  })
}

fn warnings_alone(game: Game, columns: Size) {
  request = "{enlarge} to see everything."
  if game.saving is not :failed {
    ui.label(request, style: look.warning)
  } else if columns > "{not_saved}. {enlarge}".size {
    ui.label("{not_saved}. {request}", style: look.warning)
  } else {
    ui.label(not_saved, style: look.warning)
    ui.label(request, style: look.warning)
  }
}

fn scene_title(show: Show, is_small: Bool) {
  match show.scene {
    :rules => ui.label("The Foot Juggler's Cards", style: look.strong)
    :cards => {
      if not is_small { ui.label("Show {show.number}", style: look.strong) }
      header(show.billing, show.house, "Score {show.points()}")
    }
    :performance(playing) =>
      header(show.billing, show.house, "Score {show.points_for(playing.so_far())}")
    :curtain =>
      ui.label("The curtain falls on show {show.number}", style: look.strong, width: :fill)
    :encore(:house, billing, playing) => header(billing, playing.so_far(), "The house routine")
    :encore(:player, billing, playing) => {
      ended = show.ended_acts[Int(billing)]
      header(billing, ended.house, "Score {ended.points_for(playing.so_far())}")
    }
  }
}

fn header(billing: Billing, house: Act, status: Str) {
  title = "Act {Int(billing) + 1} of {Billing.all.size}: {billing.title}"
  ui.label(title, style: look.strong, width: :fill)
  ui.label("House {Score.of(house).total()}", style: look.faint)
  ui.label(status, style: look.strong)
}
