// Chooses the screen. Each has a module in screens/, which draws it and handles its keys.
import extra/term_ui as ui
import ./game { Game }
import ./screens/card_table
import ./screens/curtain
import ./screens/drop_question
import ./screens/rules
import ./screens/show_list
import ./screens/theater
import ./show { Show }
import ./top_line

// This runs again after every key or timer, so change the state only inside a handler, such as
// `if ui.is_pressed(…)` or `if ui.every(…)`.
pub fn present(edit game: Game) {
  claim never uses Game.confirm_drop except [drop_question.present]

  ui.with_size((columns, rows) => {
    top_line.draw(game, columns, rows)
    if game.on_screen() is some(show) {
      present_scene(edit game, show, columns)
    } else {
      show_list.present(edit game, columns, rows)
    }
  })

  if ui.is_pressed(:char('q')) { ui.quit() }
}

fn present_scene(edit game: Game, shown: Show, columns: Size) {
  match shown.scene {
    :rules => game.play((edit show) => rules.present(edit show))
    :cards => card_table.present(edit game, shown, columns)
    :performance(playing) =>
      game.play((edit show) => theater.present_performance(edit show, playing))
    :curtain => curtain.present(edit game, shown)
    :encore(_, _, playing) => game.play((edit show) => theater.present_encore(edit show, playing))
  }
}
