// The question that the list asks before it drops a show.
import extra/term_ui as ui
import extra/tui
import ../game { Game }
import ../keys { key_line }
import ../look
import ../screen_size { has_room }

// It shares a row with its keys, so that asking doesn't scroll the list.
pub fn present(edit game: Game, number: u32, columns: Size, rows: Size) {
  // Nothing is dropped until the player has answered y, on a screen that shows the question.
  claim before Game.confirm_drop(_) { ui.is_pressed(key: :char('y')) returned true }
  claim before Game.confirm_drop(_) { columns >= 60 and rows >= 17 }

  kept = if game.book.best(number) is none { "" } else { " Its best stays in the list." }
  ui.row(gap: 2, () => {
    ui.label("Drop show {number}?{kept}", style: look.warning)
    key_line("y drop  n/Esc keep")
  })

  // The list would scroll if it got its keys.
  ui.intercept_keys(event => not works_during_question(event))
  if has_room(columns, rows) and ui.is_pressed(:char('y')) { game.confirm_drop() }
  if ui.is_pressed(:char('n')) or ui.is_pressed(:escape) { game.cancel_drop() }
}

fn works_during_question(event: tui.Event) -> Bool {
  event is :key(:char('y' | 'n' | 'q') | :escape, :plain) | :key(:char('c' | 'z' | 'l'), :ctrl)
}
