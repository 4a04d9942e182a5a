// What the screen shows, and what each key does.
import extra/term_ui as ui
import extra/tui
import ./act { Act }
import ./app { App }
import ./arcs
import ./board
import ./coach_lines
import ./contents
import ./curtain
import ./game { Game }
import ./hand
import ./keys { is_digit_pressed, key_line }
import ./look
import ./repertoire { Billing }
import ./replay { Replay }
import ./routine { Card, foot_on, highest_card, long_flight }
import ./screens/rules
import ./score { Score }
import ./screen_size { has_room }
import ./screens/card_table
import ./stage
import ./strip { Window }
import ./screens/theater
import ./top_line

// This runs again after every key or timer, so change the state only inside a handler, such as
// `if ui.is_pressed(…)` or `if ui.every(…)`.
pub fn show(edit game: Game) {
  claim never uses Game.confirm_drop except [drop_question]

  ui.with_size((columns, rows) => {
    top_line.draw(game, columns, rows)
    if game.on_screen() is some(app) {
      scene(edit game, app, columns)
    } else {
      list_page(edit game, columns, rows)
    }
  })

  if ui.is_pressed(:char('q')) { ui.quit() }
}

fn scene(edit game: Game, shown: App, columns: Size) {
  match shown.scene {
    :rules => game.play((edit app) => rules.present(edit app))
    :cards => card_table.present(edit game, shown, columns)
    :performance(playing) => game.play((edit app) => theater.present_performance(edit app, playing))
    :curtain => curtain_call(edit game, shown)
    :encore(_, _, playing) => game.play((edit app) => theater.present_encore(edit app, playing))
  }
}

fn curtain_call(edit game: Game, shown: App) {
  watching = "1-3 watch the house routine  4-6 watch yours"
  best = (game.book.best(shown.seed) else panic("a show that's over has a best")).total
  if game.browsing is none {
    standing = if game.is_new_best { "A new best!" } else { "Your best of {best} stands." }
    curtain.show(shown.outcomes, standing)
    key_line("{watching}  a another show  b book")
    if ui.is_pressed(:char('a')) { game.open_show(shown.seed +% 1) }
  } else {
    curtain.show(shown.outcomes, "This is your best.")
    key_line("{watching}  Esc back to the list")
    if ui.is_pressed(:escape) { game.open_list() }
  }

  if ui.is_pressed(:char('b')) { game.open_list() }
  for billing in Billing.all {
    if is_digit_pressed(Int(billing) + 1) { game.play((edit app) => app.watch(:house, billing)) }
    if is_digit_pressed(Int(billing) + 4) { game.play((edit app) => app.watch(:player, billing)) }
  }
}

fn list_page(edit game: Game, columns: Size, rows: Size) {
  browsing = game.browsing else panic("the list is open")
  game.choose(contents.show(game.book, browsing.chosen))
  if browsing.to_drop is some(number) {
    drop_question(edit game, number, columns, rows)
    return
  }

  key_line("↑↓ choose  Enter play  v view its best  d drop  n new show  Esc back")
  if game.chosen_show() is some(number) and ui.is_pressed(:enter) { game.open_show(number) }
  if ui.is_pressed(:char('v')) { game.open_chosen_best() }
  if has_room(columns, rows) and ui.is_pressed(:char('d')) { game.ask_to_drop() }
  if ui.is_pressed(:char('n')) { game.open_new_show() }
  if ui.is_pressed(:escape) { game.close_list() }
}

// It shares a row with its keys, so that asking doesn't scroll the list.
fn drop_question(edit game: Game, number: u32, columns: Size, rows: Size) {
  // Nothing is dropped until the player has answered y, on a screen that shows the question.
  claim before Game.confirm_drop(_) { ui.is_pressed(key: :char('y')) returned true }
  claim before Game.confirm_drop(_) { columns >= 60 and rows >= 17 }

  kept = if game.book.best(number) is none { "" } else { " Its best stays in the list." }
  ui.row(gap: 2, () => {
    ui.label("Drop show {number}?{kept}", style: look.warning)
    key_line("y drop  n/Esc keep")
  })

  // The list would scroll if it got its keys.
  ui.intercept_keys(event => not works_during_question(event))
  if has_room(columns, rows) and ui.is_pressed(:char('y')) { game.confirm_drop() }
  if ui.is_pressed(:char('n')) or ui.is_pressed(:escape) { game.cancel_drop() }
}

fn works_during_question(event: tui.Event) -> Bool {
  event is :key(:char('y' | 'n' | 'q') | :escape, :plain) | :key(:char('c' | 'z' | 'l'), :ctrl)
}
