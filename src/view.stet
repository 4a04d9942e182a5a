// What the screen shows, and what each key does.
import extra/term_ui as ui
import extra/tui
import ./act { Act }
import ./app { App, hint_price }
import ./arcs
import ./board
import ./coach_lines
import ./contents
import ./curtain
import ./game { Game }
import ./hand
import ./look
import ./repertoire { Billing }
import ./replay { Replay }
import ./routine { Card, foot_on, highest_card, long_flight }
import ./rules
import ./score { Score }
import ./screen_size { has_room }
import ./stage
import ./strip { Window }
import ./theater
import ./top_line

// This runs again after every key or timer, so change the state only inside a handler, such as
// `if ui.is_pressed(…)` or `if ui.every(…)`.
pub fn show(edit game: Game) {
  claim never uses Game.confirm_drop except [drop_question]

  ui.with_size((columns, rows) => {
    top_line.draw(game, columns, rows)
    if game.on_screen() is some(app) {
      scene(edit game, app, columns)
    } else {
      list_page(edit game, columns, rows)
    }
  })

  if ui.is_pressed(:char('q')) { ui.quit() }
}

fn scene(edit game: Game, shown: App, columns: Size) {
  match shown.scene {
    :rules => game.play((edit app) => rules_page(edit app))
    :cards => {
      card_table(shown, columns)
      game.play((edit app) => card_keys(edit app))
      if ui.is_pressed(:char('b')) { game.open_list() }
    }
    :performance(playing) => game.play((edit app) => performance(edit app, playing))
    :curtain => curtain_call(edit game, shown)
    :encore(_, _, playing) => game.play((edit app) => encore(edit app, playing))
  }
}

fn rules_page(edit app: App) {
  rules.show()
  key_line("Enter play")
  for key in [tui.Key.enter, :escape, :char(' '), :char('?')] {
    if ui.is_pressed(key) { app.go_back() }
  }
}

fn card_table(app: App, columns: Size) {
  board.show(app.act, app.advice()?.warning.map(kind => coach_lines.warning(kind)))
  ui.canvas((edit frame) => {
    window = Window.around(app.act.routine.beat(), frame.columns)
    arcs.draw_plan(edit frame, app.act.routine, app.picked(), window)
  })

  ui.canvas(height: :fixed(strip.height), (edit frame) => {
    strip.draw(edit frame, app.act, Window.around(app.act.routine.beat(), frame.columns))
  })

  ui.row(height: :fixed(stage.height), () => {
    ui.column(width: :fixed(min(hand.width + 1, columns)), () => {
      ui.label(prompt(app.act))
      ui.canvas(height: :fixed(hand.height), (edit frame) => {
        hand.draw(edit frame, app.act, app.picked())
      })

      notice_line(app)
    })

    if columns > hand.width + stage.width {
      ui.canvas(width: :fixed(stage.width), (edit frame) => {
        stage.draw(edit frame, app.act.routine, F64(app.act.routine.beat()))
      })
    }
  })

  key_line("0-9/Enter lay  ←→ pick  u undo  h hint (-{hint_price})  p perform  b book  ? rules")
}

fn performance(edit app: App, playing: Replay) {
  theater.show(playing)
  next = if app.billing is :gala { "end the show" } else { "next act" }
  key_line("{theater.key_help(playing)}  Esc back to the cards  n {next}")
  replay_keys(edit app)
  if ui.is_pressed(:char('n')) { app.take_bow() }
}

fn encore(edit app: App, playing: Replay) {
  theater.show(playing)
  key_line("{theater.key_help(playing)}  Esc back")
  replay_keys(edit app)
}

fn replay_keys(edit app: App) {
  app.control_replay((edit playing) => theater.keys(edit playing))
  if ui.is_pressed(:escape) { app.go_back() }
}

fn curtain_call(edit game: Game, shown: App) {
  watching = "1-3 watch the house routine  4-6 watch yours"
  best = (game.book.best(shown.seed) else panic("a show that's over has a best")).total
  if game.browsing is none {
    standing = if game.is_new_best { "A new best!" } else { "Your best of {best} stands." }
    curtain.show(shown.outcomes, standing)
    key_line("{watching}  a another show  b book")
    if ui.is_pressed(:char('a')) { game.open_show(shown.seed +% 1) }
  } else {
    curtain.show(shown.outcomes, "This is your best.")
    key_line("{watching}  Esc back to the list")
    if ui.is_pressed(:escape) { game.open_list() }
  }

  if ui.is_pressed(:char('b')) { game.open_list() }
  for billing in Billing.all {
    if is_digit_pressed(Int(billing) + 1) { game.play((edit app) => app.watch(:house, billing)) }
    if is_digit_pressed(Int(billing) + 4) { game.play((edit app) => app.watch(:player, billing)) }
  }
}

fn list_page(edit game: Game, columns: Size, rows: Size) {
  browsing = game.browsing else panic("the list is open")
  game.choose(contents.show(game.book, browsing.chosen))
  if browsing.to_drop is some(number) {
    drop_question(edit game, number, columns, rows)
    return
  }

  key_line("↑↓ choose  Enter play  v view its best  d drop  n new show  Esc back")
  if game.chosen_show() is some(number) and ui.is_pressed(:enter) { game.open_show(number) }
  if ui.is_pressed(:char('v')) { game.open_chosen_best() }
  if has_room(columns, rows) and ui.is_pressed(:char('d')) { game.ask_to_drop() }
  if ui.is_pressed(:char('n')) { game.open_new_show() }
  if ui.is_pressed(:escape) { game.close_list() }
}

// It shares a row with its keys, so that asking doesn't scroll the list.
fn drop_question(edit game: Game, number: u32, columns: Size, rows: Size) {
  // Nothing is dropped until the player has answered y, on a screen that shows the question.
  claim before Game.confirm_drop(_) { ui.is_pressed(key: :char('y')) returned true }
  claim before Game.confirm_drop(_) { columns >= 60 and rows >= 17 }

  kept = if game.book.best(number) is none { "" } else { " Its best stays in the list." }
  ui.row(gap: 2, () => {
    ui.label("Drop show {number}?{kept}", style: look.warning)
    key_line("y drop  n/Esc keep")
  })

  // The list would scroll if it got its keys.
  ui.intercept_keys(event => not works_during_question(event))
  if has_room(columns, rows) and ui.is_pressed(:char('y')) { game.confirm_drop() }
  if ui.is_pressed(:char('n')) or ui.is_pressed(:escape) { game.cancel_drop() }
}

fn works_during_question(event: tui.Event) -> Bool {
  event is :key(:char('y' | 'n' | 'q') | :escape, :plain) | :key(:char('c' | 'z' | 'l'), :ctrl)
}

fn key_line(keys: Str) { ui.label("{keys}  q quit", style: look.faint) }

fn is_digit_pressed(digit: Card) -> Bool { ui.is_pressed(:char(Char(u8('0' + digit)))) }

// Some terminals send it as Ctrl-H.
fn is_backspace_pressed() -> Bool {
  ui.is_pressed(:backspace) or ui.is_pressed(:char('h'), mods: :ctrl)
}

fn prompt(act: Act) -> Text {
  if act.is_full() { return "The strip is full. Press p to perform it." }
  if act.safe_cards().is_empty() {
    return "None of your cards is safe. Undo, or perform it as it is."
  }

  beat = act.routine.beat()
  prop = act.routine.on_foot() else return "Beat {beat + 1}: nothing lands, so she rests."
  need = match prop {
    :barrel => "Odd cards only."
    :ball => "Any flight will do."
    :table => "It needs {long_flight} or more."
  }

  "Beat {beat + 1}: the {prop.name} is on her {foot_on(beat).name} foot. {need}"
}

fn notice_line(app: App) {
  match app.notice {
    some(:refused(card, refusal)) =>
      ui.label(hand.explain(app.act, card, refusal), style: look.warning)
    some(:no_way) => ui.label(coach_lines.no_way)
    some(:ready(free)) => ui.label(coach_lines.ready(free.way))
    some(:nothing_to_hint) => ui.label(coach_lines.nothing_to_hint)
    none if app.advice() is some(hint) => ui.label(coach_lines.hint(hint.way))
    none => ui.label("")
  }
}

fn card_keys(edit app: App) {
  for card in 0..=highest_card {
    if is_digit_pressed(card) { app.lay(card) }
  }

  if ui.is_pressed(:left) { app.move_pick(-1) }
  if ui.is_pressed(:right) { app.move_pick(1) }
  if ui.is_pressed(:char('u')) or is_backspace_pressed() { app.take_back() }
  if ui.is_pressed(:char('h')) { app.ask_for_hint() }
  if ui.is_pressed(:char('?')) { app.open_rules() }
  if ui.is_pressed(:char('p')) { app.perform() }
  if ui.is_pressed(:enter) or ui.is_pressed(:char(' ')) {
    if app.picked() is some(card) { app.lay(card) }
  }
}
