// What the screen shows, and what each key does.
import extra/term_ui as ui
import extra/tui { Style }
import ./act { Act }
import ./app { App, hint_price }
import ./arcs
import ./board
import ./hand
import ./look
import ./replay { Replay }
import ./routine { foot_on, highest_card, long_flight }
import ./score { Score }
import ./stage
import ./strip { Window }
import ./theater

// This runs again after every key or timer, so change the state only inside a handler, such as
// `if ui.is_pressed(…)` or `if ui.every(…)`.
pub fn show(edit app: App) {
  match app.scene {
    :cards => {
      card_table(app)
      card_keys(edit app)
    }
    :performance(playing) => {
      performance(app, playing)
      performance_keys(edit app)
    }
  }

  if ui.is_pressed(:char('q')) { ui.quit() }
}

fn card_table(app: App) {
  header(app, app.points())
  board.show(app.act)
  ui.canvas((edit frame) => {
    window = Window.around(app.act.routine.beat(), frame.columns)
    arcs.draw_plan(edit frame, app.act.routine, app.picked(), window)
  })

  ui.canvas(height: :fixed(strip.height), (edit frame) => {
    strip.draw(edit frame, app.act, Window.around(app.act.routine.beat(), frame.columns))
  })

  ui.row(height: :fixed(stage.height), () => {
    ui.column(width: :fixed(hand.width + 1), () => {
      ui.label(prompt(app.act))
      ui.canvas(height: :fixed(hand.height), (edit frame) => {
        hand.draw(edit frame, app.act, app.picked())
      })

      notice_line(app)
    })

    ui.canvas(width: :at_most(stage.width), (edit frame) => {
      if frame.columns == stage.width {
        stage.draw(edit frame, app.act.routine, F64(app.act.routine.beat()))
      }
    })
  })

  ui.label(
    "0-9 lay  ←→ pick  Enter lay it  u undo  h hint (-{hint_price})  p perform  q quit",
    style: look.faint,
  )
}

fn performance(app: App, playing: Replay) {
  header(app, app.points_for(playing.so_far()))
  theater.show(playing)
  ui.label("{theater.key_help(playing)}  Esc back to the cards  q quit", style: look.faint)
}

fn performance_keys(edit app: App) {
  if edit app.scene is :performance(playing) { theater.keys(edit playing) }
  if ui.is_pressed(:escape) { app.scene = :cards }
}

fn header(app: App, points: Int) {
  ui.row(gap: 2, () => {
    ui.label(app.billing.title, style: look.strong, width: :fill)
    ui.label("House {Score.of(app.house).total()}", style: look.faint)
    ui.label("Score {points}", style: look.strong)
  })
}

fn prompt(act: Act) -> Text {
  if act.is_full() { return "The strip is full. Press p to perform it." }
  if act.safe_cards().is_empty() {
    return "None of your cards is safe. Undo, or perform it as it is."
  }

  beat = act.routine.beat()
  prop = act.routine.on_foot() else return "Beat {beat + 1}: nothing lands, so she rests."
  need = match prop {
    :barrel => "It needs an odd card."
    :ball => "Any flight will do."
    :table => "It needs {long_flight} or more."
  }

  "Beat {beat + 1}: the {prop.name} is on her {foot_on(beat).name} foot. {need}"
}

fn notice_line(app: App) {
  match app.notice {
    some(:refused(card, refusal)) =>
      ui.label(hand.explain(app.act, card, refusal), style: Style { color: :red })
    some(:no_way) => ui.label("The coach sees no way from here. Take some cards back.")
    some(:nothing_to_hint) => ui.label("Every request is met. Now show them a trick of your own.")
    none if app.hint() is some(way) =>
      ui.label("Coach: for {board.title(way.request)}, lay {board.digits(way.cards)}.")
    none => ui.label("")
  }
}

fn card_keys(edit app: App) {
  for card in 0..=highest_card {
    if ui.is_pressed(:char(Char(u8('0' + card)))) { app.lay(card) }
  }

  if ui.is_pressed(:left) { app.move_pick(-1) }
  if ui.is_pressed(:right) { app.move_pick(1) }
  if ui.is_pressed(:char('u')) or ui.is_pressed(:backspace) { app.take_back() }
  if ui.is_pressed(:char('h')) { app.ask_for_hint() }
  if ui.is_pressed(:char('p')) { app.perform() }
  if ui.is_pressed(:enter) or ui.is_pressed(:char(' ')) {
    if app.picked() is some(card) { app.lay(card) }
  }
}
