// What the screen shows, and what each key does.
import extra/term_ui as ui
import extra/tui { Style }
import ./act { Act }
import ./app { App }
import ./hand
import ./look
import ./routine { foot_on, highest_card, long_flight }
import ./strip { Window }

// This runs again after every key or timer, so change the state only inside a handler, such as
// `if ui.is_pressed(…)` or `if ui.every(…)`.
pub fn show(edit app: App) {
  card_table(app)
  card_keys(edit app)
  if ui.is_pressed(:char('q')) { ui.quit() }
}

fn card_table(app: App) {
  ui.label(app.billing.title, style: look.strong)
  ui.spacer()
  ui.canvas(height: :fixed(strip.height), (edit frame) => {
    strip.draw(edit frame, app.act, Window.around(app.act.routine.beat(), frame.columns))
  })

  ui.label(prompt(app.act))
  ui.canvas(
    height: :fixed(hand.height),
    (edit frame) => hand.draw(edit frame, app.act, app.picked()),
  )
  notice_line(app)
  ui.label("0-9 lay  ←→ pick  Enter lay it  u undo  q quit", style: look.faint)
}

fn prompt(act: Act) -> Text {
  if act.is_full() { return "The strip is full." }
  if act.safe_cards().is_empty() { return "None of your cards is safe. Take some back." }

  beat = act.routine.beat()
  prop = act.routine.on_foot() else return "Beat {beat + 1}: nothing lands, so she rests."
  need = match prop {
    :barrel => "It needs an odd card."
    :ball => "Any flight will do."
    :table => "It needs {long_flight} or more."
  }

  "Beat {beat + 1}: the {prop.name} is on her {foot_on(beat).name} foot. {need}"
}

fn notice_line(app: App) {
  match app.notice {
    some(:refused(card, refusal)) =>
      ui.label(hand.explain(app.act, card, refusal), style: Style { color: :red })
    none => ui.label("")
  }
}

fn card_keys(edit app: App) {
  for card in 0..=highest_card {
    if ui.is_pressed(:char(Char(u8('0' + card)))) { app.lay(card) }
  }

  if ui.is_pressed(:left) { app.move_pick(-1) }
  if ui.is_pressed(:right) { app.move_pick(1) }
  if ui.is_pressed(:char('u')) or ui.is_pressed(:backspace) { app.take_back() }
  if ui.is_pressed(:enter) or ui.is_pressed(:char(' ')) {
    if app.picked() is some(card) { app.lay(card) }
  }
}
