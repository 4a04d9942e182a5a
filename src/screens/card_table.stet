// The screen on which the cards are laid.
import extra/term_ui as ui
import ../act { Act }
import ../arcs
import ../board
import ../coach_lines
import ../game { Game }
import ../hand
import ../keys { is_backspace_pressed, is_digit_pressed, key_line }
import ../look
import ../routine { foot_on, highest_card, long_flight }
import ../show { Show, hint_price }
import ../stage
import ../strip { Window }

pub fn present(edit game: Game, shown: Show, columns: Size) {
  draw(shown, columns)
  game.play((edit show) => card_keys(edit show))
  if ui.is_pressed(:char('b')) { game.open_list() }
}

fn card_keys(edit show: Show) {
  for card in 0..=highest_card {
    if is_digit_pressed(card) { show.lay(card) }
  }

  if ui.is_pressed(:left) { show.move_pick(-1) }
  if ui.is_pressed(:right) { show.move_pick(1) }
  if ui.is_pressed(:char('u')) or is_backspace_pressed() { show.take_back() }
  if ui.is_pressed(:char('h')) { show.ask_for_hint() }
  if ui.is_pressed(:char('?')) { show.open_rules() }
  if ui.is_pressed(:char('p')) { show.perform() }
  if ui.is_pressed(:enter) or ui.is_pressed(:char(' ')) {
    if show.picked() is some(card) { show.lay(card) }
  }
}

fn draw(show: Show, columns: Size) {
  board.draw(show.act, show.advice()?.warning.map(kind => coach_lines.warning(kind)))
  ui.canvas((edit frame) => {
    window = Window.around(show.act.routine.beat(), frame.columns)
    arcs.draw_plan(edit frame, show.act.routine, show.picked(), window)
  })

  ui.canvas(height: :fixed(strip.height), (edit frame) => {
    strip.draw(edit frame, show.act, Window.around(show.act.routine.beat(), frame.columns))
  })

  ui.row(height: :fixed(stage.height), () => {
    ui.column(width: :fixed(min(hand.width + 1, columns)), () => {
      ui.label(prompt(show.act))
      ui.canvas(height: :fixed(hand.height), (edit frame) => {
        hand.draw(edit frame, show.act, show.picked())
      })

      notice_line(show)
    })

    if columns > hand.width + stage.width {
      ui.canvas(width: :fixed(stage.width), (edit frame) => {
        stage.draw(edit frame, show.act.routine, F64(show.act.routine.beat()))
      })
    }
  })

  key_line("0-9/Enter lay  ←→ pick  u undo  h hint (-{hint_price})  p perform  b book  ? rules")
}

fn prompt(act: Act) -> Text {
  if act.is_full() { return "The strip is full. Press p to perform it." }
  if act.safe_cards().is_empty() {
    return "None of your cards is safe. Undo, or perform it as it is."
  }

  beat = act.routine.beat()
  prop = act.routine.on_foot() else return "Beat {beat + 1}: nothing lands, so she rests."
  need = match prop {
    :barrel => "Odd cards only."
    :ball => "Any flight will do."
    :table => "It needs {long_flight} or more."
  }

  "Beat {beat + 1}: the {prop.name} is on her {foot_on(beat).name} foot. {need}"
}

fn notice_line(show: Show) {
  match show.notice {
    some(:refused(card, refusal)) =>
      ui.label(hand.explain(show.act, card, refusal), style: look.warning)
    some(:no_way) => ui.label(coach_lines.no_way)
    some(:ready(free)) => ui.label(coach_lines.ready(free.way))
    some(:nothing_to_hint) => ui.label(coach_lines.nothing_to_hint)
    none if show.advice() is some(hint) => ui.label(coach_lines.hint(hint.way))
    none => ui.label("")
  }
}
