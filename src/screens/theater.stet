// The screen for a replay: the juggler on her stage, beside the arcs that her throws trace.
import extra/term_ui as ui
import ../arcs
import ../board
import ../keys { key_line }
import ../replay { Replay, tick_length }
import ../routine { foot_on }
import ../score { Score }
import ../show { Show }
import ../stage
import ../strip { Window }

const stage_width = 26

// The strip follows this far behind the juggler, since a replay is about what has been thrown.
const strip_lag = 5

// The act that's being played, which n ends.
pub fn present_performance(edit show: Show, playing: Replay) {
  draw(playing)
  next = if show.billing is :gala { "end the show" } else { "next act" }
  key_line("{key_help(playing)}  Esc back to the cards  n {next}")
  replay_keys(edit show)
  if ui.is_pressed(:char('n')) { show.take_bow() }
}

// An act that's watched from the curtain.
pub fn present_encore(edit show: Show, playing: Replay) {
  draw(playing)
  key_line("{key_help(playing)}  Esc back")
  replay_keys(edit show)
}

fn replay_keys(edit show: Show) {
  show.control_replay((edit playing) => {
    if playing.is_running() and ui.every("replay", tick_length) { playing.advance() }
    if ui.is_pressed(:char(' ')) { playing.toggle() }
    if ui.is_pressed(:left) { playing.step_back() }
    if ui.is_pressed(:right) { playing.step_forward() }
  })

  if ui.is_pressed(:escape) { show.go_back() }
}

fn key_help(playing: Replay) -> Text {
  space = if playing.is_over() { "again" } else if playing.is_paused { "play" } else { "pause" }
  "Space {space}  ←→ step"
}

fn draw(playing: Replay) {
  seen = playing.so_far()
  board.draw(seen)
  ui.row(height: :fill, () => {
    ui.canvas(width: :fixed(stage_width), (edit frame) => {
      stage.draw(edit frame, playing.act.routine, playing.time())
    })

    ui.with_size((columns, _) => {
      window = Window.around(playing.beat() - strip_lag, columns)
      ui.canvas((edit frame) => arcs.draw_replay(edit frame, seen.routine, playing.time(), window))
      ui.canvas(height: :fixed(strip.height), (edit frame) => strip.draw(edit frame, seen, window))
    })
  })

  ui.label(commentary(playing))
}

fn commentary(playing: Replay) -> Text {
  if playing.is_over() { return applause(playing) }
  beat = playing.beat()
  if beat < 0 { return "The table is tossed in from the wings." }
  step = playing.act.routine.steps.get(beat) else return "She gathers everything on her feet."
  prop = step.prop else return "Beat {beat + 1}: she rests."
  kick = "Beat {beat + 1}: her {foot_on(beat).name} foot kicks the {prop.name}"
  "{kick}, to land on beat {beat + step.card + 1}."
}

fn applause(playing: Replay) -> Str {
  score = Score.of(playing.act)
  if playing.act.requests.all(request => score.has(request)) {
    return "The audience is on its feet!"
  }

  if score.awards.is_empty() {
    "Somebody coughs."
  } else {
    "Warm applause, but a request went unmet."
  }
}
