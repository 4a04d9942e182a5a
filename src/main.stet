// foot-juggler
//
// Runs the game on the terminal until the player quits.
import cli
import io
import random
import screen_io { ScreenIo }
import terminal
import extra/term_ui as ui
import ./book { Book }
import ./game { Game }
import ./view

// The Foot Juggler's Cards: lay throw cards on a strip of beats, and keep three objects aloft.
data Options {
  seed: u32?,  // deal the show that has this number
}

Options is cli.Cli { seed as "SHOW" }

// How long the program has to finish after a signal such as SIGTERM.
const time_to_stop = 5s

// Takes over the terminal, runs the view until it ends, and then puts the terminal back.
fn run_on_screen(edit game: Game) -> ui.Ending {
  (ending, received) = terminal.full_screen(time_to_stop, screen => with ScreenIo = screen.io() {
    ui.run(edit game, (edit draft, edit provider) => with ui.View = edit provider {
      view.show(edit draft)
    })
  })

  // If a signal stopped the program, it exits by that signal once main has returned.
  if received is some(signal) { Signals.exit_with_signal(signal) }
  ending
}

fn main() -> u8 {
  options = cli.read<Options>("foot-juggler") catch e { return cli.report(e) }
  var game = Game.start(Book.new(), options.seed, random.new(Random.below(Int.max_value())))
  ending = run_on_screen(edit game) catch e {
    return io.report(1, "foot-juggler: can't use the terminal: {e}")
  }

  match ending {
    :quit => 0
    :interrupted => 130  // as a shell reports Ctrl-C
  }
}
