// foot-juggler
//
// Runs the game on the terminal until the player quits.
import cli
import io
import random
import screen_io { ScreenIo }
import settings
import system
import tasks
import terminal
import extra/term_ui as ui
import ./book_file { Flaw }
import ./game { Game }
import ./shelf { Conflict, Shelf }
import ./view

// The Foot Juggler's Cards: lay throw cards on a strip of beats, and keep three objects aloft.
data Options {
  number: u32?,     // play the show that has this number
  book: cli.File?,  // keep the scrapbook here, and not in ~/.local/share/foot-juggler
}

Options is cli.Cli { number as "SHOW", book as "--book FOLDER" }

// How long the program has to finish after a signal such as SIGTERM.
const time_to_stop = 5s

// Takes over the terminal, runs the view until it ends, and then puts the terminal back.
fn run_on_screen(edit game: Game, folder: Path) -> ui.Ending {
  (ending, received) = terminal.full_screen(time_to_stop, screen => with ScreenIo = screen.io() {
    ui.run(edit game, (edit draft, edit provider) => with ui.View = edit provider {
      view.present(edit draft)

      // Nothing is painted until this returns, so the player never sees a change that's still due.
      save_change(edit draft, folder)
    })
  })

  // If a signal stopped the program, it exits by that signal once main has returned.
  if received is some(signal) { Signals.exit_with_signal(signal) }
  ending
}

fn save_change(edit game: Game, folder: Path) {
  claim game.saving is not :due
  claim if game.saving is :saved and old game.saving is not :saved { shelf.save returned _ }

  if game.saving is not :due { return }

  // A panic here counts as a failed save. Left to the event loop, it would undo a move that may
  // already be in the file.
  book = game.book
  tasks.isolated(() => shelf.save(folder, book)) catch _ {
    game.note_save(has_worked: false)
    return
  }

  game.note_save(has_worked: true)
}

fn play(folder: Path, number: u32?) -> u8 {
  (opened, book) = shelf.open(folder) catch e {
    complain(folder, match e {
      Flaw(:damaged) => "is damaged"
      Flaw(:invalid_page(flawed)) => "has cards or a score that can't be right, in show {flawed}"
      Conflict(conflict) => conflict.text
      io.Error(error) => "can't be read: {error.unquoted()}"
    })

    return 1
  }

  var game = Game.start(book, number, random.new(Random.below(Int.max_value())))
  with Shelf = take opened {
    ending = run_on_screen(edit game, folder) catch e {
      return io.report(1, "foot-juggler: can't use the terminal: {e}")
    }

    if game.saving is :failed { save_before_exit(game, folder) }
    match ending {
      :quit => 0
      :interrupted => 130  // as a shell reports Ctrl-C
    }
  }
}

fn save_before_exit(game: Game, folder: Path) {
  shelf.save(folder, game.book) catch e {
    complain(folder, match e {
      Conflict(conflict) => "wasn't saved, since it {conflict.text}"
      io.Error(error) => "wasn't saved: {error.unquoted()}"
    })
  }
}

fn complain(folder: Path, trouble: Str) {
  Log.line(system.unquoted_line("foot-juggler: the scrapbook in {folder.display()} {trouble}"))
}

pub fn main() -> u8 {
  options = cli.read<Options>("foot-juggler") catch e { return cli.report(e) }
  if options.book is some(folder) { return play(folder.path(), options.number) }
  usual = settings.path("HOME/.local/share/foot-juggler")
    else return io.report(1, "foot-juggler: HOME isn't set, so name a scrapbook with --book FOLDER")
  play(usual, options.number)
}
