// Runs the real main on a simulated machine, for the tests in this folder that need a disk, a
// terminal or more than one game.
import extra/tui
import server/scenarios { HostProcess, read_file_bytes, start_command }
import ../book { Book }
import ../book_file
import ../main

pub const book_path = "shows/scrapbook"

pub fn on_a_machine(story: fn()) { scenarios.run(main.main, autostart: false, story) }

pub fn launch(number: Str = "", book: Str = "shows") -> HostProcess {
  process = start_command("{number} --book {book}", has_terminal: true)
  scenarios.wait(1s)
  process
}

pub fn screen_of(process: HostProcess) -> Text {
  var pane = tui.Pane.new(80, 24, 0)
  _ = pane.push(process.terminal_output().bytes)
  pane.frame(0).text()
}

// Types the keys, and returns the screen once it has settled.
pub fn press(process: HostProcess, keys: Str) -> Text {
  process.type_text(keys)
  scenarios.wait(200ms)
  screen_of(process)
}

pub fn quit(process: HostProcess) {
  process.type_text("q")
  expect process.wait_for_exit(1s) == 0
}

pub fn play_and_quit(number: Str, keys: Str) -> Text {
  process = launch(number)
  screen = press(process, keys)
  quit(process)
  screen
}

pub fn lay_346_in(book: Str) -> HostProcess {
  process = launch("42", book)
  _ = press(process, "\r346")
  process
}

pub fn copy_of_book() -> List<u8> { read_file_bytes(book_path) else panic("there's no book") }

pub fn book_on_disk() -> Book { book_file.decode(copy_of_book()) }
