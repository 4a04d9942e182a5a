// Plays shows in the built program, PROGRAM, on a terminal of its own.
import exec
import settings
import tasks
import extra/tui
import /src/book { Book, Finish }
import /src/repertoire { Billing }
import /src/shelf { Shelf }
import /src/show { Show }

// What to type, and what the screen should then show. The last act fills the longest strip.
const show_42: List<(Text, Text)> = [
  ("\r", "Beat 1: the barrel"),
  ("4", "back to the same foot"),
  ("34630630", "Bravo!"),
  ("p", "Beat 2: her right foot kicks the ball"),
  ("n358130813061507041704170", "Score 115"),
  ("pn525125251236411364113451519905000073", "Score 174"),
  ("pn", "You scored 332, and the house 366."),
]

// The coach tries as many positions here as she ever does.
const show_328: List<(Text, Text)> = [("\rpnpn5h", "may cost another request.")]

// `screen` is a terminal emulator, which plays the program's output.
type Running { child: exec.Child, screen: tui.Pane }

fn start(number: Int, folder: Str) -> Running {
  program = settings.text("PROGRAM") else panic("PROGRAM isn't set")
  options = exec.Start {
    input: :terminal,
    output: :terminal,
    error: :terminal,
    rows: 24,
    columns: 80,
    input_permit: exec.any_input(),
  }

  command = exec.any_program(program, ["{number}", "--book", folder])
  :started(child) = exec.start(command, options) else panic("it didn't start")
  Running { child, screen: tui.Pane.new(80, 24, 0) }
}

fn Running.press(edit self, keys: Str, until: Str) {
  terminal = Exec.stream(@child, :input) else panic("it has no terminal")
  terminal.add(keys.bytes)
  while not @screen.frame(0).text().contains(until) {
    output = tasks.limit_waits(10s, () => terminal.next()) catch _ { none }
    _ = @screen.push(output else panic("it didn't show {until}, but {@screen.frame(0).text()}"))
  }
}

fn Running.expect_exit(self, code: Int) {
  terminal = Exec.stream(@child, :input) else panic("it has no terminal")

  // Read to the end, since it can't end while the terminal's buffer is full.
  while tasks.limit_waits(10s, () => terminal.next()) is not none {}
  if exec.wait_for_end(@child) != :exited(code) { panic("it didn't exit with {code}") }
}

fn Running.quit(edit self) {
  @press("q", until: "")
  @expect_exit(0)
}

fn play(number: Int, steps: [(Text, Text)]) {
  var game = start(number, "book")
  game.press("", until: "The Foot Juggler's Cards")
  for (keys, text) in steps { game.press(keys, until: text) }
  game.quit()
}

fn hold_a_book_until_killed() {
  var first = start(12, "new/book")
  first.press("", until: "The Foot Juggler's Cards")
  first.press("\r95h9", until: "lay 0002061360360.")

  var second = start(12, "new/book")
  second.press("", until: "is in use")
  second.expect_exit(1)

  _ = exec.stop(first.child, :kill, 0s)
  var third = start(12, "new/book")
  third.press("", until: "lay 0002061360360.")
  third.quit()
}

// Every strip of every show is full.
fn finished_shows(count: u32) -> Book {
  var book = Book.new()
  for number in 0..count {
    var show = Show.new(number)
    for _ in Billing.all {
      for card in show.house.routine.cards() { show.lay(card) }
      show.perform()
      show.take_bow()
    }

    _ = book.keep_finished(number, Finish { attempt: show.attempt(), total: show.total() })
  }

  book
}

fn open_a_thousand_shows() {
  with Shelf = take shelf.open("full").0 { shelf.save("full", finished_shows(1000)) }
  started = Clock.monotonic()
  var game = start(42, "full")
  game.press("", until: "The Foot Juggler's Cards")
  opening = Clock.monotonic() - started

  game.press("\r", until: "Beat 1:")
  var times = List<Duration>()
  for beat, card in "346306306".bytes {
    pressed = Clock.monotonic()
    game.press("{Char(card)}", until: "Beat {beat + 2}:")
    times.push(Clock.monotonic() - pressed)
  }

  game.press("b", until: "366 against 366, 6 of 6 requests")
  game.press("npnbd", until: "Drop show")
  answered = Clock.monotonic()
  game.press("y", until: "> 42 ")
  dropping = Clock.monotonic() - answered
  game.quit()

  // The median leaves out a pause that other tests cause on the same machine.
  laying = times.sorted()[times.size / 2]
  Console.print(
    "With 1,000 shows, it opened in {opening}. A card took {laying}, and a drop {dropping}."
  )
  if opening > 2s or laying > 100ms { panic("that's too slow") }
}

fn main() {
  play(42, show_42)
  play(328, show_328)
  hold_a_book_until_killed()
  open_a_thousand_shows()
}
