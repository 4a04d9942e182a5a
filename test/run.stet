// Plays shows in the built program, PROGRAM, on a terminal of its own.
import exec
import net
import settings
import tasks
import extra/tui

// What to type, and what the screen should then show. The last act fills the longest strip.
const show_42: List<(Text, Text)> = [
  ("\r", "Beat 1: the barrel"),
  ("4", "back to the same foot"),
  ("34630630", "Bravo!"),
  ("p", "Beat 2: her right foot kicks the ball"),
  ("n358130813061507041704170", "Score 115"),
  ("pn525125251236411364113451519905000073", "Score 174"),
  ("pn", "You scored 332, and the house 366."),
]

// The coach tries as many positions here as she ever does.
const show_328: List<(Text, Text)> = [("\rpnpn5h", "may cost another request.")]

// Plays the program's output on `screen`, which is a terminal emulator, until that shows `text`.
fn wait_for(terminal: net.Conn, edit screen: tui.Pane, text: Str) {
  while not screen.frame(0).text().contains(text) {
    output = tasks.limit_waits(10s, () => terminal.next()) catch _ { none }
    _ = screen.push(output else panic("it didn't show {text}, but {screen.frame(0).text()}"))
  }
}

fn play(show: Int, steps: [(Text, Text)]) {
  program = settings.text("PROGRAM") else panic("PROGRAM isn't set")
  options = exec.Start {
    input: :terminal,
    output: :terminal,
    rows: 24,
    columns: 80,
    input_permit: exec.any_input(),
  }

  command = exec.any_program(program, ["{show}", "--book", "book"])
  :started(child) = exec.start(command, options) else panic("it didn't start")
  terminal = Exec.stream(child, :input) else panic("it has no terminal")
  var screen = tui.Pane.new(80, 24, 0)
  wait_for(terminal, edit screen, "The Foot Juggler's Cards")
  for (keys, text) in steps {
    terminal.add(keys.bytes)
    wait_for(terminal, edit screen, text)
  }

  terminal.add("q".bytes)

  // Read to the end, since it can't end while the terminal's buffer is full.
  while tasks.limit_waits(10s, () => terminal.next()) is not none {}
  if not exec.wait_for_end(child) is :exited(0) { panic("it didn't end cleanly") }
}

fn main() {
  play(42, show_42)
  play(328, show_328)
}
