// What each screen shows, and which keys work, at 80 by 24 and at other sizes.
import server/scenarios { HostProcess }
import ../helpers { cards_of }
import ../repertoire { Billing }
import ../replay { tick_length }
import ../routine { Card }
import ./machine {
  book_on_disk, copy_of_book, launch, lay_346_in, on_a_machine, press, quit, screen_of,
}
import ./player { Player, down, every_key, screen_after, to_each_scene }
import ./screen_text { advised, has_warning, offers }

type SmallColumns = Int where 60 <= it <= 80
type SmallRows = Int where 17 <= it <= 24

fn asks_for_room(screen: Str) -> Bool { screen.contains("Enlarge to 80x24") }

fn faces(screen: Str) -> List<Card> {
  cards_of("0123456789").filter(card => {
    screen.contains("│ {card} │") or screen.contains("┃ {card} ┃")
  })
}

// The score, the coach's cards and her warning, and each card's face.
fn essentials(screen: Str) -> (List<Text>, Text?, Bool, List<Card>) {
  scores = offers(screen, "Score ") + offers(screen, "You scored ")
  (scores, advised(screen), has_warning(screen), faces(screen))
}

// Few values, on both sides of the least room that the question needs.
const widths: List<Int> = [0, 30, 40, 59, 60, 61, 80]
const heights: List<Int> = [0, 1, 3, 5, 16, 17, 18, 24]
const list_keys: List<Text> = ["d", "y", "d", "y", "n", "\x1b", "b", down]

// The list is open, and has more shows than fit on 17 rows. The second has a best too.
fn player_with_a_long_list() -> Player {
  var player = Player.new(u32.max_value())
  for number in u32.max_value() - 15..=u32.max_value() {
    player.game.open_show(number)
    if number == u32.max_value() - 1 { _ = player.press("pnpnpnb\r") }
    _ = player.press("5")
  }

  _ = player.press("b")
  player
}

fn resize(process: HostProcess, size: (Int, Int)) {
  process.resize(size.0, size.1)
  scenarios.wait(200ms)
}

// The full size

test "no line is cut short on a screen of 80 by 24" (number: u32, choices: List<u8>) {
  var player = Player.new(number)
  for choice in choices.first_items(60) {
    expect not player.press(every_key[choice % every_key.size]).text().contains("…")
  }
}

// Asking for room

test "every scene asks for 80 by 24 on just the screens that are smaller" {
  var player = Player.new(12)
  _ = player.press(each(to_each_scene))
  for columns in [17, 18, 34, 35, 59, 60, 61, 70, 79, 80, 81, 200] {
    for rows in 1..=26 {
      player.session.resize((columns, rows))
      screen = player.press("").text()
      expect asks_for_room(screen) == (columns < 80 or rows < 24)
      expect asks_for_room(screen) or not screen.contains("…")
    }
  }
}

test "after a failed save, every scene says so on any screen, and still asks for room" {
  var player = Player.new(u32.max_value())
  expect not player.press(each(to_each_scene)).text().contains("Not saved")
  player.game.note_save(has_worked: false)
  for columns in [17, 27, 28, 59, 60, 79, 80, 200] {
    for rows in 1..=25 {
      player.session.resize((columns, rows))
      screen = player.press("").text()
      expect screen.starts_with("Not saved")
      if columns < 28 and rows == 1 { continue }  // There's no room for both.
      expect asks_for_room(screen) == (columns < 80 or rows < 24)
      expect asks_for_room(screen) or not screen.contains("…")
    }
  }
}

test "a small screen lights no unsafe card, and asks to be enlarged" {
  var player = Player.new(42)
  player.skip_to(:gala)
  _ = player.press("5")
  safe = player.accepted()
  for columns in 0..=80 {
    for rows in 0..=24 {
      player.session.resize((columns, rows))
      lit = player.highlighted()
      expect lit.all(card => safe.has(card))

      // The words themselves need one row of 17 columns.
      if columns < 17 or rows == 0 { continue }
      is_warned = asks_for_room(player.press("").text())
      expect is_warned or lit == safe
      expect is_warned == (columns < 80 or rows < 24)
      if columns >= 60 and rows >= 17 { expect lit == safe }
    }
  }
}

// Playing on a small screen

test "from 60 by 17 up, the keys, the score, the hand and the advice are as on a full screen" (
  number: u32,
  billing: Billing,
  choices: List<u8>,
  columns: SmallColumns,
  rows: SmallRows,
) {
  var full = Player.new(number), small = Player.new(number, (Int(columns), Int(rows)))
  full.skip_to(billing)
  small.skip_to(billing)
  for choice in choices.first_items(20) {
    keys = every_key[choice % every_key.size] + if choice % 3 == 0 { "h" } else { "" }
    expect essentials(small.press(keys).text()) == essentials(full.press(keys).text())
    expect (small.game.show, small.game.book) == (full.game.show, full.game.book)
  }
}

test "asking for 80 by 24 hides neither the score, the hand nor the hint" {
  [cards] = offers(screen_after("95h", 12), ", lay ") else panic("there's no hint")
  var player = Player.new(12, each((70, 20), (60, 17)))
  screen = player.press("95h").text()
  expect asks_for_room(screen) and screen.contains("Score -5") and screen.contains("lay {cards}.")
  expect faces(screen).size == 10
  expect screen.lines().any(line => line.trim_end().ends_with("lay {cards}."))
}

test "the warning that it isn't saved hides neither the score, the hand nor the hint" {
  var player = Player.new(6, each((80, 24), (60, 17)))
  shown = essentials(player.press("pn5840037037017h").text())
  player.game.note_save(has_worked: false)
  expect essentials(player.press("").text()) == shown
}

test "a screen with no room for the arcs still shows the cards" {
  var player = Player.new(size: (60, 17))
  expect player.press("5").text().contains("Beat 2: the ball")
}

test "at 60 by 17, the curtain shows each act's points, the total and the best" {
  var player = Player.new(42, (60, 17))
  screen = player.press("pnpnpn").text()
  expect screen.count("You      0") == 3
  expect screen.contains("You scored 0,") and screen.contains("A new best")
}

test "any keys work on a screen of any size" (
  number: u32,
  choices: List<u8>,
  columns: u8,
  rows: u8,
) {
  var player = Player.new(number, (columns, rows))
  for choice in choices.first_items(30) {
    _ = player.press(every_key[choice % every_key.size])
    _ = player.wait(tick_length)
  }
}

test "the keys work on a screen with no room at all, except those of a drop" {
  var player = Player.new(12, each((0, 0), (1, 1), (80, 0), (0, 24))), full = Player.new(12)
  for key in "?\r95hupnpnpn2\x1bapnb".chars.map(c => "{c}") + [down, "v", "\x1b", "\r", "pnb"] {
    (_, _) = (player.press("{key}"), full.press("{key}"))
    expect (player.game.show, player.game.book) == (full.game.show, full.game.book)
  }

  _ = player.press("dy")
  expect (player.game.show, player.game.book) == (full.game.show, full.game.book)
}

// Room for the question about a drop

test "a show is dropped only by a y to a question that's on the screen, with its number" (
  moves: List<(u8, u8, u8)>,
) {
  set_time_limit(120s)
  var player = player_with_a_long_list()
  for (width, height, choice) in moves.first_items(20) {
    player.session.resize((widths[width % widths.size], heights[height % heights.size]))
    key = list_keys[choice % list_keys.size]
    (screen, before) = (player.press("").text(), player.game.book)
    _ = player.press(key)
    for number in before.numbers() {
      if player.game.book.pages.get(number) != before.pages.get(number) {
        expect key == "y" and screen.contains("Drop show {number}?")
      }
    }
  }
}

test "from 60 by 17 up, the question gives the show's whole number, and y drops it" {
  var player = player_with_a_long_list()
  (keys, number) = each(("", u32.max_value()), (down, u32.max_value() - 1))
  _ = player.press("{keys}d")
  if each(false, true) { player.game.note_save(has_worked: false) }
  for size in [(200, 60), (80, 24), (60, 24)] + List.filled_by(21, less => (80 - less, 17)) {
    player.session.resize(size)
    expect player.press("").text().contains("Drop show {number}?")
  }

  _ = player.press("y")
  expect player.game.book.unfinished(number) is none
}

test "under 60 by 17, d asks nothing, and n, Esc and q still answer a question that's open" {
  small = each((0, 0), (40, 3), (59, 17), (60, 16), (59, 80), (200, 16))
  var player = Player.new(42)
  list = player.press("346b").text()
  _ = player.press("d")

  // The y comes with the new size, before anything has been drawn for it.
  player.session.resize(small)
  _ = player.press("y")
  answer = each("n", "\x1b", "q")
  _ = player.press(answer)
  expect player.session.has_quit() == (answer == "q") and player.game.book.numbers() == [42]
  if answer == "q" { return }

  _ = player.press("d")
  player.session.resize((80, 24))
  expect player.press("y").text() == list
}

test "under 60 by 17, d and y leave the book as it is" with scenarios {
  on_a_machine(() => {
    quit(lay_346_in("shows"))
    before = copy_of_book()
    process = launch()
    resize(process, each((40, 3), (30, 5), (59, 17), (60, 16)))
    _ = press(process, "bdy")
    quit(process)
    expect copy_of_book() == before
  })
}

test "if the screen shrinks during the question, y waits until there's room" with scenarios {
  on_a_machine(() => {
    quit(lay_346_in("shows"))
    before = copy_of_book()
    process = launch()
    resize(process, (60, 17))
    expect press(process, "bd").contains("Drop show 42?")
    resize(process, (40, 3))
    _ = press(process, "y")
    resize(process, (60, 17))
    expect screen_of(process).contains("Drop show 42?") and copy_of_book() == before
    _ = press(process, "y")
    expect book_on_disk().numbers() == []
  })
}
