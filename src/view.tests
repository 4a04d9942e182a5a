// A Session runs the view with no terminal.
import random
import ./helpers { cards_of }
import ./playing/player {
  Player, down, every_key, left, right, screen_after, staircase_seed, to_each_scene, up,
}
import ./playing/screen_text { advised, listed }

fn laid_after(keys: Str) -> List<Int> {
  var player = Player.new()
  _ = player.press(keys)
  player.game.app.act.routine.cards().map(card => Int(card))
}

test "a digit lays its card, and u or Backspace takes it back" {
  expect screen_after("").contains("Beat 1: the barrel is on her left foot. Odd cards only.")
  expect screen_after("534").contains("Beat 4: nothing lands, so she rests.")
  expect laid_after("5340u\x7f") == [5, 3]
}

test "an unsafe card stays in the hand, and the screen says why until the next key" {
  expect laid_after("54") == [5]
  expect screen_after("54").contains("A 4 would land on beat 6, and so does the barrel.")
  expect screen_after("4").contains("A 4 would bring the barrel back to the same foot.")
  expect screen_after("533").contains("The table needs a flight of 4 or more.")
  expect not screen_after("45").contains("A 4 would")
}

test "an 8 is refused in good English" {
  expect screen_after("8", 42).contains("An 8 would bring the barrel back")
}

test "the arrows move among the safe cards, and Enter lays one" {
  expect laid_after("\r") == [3]
  expect laid_after("{right}\r") == [5]
  expect laid_after("{left}{right}{right}{left} ") == [3]
}

// The whole hand fits on a screen of 60 by 17.
type Columns = Int where 60 <= it <= 250
type Rows = Int where 17 <= it <= 80

test "the highlighted cards are just those that the game accepts" (
  seed: u32,
  choices: List<u8>,
  columns: Columns,
  rows: Rows,
) {
  var player = Player.new(seed)
  player.skip_to(each(Billing.all))
  for choice in choices.first_items(40) {
    accepted = cards_of("0123456789").filter(card => {
      var trial = copy player.game.app
      trial.lay(card)
      trial.act.routine.beat() > player.game.app.act.routine.beat()
    })

    for size in [(Int(columns), Int(rows)), (80, 24)] {
      player.session.resize(size)
      expect player.highlighted() == accepted
    }

    player.play(choice)
  }
}

test "on every beat of a show, a card is highlighted just when its key lays it" {
  var player = Player.new(42, each((60, 17), (80, 24), (200, 60)))
  for billing in Billing.all {
    expect player.game.app.billing == billing
    for card in player.game.app.house.routine.cards() {
      expect player.highlighted() == player.accepted()
      _ = player.press("h{right}")
      expect player.highlighted() == player.game.app.act.safe_cards()
      _ = player.press("{card}")
    }

    expect player.game.app.act.is_full() and player.highlighted() == [] and player.accepted() == []
    _ = player.press("pn")
  }
}

test "nothing is highlighted where no card can be laid" {
  var player = Player.new()
  _ = player.press(each("5?", "5p", "pnpnpn", "pnpnpn3"))
  expect player.highlighted() == [] and player.accepted() == []
}

test "the longest hint that a strip could hold fits beside the hand" {
  billing = each(Billing.all)
  for request in billing.favorites() {
    for size in 1..=billing.beats {
      line = way_line("Coach: for", Way { request, cards: List.filled(size, Card(5)) })
      expect line.char_count() <= hand.width
      expect line.contains("{request}") and advised(line) == "5".repeat(size)
    }
  }
}

test "a performance plays by itself, and scores each trick as it's completed" {
  var player = Player.new()
  expect player.press("53405340p").text().contains("Score 0")
  expect player.wait(1s)
    .text()
    .contains("Beat 2: her right foot kicks the ball, to land on beat 5.")
  over = player.wait(7s).text()
  expect over.contains("The audience is on its feet!") and over.contains("Score 49")
  expect player.session.next_timeout() is none
}

test "a performance can be paused and stepped, and leaves the cards as they were" {
  var player = Player.new()
  _ = player.press("534p ")
  expect player.wait(1s).text().contains("The table is tossed in")
  expect player.press("{right}{right}{right}{left}7u").text().contains("Beat 2: her right foot")
  expect player.press("\x1b").text() == screen_after("534")
}

test "the applause tells an unmet request from no trick at all" {
  to_the_end = "p{right.repeat(20)}"
  expect screen_after("534{to_the_end}").contains("Somebody coughs.")
  expect screen_after("384900900{to_the_end}", staircase_seed).contains("a request went unmet.")
}

test "a show has three acts, and ends with their points" (seed: u32) {
  var player = Player.new(seed), total = 0
  for billing in Billing.all {
    expect player.press("").text().contains(billing.title)
    player.copy_the_house()
    expect player.press("").text().contains("The strip is full.")
    total += Score.of(player.game.app.house).total()
    _ = player.press("pn")
  }

  screen = player.press("n").text()
  expect screen.contains("You scored {total}, and the house {total}.") and not screen.contains("☆")
}

test "a hint is charged to its own act, and n does nothing until the act is performed" {
  expect screen_after("n").contains("Act 1 of 3")
  expect screen_after("hpn", staircase_seed).contains("Score 0")
  expect screen_after("hpnpnpn", staircase_seed).contains("You scored -5,")
}

test "the curtain stars only the requests that were met" {
  screen = screen_after("53405340pnpnpn")
  expect screen.contains("★ 5340 Market Day") and (screen.count("★"), screen.count("☆")) == (1, 5)
}

test "after the curtain, the house routines can be watched and another show begun" {
  var player = Player.new()
  watching = player.press("pnpnpn2").text()
  expect watching.contains("Act 2 of 3") and watching.contains("The house routine")
  expect player.wait(17s).text().contains("The audience is on its feet!")
  expect player.press("n\x1b").text().contains("The curtain falls on show 0")
  _ = player.press("a")
  expect player.game.app == App.new(1)
}

test "the rules fit on the screen, and the game is as it was afterward" {
  page = screen_after("53?")
  expect page.contains("The table needs a long flight") and page.contains("its score.")
  expect screen_after("53?4\r") == screen_after("53")
}

test "no line is cut short on a screen of 80 by 24" (seed: u32, choices: List<u8>) {
  var player = Player.new(seed)
  for choice in choices.first_items(60) {
    expect not player.press(every_key[choice % every_key.size]).text().contains("…")
  }
}

test "on every step of a replay, the strip's end mark is whole or absent" {
  var player = Player.new(42)
  _ = player.press("34630630p ")
  for _ in 0..20 {
    screen = player.press(right).text()
    expect screen.count("┤") == screen.count("┤end")
  }

  expect player.press("").text().contains("The audience is on its feet!")
}

test "at 80 by 24, the cards' top line gives the show's number" {
  top = screen_after("pn", u32.max_value()).lines()[0]
  expect top.starts_with("Show 4294967295  Act 2 of 3: The Evening House")
}

test "another show goes on with the next show's attempt" {
  var player = Player.new(43)
  left_at = player.press("53").text()
  player.game.open_show(42)
  expect player.press("pnpnpna").text() == left_at
}

test "the curtain says whether the total is a new best, or gives the best that stands" {
  var player = Player.new(42)
  for (keys, total, standing) in [
    ("34630630", 43, "A new best"),
    ("h34630630", 38, "Your best of 43 stands."),
    ("346306307", 43, "Your best of 43 stands."),
    ("346306306", 49, "A new best"),
  ] {
    player.game.open_show(42)
    screen = player.press("{keys}pnpnpn").text()
    expect screen.contains("You scored {total},") and screen.contains(standing)
    expect screen.lower_ascii().count("best") == 1
  }
}

test "4, 5 and 6 replay my own acts to their scores, after hints" {
  var player = Player.new(42)
  curtain_text = player.press("h346306306pn3581308130pn5pn").text()
  book_before = player.game.book
  for at, (cards, points) in [("346306306", 44), ("3581308130", 49), ("5", 0)] {
    top = player.press("{at + 4}{right.repeat(30)}").text().lines()[0].trim_end()
    expect top.starts_with("Act {at + 1} of 3") and top.ends_with("Score {points}")
    expect player.game.app.scene is :encore(_, _, playing)
      and playing.act.routine.cards() == cards_of(cards)
    expect player.press("n\x1b").text() == curtain_text
  }

  expect player.game.book == book_before
}

test "an empty book says so, and has nothing to play or view" {
  var player = Player.new(42)
  screen = player.press("b").text()
  expect screen.contains("The scrapbook is empty.")
    and player.press("{down}{up}v\r").text() == screen
  expect player.press("\x1b").text() == screen_after("", 42)
}

test "Esc returns from the list to where I was" {
  var player = Player.new(42)
  before = player.press(each("h3{right}", "34630630pnpnpn")).text()
  expect player.press("b7u").text().contains("Your scrapbook")
  expect player.press("\x1b").text() == before
}

test "v opens the best attempt's curtain, where either side can be watched, and changes nothing" {
  var player = Player.new(42)
  _ = player.press("34630630pnpnpnb\r346306307pnpnpnb\r7")
  list = player.press("b").text()
  expect listed(list) == ["> 42 43 against 366, 1 of 6 requests unfinished: act 1, 1 card"]
  (app, book) = (player.game.app, player.game.book)
  best = player.press("v").text()
  expect best.contains("You     43   34630630\n") and not best.contains("A new best")
  for (key, ending) in [("1", "The house routine"), ("4", "Score 43")] {
    expect player.press("{key}{right.repeat(30)}").text().lines()[0].trim_end().ends_with(ending)
    expect player.press("nu\x1b").text() == best
  }

  expect player.press("ahpn{each("\x1b", "b")}").text() == list
  expect (player.game.app, player.game.book) == (app, book)
}

test "v does nothing for a show that has no best" {
  expect screen_after("5bv") == screen_after("5b")
}

test "n deals a show that isn't in the book" {
  var player = Player.new(42)
  _ = player.press("bnpn")
  dealt = player.game.app.seed

  // This game has the same luck, and so would deal that show again.
  player.game = Game.start(player.game.book, dealt, random.new(0))
  expect player.press("bn").text().contains("Beat 1: the barrel")
  expect player.game.app.seed != dealt and player.game.book.shows() == [dealt]
}

test "a long list scrolls, and Enter plays the show that's marked" {
  var player = Player.new(0)
  _ = player.press("pnpnpna".repeat(30))
  expect listed(player.press("b").text()).size == 21
  for number in reverse 0..30 {
    marked = listed(player.press("").text()).filter(line => line.starts_with(">"))
    expect marked.size == 1 and marked[0].starts_with("> {number} 0 against ")
    _ = player.press(down)
  }

  _ = player.press("{up}v\x1b")
  expect player.press("").text().contains("> 1 ")
  expect player.press("\r").text().starts_with("Show 1  Act 1 of 3")
}

test "the widest line of the list is whole at 80 by 24" {
  var player = Player.new(u32.max_value() - 29)
  _ = player.press("{"pnpnpna".repeat(29)}")
  for round in 0..2 {
    player.game.open_show(u32.max_value())
    for billing in Billing.all {
      player.copy_the_house()
      if round == 0 or billing is not :gala { _ = player.press("pn") }
    }
  }

  screen = player.press("b").text()
  expect screen.contains("6 of 6 requests") and screen.contains("unfinished: act 3, 36 cards")
  expect not screen.contains("…")
}

test "the list's keys, and the widest question with its own, are whole at 80 by 24" {
  (keys, line) = each(
    ("pnb", "↑↓ choose  Enter play  v view its best  d drop  n new show  Esc back  q quit"),
    ("pnbd", "Drop show 4294967295?  y drop  n/Esc keep  q quit"),
    ("pnpnpnbd", "Drop show 4294967295? Its best stays in the list.  y drop  n/Esc keep  q quit"),
  )
  expect screen_after(keys, u32.max_value()).lines()[23].trim_end() == line
}

test "in every scene, Backspace does just what u does, however the terminal sends it" {
  keys = each(to_each_scene + ["346", "95h", "346b", "346bd"])
  var player = Player.new(12), with_u = Player.new(12)
  (_, _) = (player.press(keys), with_u.press(keys))
  expect player.press(each("\x7f", "\x08")).text() == with_u.press("u").text()
  expect (player.game.app, player.game.book) == (with_u.game.app, with_u.game.book)
}
