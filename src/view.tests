// A Session runs the view with no terminal.
import ./helpers { cards_of }
import ./playing/player { Player, every_key, left, right, screen_after, staircase_seed }
import ./playing/screen_text { advised }

test "the longest hint that a strip could hold fits beside the hand" {
  billing = each(Billing.all)
  for request in billing.favorites() {
    for size in 1..=billing.beats {
      line = way_line("Coach: for", Way { request, cards: List.filled(size, Card(5)) })
      expect line.char_count() <= hand.width
      expect line.contains("{request}") and advised(line) == "5".repeat(size)
    }
  }
}

test "a performance plays by itself, and scores each trick as it's completed" {
  var player = Player.new()
  expect player.press("53405340p").text().contains("Score 0")
  expect player.wait(1s)
    .text()
    .contains("Beat 2: her right foot kicks the ball, to land on beat 5.")
  over = player.wait(7s).text()
  expect over.contains("The audience is on its feet!") and over.contains("Score 49")
  expect player.session.next_timeout() is none
}

test "a performance can be paused and stepped, and leaves the cards as they were" {
  var player = Player.new()
  _ = player.press("534p ")
  expect player.wait(1s).text().contains("The table is tossed in")
  expect player.press("{right}{right}{right}{left}7u").text().contains("Beat 2: her right foot")
  expect player.press("\x1b").text() == screen_after("534")
}

test "the applause tells an unmet request from no trick at all" {
  to_the_end = "p{right.repeat(20)}"
  expect screen_after("534{to_the_end}").contains("Somebody coughs.")
  expect screen_after("384900900{to_the_end}", staircase_seed).contains("a request went unmet.")
}

test "a show has three acts, and ends with their points" (seed: u32) {
  var player = Player.new(seed), total = 0
  for billing in Billing.all {
    expect player.press("").text().contains(billing.title)
    player.copy_the_house()
    expect player.press("").text().contains("The strip is full.")
    total += Score.of(player.game.app.house).total()
    _ = player.press("pn")
  }

  screen = player.press("n").text()
  expect screen.contains("You scored {total}, and the house {total}.") and not screen.contains("☆")
}

test "a hint is charged to its own act, and n does nothing until the act is performed" {
  expect screen_after("n").contains("Act 1 of 3")
  expect screen_after("hpn", staircase_seed).contains("Score 0")
  expect screen_after("hpnpnpn", staircase_seed).contains("You scored -5,")
}

test "the curtain stars only the requests that were met" {
  screen = screen_after("53405340pnpnpn")
  expect screen.contains("★ 5340 Market Day") and (screen.count("★"), screen.count("☆")) == (1, 5)
}

test "after the curtain, the house routines can be watched and another show begun" {
  var player = Player.new()
  watching = player.press("pnpnpn2").text()
  expect watching.contains("Act 2 of 3") and watching.contains("The house routine")
  expect player.wait(17s).text().contains("The audience is on its feet!")
  expect player.press("n\x1b").text().contains("The curtain falls on show 0")
  _ = player.press("a")
  expect player.game.app == App.new(1)
}

test "no line is cut short on a screen of 80 by 24" (seed: u32, choices: List<u8>) {
  var player = Player.new(seed)
  for choice in choices.first_items(60) {
    expect not player.press(every_key[choice % every_key.size]).text().contains("…")
  }
}

test "on every step of a replay, the strip's end mark is whole or absent" {
  var player = Player.new(42)
  _ = player.press("34630630p ")
  for _ in 0..20 {
    screen = player.press(right).text()
    expect screen.count("┤") == screen.count("┤end")
  }

  expect player.press("").text().contains("The audience is on its feet!")
}

test "another show goes on with the next show's attempt" {
  var player = Player.new(43)
  left_at = player.press("53").text()
  player.game.open_show(42)
  expect player.press("pnpnpna").text() == left_at
}

test "the curtain says whether the total is a new best, or gives the best that stands" {
  var player = Player.new(42)
  for (keys, total, standing) in [
    ("34630630", 43, "A new best"),
    ("h34630630", 38, "Your best of 43 stands."),
    ("346306307", 43, "Your best of 43 stands."),
    ("346306306", 49, "A new best"),
  ] {
    player.game.open_show(42)
    screen = player.press("{keys}pnpnpn").text()
    expect screen.contains("You scored {total},") and screen.contains(standing)
    expect screen.lower_ascii().count("best") == 1
  }
}

test "4, 5 and 6 replay my own acts to their scores, after hints" {
  var player = Player.new(42)
  curtain_text = player.press("h346306306pn3581308130pn5pn").text()
  book_before = player.game.book
  for at, (cards, points) in [("346306306", 44), ("3581308130", 49), ("5", 0)] {
    top = player.press("{at + 4}{right.repeat(30)}").text().lines()[0].trim_end()
    expect top.starts_with("Act {at + 1} of 3") and top.ends_with("Score {points}")
    expect player.game.app.scene is :encore(_, _, playing)
      and playing.act.routine.cards() == cards_of(cards)
    expect player.press("n\x1b").text() == curtain_text
  }

  expect player.game.book == book_before
}
