// Watching an act: as it's performed, and again after the curtain.
import ../helpers { cards_of }
import ../show { Show }
import ./player { Player, left, right, screen_after, staircase_show }

test "a performance plays by itself, and scores each trick as it's completed" {
  var player = Player.new()
  expect player.press("53405340p").text().contains("Score 0")
  expect player.wait(1s)
    .text()
    .contains("Beat 2: her right foot kicks the ball, to land on beat 5.")
  over = player.wait(7s).text()
  expect over.contains("The audience is on its feet!") and over.contains("Score 49")
  expect player.session.next_timeout() is none
}

test "a performance can be paused and stepped, and leaves the cards as they were" {
  var player = Player.new()
  _ = player.press("534p ")
  expect player.wait(1s).text().contains("The table is tossed in")
  expect player.press("{right}{right}{right}{left}7u").text().contains("Beat 2: her right foot")
  expect player.press("\x1b").text() == screen_after("534")
}

test "a replay tells of a rest and of the last landings, and then Space starts it over" {
  var player = Player.new(0)
  expect player.press("5340p {right.repeat(4)}").text().contains("Beat 4: she rests.")
  expect player.press(right).text().contains("She gathers everything on her feet.")
  over = player.press(right.repeat(3)).text()
  expect over.contains("Somebody coughs.") and over.lines()[23].starts_with("Space again")
  again = player.press(" ").text()
  expect again.lines()[23].starts_with("Space pause") and again == screen_after("5340p", 0)
}

test "the applause tells an unmet request from no trick at all" {
  to_the_end = "p{right.repeat(20)}"
  expect screen_after("534{to_the_end}").contains("Somebody coughs.")
  expect screen_after("384900900{to_the_end}", staircase_show).contains("a request went unmet.")
}

test "on every step of a replay, the strip's end mark is whole or absent" {
  var player = Player.new(42)
  _ = player.press("34630630p ")
  for _ in 0..20 {
    screen = player.press(right).text()
    expect screen.count("┤") == screen.count("┤end")
  }

  expect player.press("").text().contains("The audience is on its feet!")
}

test "after the curtain, the house routines can be watched and another show begun" {
  var player = Player.new()
  watching = player.press("pnpnpn2").text()
  expect watching.contains("Act 2 of 3") and watching.contains("The house routine")
  expect player.wait(17s).text().contains("The audience is on its feet!")
  expect player.press("n\x1b").text().contains("The curtain falls on show 0")
  _ = player.press("a")
  expect player.game.show == Show.new(1)
}

test "4, 5 and 6 replay my own acts to their scores, after hints" {
  var player = Player.new(42)
  curtain_text = player.press("h346306306pn3581308130pn5pn").text()
  book_before = player.game.book
  for at, (cards, points) in [("346306306", 44), ("3581308130", 49), ("5", 0)] {
    top = player.press("{at + 4}{right.repeat(30)}").text().lines()[0].trim_end()
    expect top.starts_with("Act {at + 1} of 3") and top.ends_with("Score {points}")
    expect player.game.show.scene is :encore(_, _, playing)
      and playing.act.routine.cards() == cards_of(cards)
    expect player.press("n\x1b").text() == curtain_text
  }

  expect player.game.book == book_before
}
