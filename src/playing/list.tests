// The scrapbook's list of shows. drops.tests has d and its question.
import random
import server/scenarios
import ../game { Game }
import ../repertoire { Billing }
import ./machine { launch, on_a_machine, play_and_quit, press, screen_of }
import ./player { Player, down, end, home, page_down, page_up, right, screen_after, up }
import ./screen_text { listed, numbers_listed, strip_of }

test "an empty book says so, and has nothing to play or view" {
  var player = Player.new(42)
  screen = player.press("b").text()
  expect screen.contains("The scrapbook is empty.")
    and player.press("{down}{up}v\r").text() == screen
  expect player.press("\x1b").text() == screen_after("", 42)
}

test "the list has each show that I've changed, the latest first" with scenarios {
  on_a_machine(() => {
    _ = play_and_quit("42", "\r34630630pnpnpna53")
    _ = play_and_quit("42", "\r3")
    rows = play_and_quit("7", "\rb").lines().map(line => line.words().list().join(" "))
    expect rows[2..5] == [
      "> 42 43 against 366, 1 of 6 requests unfinished: act 1, 1 card",
      "43 no best unfinished: act 1, 2 cards",
      "",
    ]

    process = launch()
    expect screen_of(process).starts_with("Show 42 ") and strip_of(screen_of(process)) == "3"
    screen = press(process, "b\x1b[B\r")
    expect screen.starts_with("Show 43 ") and strip_of(screen) == "53"
  })
}

test "Esc returns from the list to where I was" {
  var player = Player.new(42)
  before = player.press(each("h3{right}", "34630630pnpnpn")).text()
  expect player.press("b7u").text().contains("Your scrapbook")
  expect player.press("\x1b").text() == before
}

test "v opens the best attempt's curtain, where either side can be watched, and changes nothing" {
  var player = Player.new(42)
  _ = player.press("34630630pnpnpnb\r346306307pnpnpnb\r7")
  list = player.press("b").text()
  expect listed(list) == ["> 42 43 against 366, 1 of 6 requests unfinished: act 1, 1 card"]
  (show, book) = (player.game.show, player.game.book)
  best = player.press("v").text()
  expect best.contains("You     43   34630630\n") and not best.contains("A new best")
  for (key, ending) in [("1", "The house routine"), ("4", "Score 43")] {
    expect player.press("{key}{right.repeat(30)}").text().lines()[0].trim_end().ends_with(ending)
    expect player.press("nu\x1b").text() == best
  }

  expect player.press("ahpn{each("\x1b", "b")}").text() == list
  expect (player.game.show, player.game.book) == (show, book)
}

test "v does nothing for a show that has no best" {
  expect screen_after("5bv") == screen_after("5b")
}

test "n deals a show that isn't in the book" {
  var player = Player.new(42)
  _ = player.press("bnpn")
  dealt = player.game.show.number

  // This game has the same luck, and so would deal that show again.
  player.game = Game.start(player.game.book, dealt, random.new(0))
  expect player.press("bn").text().contains("Beat 1: the barrel")
  expect player.game.show.number != dealt and player.game.book.numbers() == [dealt]
}

test "a long list scrolls, and Enter plays the show that's marked" {
  var player = Player.new(0)
  _ = player.press("pnpnpna".repeat(30))
  expect listed(player.press("b").text()).size == 21
  for number in reverse 0..30 {
    marked = listed(player.press("").text()).filter(line => line.starts_with(">"))
    expect marked.size == 1 and marked[0].starts_with("> {number} 0 against ")
    _ = player.press(down)
  }

  _ = player.press("{up}v\x1b")
  expect player.press("").text().contains("> 1 ")
  expect player.press("\r").text().starts_with("Show 1  Act 1 of 3")
}

test "Page Down and Page Up move by a screenful, and End and Home to the ends" {
  var player = Player.new(0)
  _ = player.press("pnpnpna".repeat(30))
  for (key, chosen) in [
    ("b", 29),
    (page_down, 9),
    (page_down, 0),
    (page_up, 20),
    (end, 0),
    (home, 29),
  ] {
    expect numbers_listed(player.press(key).text()).words().has(">{chosen}")
  }
}

test "the widest line of the list is whole at 80 by 24" {
  var player = Player.new(u32.max_value() - 29)
  _ = player.press("{"pnpnpna".repeat(29)}")
  for round in 0..2 {
    player.game.open_show(u32.max_value())
    for billing in Billing.all {
      player.copy_the_house()
      if round == 0 or billing is not :gala { _ = player.press("pn") }
    }
  }

  screen = player.press("b").text()
  expect screen.contains("6 of 6 requests") and screen.contains("unfinished: act 3, 36 cards")
  expect not screen.contains("…")
}

test "the list's keys, and the widest question with its own, are whole at 80 by 24" {
  (keys, line) = each(
    ("pnb", "↑↓ choose  Enter play  v view its best  d drop  n new show  Esc back  q quit"),
    ("pnbd", "Drop show 4294967295?  y drop  n/Esc keep  q quit"),
    ("pnpnpnbd", "Drop show 4294967295? Its best stays in the list.  y drop  n/Esc keep  q quit"),
  )
  expect screen_after(keys, u32.max_value()).lines()[23].trim_end() == line
}
