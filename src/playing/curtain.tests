// The end of a show: its total, its best, and going on to another.
import server/scenarios
import ../repertoire { Billing }
import ../score { Score }
import ./machine { launch, on_a_machine, play_and_quit, press, screen_of }
import ./player { Player, screen_after, staircase_show }
import ./screen_text { has_all }

test "a show has three acts, and ends with their points" (number: u32) {
  var player = Player.new(number), total = 0
  for billing in Billing.all {
    expect player.press("").text().contains(billing.title)
    player.copy_the_house()
    expect player.press("").text().contains("The strip is full.")
    total += Score.of(player.game.show.house).total()
    _ = player.press("pn")
  }

  screen = player.press("n").text()
  expect screen.contains("You scored {total}, and the house {total}.") and not screen.contains("☆")
}

test "a hint is charged to its own act, and n does nothing until the act is performed" {
  expect screen_after("n").contains("Act 1 of 3")
  expect screen_after("hpn", staircase_show).contains("Score 0")
  expect screen_after("hpnpnpn", staircase_show).contains("You scored -5,")
}

test "the curtain stars only the requests that were met" {
  screen = screen_after("53405340pnpnpn")
  expect screen.contains("★ 5340 Market Day") and (screen.count("★"), screen.count("☆")) == (1, 5)
}

test "the curtain says whether the total is a new best, or gives the best that stands" {
  var player = Player.new(42)
  for (keys, total, standing) in [
    ("34630630", 43, "A new best"),
    ("h34630630", 38, "Your best of 43 stands."),
    ("346306307", 43, "Your best of 43 stands."),
    ("346306306", 49, "A new best"),
  ] {
    player.game.open_show(42)
    screen = player.press("{keys}pnpnpn").text()
    expect screen.contains("You scored {total},") and screen.contains(standing)
    expect screen.lower_ascii().count("best") == 1
  }
}

test "my best lasts from one game to the next, until I beat it" with scenarios {
  on_a_machine(() => {
    expect has_all(play_and_quit("42", "\r34630630pnpnpn"), ["You scored 43,", "A new best"])
    expect has_all(play_and_quit("42", "\rh34630630pnpnpn"), [
      "You scored 38,", "best of 43 stands",
    ])
    expect has_all(play_and_quit("42", "\r346306307pnpnpn"), [
      "You scored 43,", "best of 43 stands",
    ])
    expect play_and_quit("42", "\rbv").contains("You     43   34630630\n")
    process = launch("42")
    expect has_all(press(process, "\r346306306pnpnpn"), ["You scored 49,", "A new best"])
    _ = press(process, "4")
    scenarios.wait(10s)
    expect has_all(screen_of(process), ["Score 49", "The audience is on its feet!"])
  })
}

test "another show goes on with the next show's attempt" {
  var player = Player.new(43)
  left_at = player.press("53").text()
  player.game.open_show(42)
  expect player.press("pnpnpna").text() == left_at
}

test "the Gala's n ends the show, and show 0 follows the highest" {
  var player = Player.new(u32.max_value())
  expect player.press("pnpnp").text().lines()[23].contains("n end the show")
  screen = player.press("na").text()
  expect screen.starts_with("Show 0  Act 1 of 3") and screen == screen_after("", 0)
}
