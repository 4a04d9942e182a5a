// The coach as a player meets her: ready requests, hints, their price and her warnings.
import extra/term_ui as ui
import ../act { Act }
import ../board
import ../coach { advise }
import ../helpers { cards_of }
import ../model
import ../repertoire { Billing }
import ../routine { Card }
import ./player { Player, screen_after, staircase_show }
import ./screen_text { advised, has_all, has_warning, may_cost, not_all, offers }

// Lays cards, takes them back and buys hints, and then takes back every card.
fn Player.dither(edit self, choices: [u8]) {
  for choice in choices.first_items(30) {
    if choice % 3 == 0 { _ = @press("h") }
    if choice % 7 == 6 { _ = @press("u") } else { @play(choice / 3) }
  }

  _ = @press("u".repeat(@game.show.act.routine.beat()))
}

// Lays some of the house routine and then random cards, until the model is quick enough.
fn Player.stray(edit self, copied: u8, choices: [u8]) {
  _ = @press(board.digits(@game.show.house.routine.cards()[..copied % 12]))
  for choice in choices {
    if model.spare_beats(@game.show.act) <= 5 { return }
    @play(choice)
  }
}

// Presses h and lays what she advises, once for each request. Returns whether she gave a warning.
fn Player.follow_the_coach(edit self) -> Bool {
  var was_warned = false
  for _ in @game.show.act.requests {
    screen = @press("h").text()
    if has_warning(screen) { was_warned = true }
    if advised(screen) is some(cards) { _ = @press(cards) }
  }

  was_warned
}

// What the coach would say on each beat so far, written from the first beat.
fn routes_advised(act: Act) -> List<List<Card>> {
  var earlier = copy act, routes = List<List<Card>>()
  for _ in 0..=act.routine.beat() {
    if advise(earlier) is some(said) { routes.push(earlier.routine.cards() + said.way.cards) }
    earlier.take_back()
  }

  routes
}

// Ready requests, and what a hint costs

test "a request is ready when it can be laid straight off, and scores once it has been" {
  expect screen_after("534").contains("☆ 5340 Market Day      ready: 05340")
  expect not screen_after("", staircase_show).contains("ready")
  met = screen_after("53405340")
  expect met.contains("★ 5340 Market Day      Bravo!") and met.contains("+49")
  expect met.contains("Score 49") and screen_after("53405340u").contains("Score 0")
}

test "typing the cards of a hint or a ready request earns a Bravo" (
  number: u32,
  billing: Billing,
  choices: List<u8>,
) {
  var player = Player.new(number)
  player.skip_to(billing)
  for choice in choices.first_items(20) {
    screen = player.press("h").text()
    for cards in offers(screen, ", lay ") + offers(screen, "ready: ") {
      var trial = Player { game: player.game, session: ui.Session.new((80, 24)) }
      expect trial.press(cards).text().count("Bravo!") > screen.count("Bravo!")
      expect trial.game.show.act.routine.cards()
        == player.game.show.act.routine.cards() + cards_of(cards)
    }

    if choice % 5 == 4 { _ = player.press("u") } else { player.play(choice) }
  }
}

test "a hint stays while it's followed, and is paid for once" {
  expect screen_after("h", staircase_show).contains("for 630 Staircase, lay 34630630.")
  followed = screen_after("h346huh", staircase_show)
  expect followed.contains("lay 630630.") and followed.contains("Score -5")
  expect not screen_after("h32", staircase_show).contains("Coach")
  expect screen_after("h34630630", staircase_show).contains("Score 38")
}

test "a hint that's taken back and laid again, or asked for a beat sooner, is paid for once" {
  (keys, cards) = each(("3hu3", "4630630"), ("3huh", "34630630"), ("3huh34uu", "34630630"))
  screen = screen_after(keys, staircase_show)
  expect screen.contains("lay {cards}.") and screen.contains("Score -5")
}

test "a hint that has nothing to offer is free" {
  screen = screen_after("53405340h")
  expect screen.contains("Every request is met.") and screen.contains("Score 49")
  expect screen_after("h").contains("A request is ready.") and screen_after("h").contains("Score 0")
  stuck = screen_after("77700009960h", 42)
  expect stuck.contains("The coach sees no way") and stuck.contains("Score 0")
}

test "with no way to any request, the coach says so and charges nothing" {
  screen = screen_after("pn53608130813h")
  expect screen.contains("The coach sees no way") and screen.contains("Score 49")
  expect not has_warning(screen)
}

// Which way she advises

test "the coach doesn't advise a false start that has been taken back" {
  expect screen_after("pnpn35h", 4).contains("lay 67001252512525.")
  expect screen_after("pnpn35huuh", 4).contains("A request is ready.")
}

test "the coach chose every card of a hint, whatever was laid and bought before" (
  number: u32,
  billing: Billing,
  choices: List<u8>,
) {
  var player = Player.new(number)
  player.skip_to(billing)
  for choice in choices.first_items(30) {
    _ = player.press("h")
    if choice % 3 == 0 { _ = player.press("uu") } else { player.play(choice) }
    for cards in offers(player.press("").text(), ", lay ") {
      expect routes_advised(player.game.show.act)
        .has(player.game.show.act.routine.cards() + cards_of(cards))
    }
  }
}

test "the coach finds a way that needs a second route, or another request's cards" {
  (number, keys) = each((12, "95"), (134, "pn5"))
  [cards] = offers(screen_after("{keys}h", u32(number)), ", lay ") else panic("there's no hint")
  expect screen_after("{keys}{cards}", u32(number)).contains("Bravo!")
}

test "if no lead-in spares the other requests' cards, the coach still takes the nearest" {
  (number, keys, request, size, scores) = each(
    (288, "pnpn374700707", "55500", 13, (14, 9)),
    (1494, "pn33773008091", "31", 6, (0, -5)),
    (40, "pn386170", "8013", 13, (0, -5)),
  )
  var player = Player.new(u32(number))
  expect player.press(keys).text().contains("Score {scores.0}")
  screen = player.press("h").text()
  expect screen.contains("Score {scores.1}") and screen.contains(not_all)
  cards = advised(screen) else panic("there's no advice")
  expect screen.contains("Coach: for {request} ") and cards.size == size
  expect player.press(cards).text().contains("★ {request} ")
}

test "the coach passes over a nearer request, to spare the cards that the open ones need" {
  screen = screen_after("pnpn529701h", 4)
  expect screen.contains("for 52512 Cradle, lay 3005251252512.") and screen.contains(not_all)
  expect screen_after("pnpn5297011", 4).contains("☆ 64113 Moving Day     ready:")
}

// Keeping every request in reach, or warning that she can't

test "after any false start, the coach leads from the first beat through every request" (
  number: u32,
  billing: Billing,
  choices: List<u8>,
) {
  var player = Player.new(number)
  player.skip_to(billing)
  player.dither(choices)
  for _ in player.game.show.act.requests {
    screen = player.press("h").text()
    advice = offers(screen, ", lay ") + offers(screen, "ready: ")
    if advice.first() is some(cards) { _ = player.press(cards) }
  }

  expect player.press("").text().count("Bravo!") == billing.request_count
}

test "following the coach meets every request, where the nearest way would lose one" {
  (number, keys) = each((0, "pn5"), (14, "pn9"), (3, "pnpn567"))
  var player = Player.new(u32(number))
  _ = player.press(keys)
  expect not player.follow_the_coach()
  expect player.press("").text().count("Bravo!") == player.game.show.billing.request_count
}

test "of two ready requests, the coach names the one that keeps the rest, for nothing" {
  var player = Player.new(40)
  expect player.press("pnpn355").text().count("ready: ") == 2
  screen = player.press("h").text()
  expect screen.contains("A request is ready. For 55500 Flash, lay 50055500.")
  expect screen.contains("Score 0") and not has_warning(screen)
  _ = player.press("50055500")
  expect not player.follow_the_coach() and player.press("").text().count("Bravo!") == 3
}

test "a ready request can lose another with no warning, until I ask the coach" {
  var player = Player.new(40)
  offered = player.press("pnpn355").text()
  expect offered.contains("64113 Moving Day     ready: 1136411364") and not has_warning(offered)
  expect player.press("1136411364").text().contains("Score 55")
  expect has_all(player.press("h").text(), [
    "A request is ready. For 55500 Flash, lay 5005550055.",
    not_all,
    "Score 55",
  ])
}

test "if the requests can't all be met, the screen says so for as long as the hint shows" {
  var player = Player.new(6)
  expect player.press("pn5840037037017").text().contains("Score 20")
  screen = player.press("h").text()
  expect screen.contains("for 7401 Windmill, lay 40074017401.") and screen.contains("Score 15")
  expect screen.contains(not_all) and player.press("4").text().contains(not_all)
  expect not has_warning(player.press("uu").text())
  expect player.press("7").text().contains(not_all)
  met = player.press("40074017401").text()
  expect met.contains("Bravo!") and not has_warning(met)
}

test "at her limit, the screen says that her way may cost another request while it shows" {
  set_time_limit(120s)
  var player = Player.new(328)
  screen = player.press("pnpn5h").text()
  cards = advised(screen) else panic("there's no advice")
  expect screen.contains(may_cost) and not screen.contains(not_all)
  expect player.press(cards[..1]).text().contains(may_cost)
  met = player.press(cards[1..]).text()
  expect met.contains("Bravo!") and not has_warning(met)
}

test "the coach's advice keeps every request in reach, or else she says that they aren't" (
  number: u32,
  copied: u8,
  choices: [u8; 20],
) {
  var player = Player.new(number)
  player.skip_to(each(Billing.evening, Billing.gala))
  player.stray(copied, choices)
  for choice in choices[..4] {
    var trial = Player { game: player.game, session: ui.Session.new((80, 24)) }
    screen = trial.press("h").text()
    is_possible = model.can_meet_all(trial.game.show.act)
    if advised(screen) is some(cards) {
      _ = trial.press(cards)
      expect screen.contains(not_all) == not is_possible
      expect has_warning(screen) or model.can_meet_all(trial.game.show.act)
    } else {
      expect not is_possible or screen.contains("Every request is met.")
    }

    player.play(choice)
  }
}

test "from anywhere, following the coach meets every request unless she warns at the outset" (
  number: u32,
  billing: Billing,
  choices: List<u8>,
) {
  var player = Player.new(number)
  player.skip_to(billing)
  for choice in choices.first_items(6) { player.play(choice) }
  screen = player.press("h").text()
  if has_warning(screen) or screen.contains("The coach sees no way") { return }
  expect not player.follow_the_coach()
  expect player.press("").text().count("Bravo!") == billing.request_count
}
