// A player at the keys, for the tests in this folder. The view runs with no terminal and no disk.
import random
import extra/term_ui as ui
import extra/tui { Frame }
import ../board
import ../book { Book }
import ../game { Game }
import ../helpers { cards_of }
import ../repertoire { Billing }
import ../replay { tick_length }
import ../routine { Card }
import ../view

pub const left = "\x1b[D"
pub const right = "\x1b[C"
pub const up = "\x1b[A"
pub const down = "\x1b[B"
pub const page_up = "\x1b[5~"
pub const page_down = "\x1b[6~"
pub const home = "\x1b[H"
pub const end = "\x1b[F"

// This show's matinee asks for 5340, which can be begun on the first beat.
pub const market_day_show = 0

// This one asks for 630, which takes two throws to lead into.
pub const staircase_show = 2

// The rules, the cards, a replay, the curtain, each side's routine after it, an empty list, a list
// with a show, a best's curtain, and the question about a show without a best and with one.
pub const to_each_scene: List<Text> = [
  "?", "", "pnpn5p", "pnpnpn", "pnpnpn2", "pnpnpn5", "b", "pnpnpnb", "pnpnpnbv", "pnbd", "pnpnpnbd",
]

pub data Player { game: Game, session: ui.Session }

pub fn Player.new(number: u32 = market_day_show, size: (Int, Int) = (80, 24)) -> Player {
  var game = Game.start(Book.new(), number, random.new(0))
  game.play((edit show) => show.go_back())
  Player { game, session: ui.Session.new(size) }
}

pub fn Player.press(edit self, keys: Str) -> Frame {
  @session.send_keys(keys)
  @session.render((edit provider) => with ui.View = edit provider { view.present(edit @game) })
}

pub fn Player.wait(edit self, time: Duration) -> Frame {
  for _ in 0..time.ms() / tick_length.ms() {
    @session.advance(tick_length)
    _ = @press("")
  }

  @press("")
}

// Lays the safe card that `choice` picks, or takes one back if there's none.
pub fn Player.play(edit self, choice: u8) {
  safe = @game.show.act.safe_cards()
  _ = @press(if safe.is_empty() { "u" } else { "{safe[choice % safe.size]}" })
}

pub fn Player.skip_to(edit self, billing: Billing) {
  _ = @press("pn".repeat(Int(billing)))
  expect @game.show.billing == billing
}

pub fn Player.copy_the_house(edit self) {
  _ = @press(board.digits(@game.show.house.routine.cards()))
}

pub fn Player.highlighted(edit self) -> List<Card> {
  cards_of(ui.highlighted_text(@press("")).words().list().join(""))
}

// Presses each digit in turn, and takes back those that were laid.
pub fn Player.accepted(edit self) -> List<Card> {
  var accepted = List<Card>()
  before = @game.show.act
  for card in 0..=9 {
    _ = @press("{card}")
    if @game.show.act.routine.cards() == before.routine.cards() + [card] {
      accepted.push(card)
      _ = @press("u")
    }

    expect @game.show.act == before
  }

  accepted
}

pub fn screen_after(keys: Str, number: u32 = market_day_show) -> Text {
  var player = Player.new(number)
  player.press(keys).text()
}

pub const every_key = "0 1 2 3 4 5 6 7 8 9 u h p n a ? b v d y bd bdy".words().map(key => copy key)
  + [" ", "\r", "\r\r\r\r", "\x1b", left, right, up, down]
