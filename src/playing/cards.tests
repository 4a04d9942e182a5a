// The card table: laying cards, taking them back, and which are lit.
import server/scenarios
import ../helpers { cards_of }
import ../repertoire { Billing }
import ./machine { lay_346_in, on_a_machine, play_and_quit, press, quit }
import ./player { Player, left, right, screen_after, to_each_scene }
import ./screen_text { strip_of }

// The whole hand fits on a screen of 60 by 17.
type Columns = Int where 60 <= it <= 250
type Rows = Int where 17 <= it <= 80

fn laid_after(keys: Str) -> List<Int> {
  var player = Player.new()
  _ = player.press(keys)
  player.game.show.act.routine.cards().map(card => Int(card))
}

// The word under each card of the hand, from 0 to 9. A card takes six columns.
fn captions(screen: Str) -> List<Text> {
  lines = screen.lines()
  faces = lines.find_where(line => line.contains("│ 0 │")) else panic("it has no unpicked 0")
  row = lines[faces + 2].replace("▲", " ").pad_end(60)
  List.filled_by(10, card => copy row[6 * card..6 * card + 6].trim())
}

// Laying and taking back

test "a digit lays its card, and u or Backspace takes it back" {
  expect screen_after("").contains("Beat 1: the barrel is on her left foot. Odd cards only.")
  expect screen_after("534").contains("Beat 4: nothing lands, so she rests.")
  expect laid_after("5340u\x7f") == [5, 3]
}

test "an unsafe card stays in the hand, and the screen says why until the next key" {
  expect laid_after("54") == [5]
  expect screen_after("54").contains("A 4 would land on beat 6, and so does the barrel.")
  expect screen_after("4").contains("A 4 would bring the barrel back to the same foot.")
  expect screen_after("533").contains("The table needs a flight of 4 or more.")
  expect not screen_after("45").contains("A 4 would")
}

test "a rest, a card that's used up and a kick at nothing are each refused in their own words" {
  expect screen_after("0", 42).contains("She can't rest now, or she'd drop it.")
  used_up = screen_after("3465", 42)
  expect used_up.contains("You have no 5 left.") and strip_of(used_up) == "346"
  expect screen_after("5345", 0).contains("There's nothing to kick on this beat, so lay a 0.")
}

test "an 8 is refused in good English" {
  expect screen_after("8", 42).contains("An 8 would bring the barrel back")
}

test "the arrows move among the safe cards, and Enter lays one" {
  expect laid_after("\r") == [3]
  expect laid_after("{right}\r") == [5]
  expect laid_after("{left}{right}{right}{left} ") == [3]
}

test "Enter lays again the card that was taken back, though a lower one is safe" {
  var player = Player.new(42)
  _ = player.press("347u")
  expect player.highlighted().first() == 6
  expect strip_of(player.press("\r").text()) == "347"
}

test "in every scene, Backspace does just what u does, however the terminal sends it" {
  keys = each(to_each_scene + ["346", "95h", "346b", "346bd"])
  var player = Player.new(12), with_u = Player.new(12)
  (_, _) = (player.press(keys), with_u.press(keys))
  expect player.press(each("\x7f", "\x08")).text() == with_u.press("u").text()
  expect (player.game.show, player.game.book) == (with_u.game.show, with_u.game.book)
}

test "Backspace takes a card back, whether it's sent as Ctrl-H or as byte 127" with scenarios {
  on_a_machine(() => {
    process = lay_346_in("shows")
    expect strip_of(press(process, "\x08")) == "34"
    screen = press(process, "\x7f")
    expect strip_of(screen) == "3" and screen.contains("Score 0") and not screen.contains("Coach")
    quit(process)
    expect strip_of(play_and_quit("", "")) == "3"
  })
}

// The lit cards

test "the highlighted cards are just those that the game accepts" (
  number: u32,
  choices: List<u8>,
  columns: Columns,
  rows: Rows,
) {
  var player = Player.new(number)
  player.skip_to(each(Billing.all))
  for choice in choices.first_items(40) {
    accepted = cards_of("0123456789").filter(card => {
      var trial = copy player.game.show
      trial.lay(card)
      trial.act.routine.beat() > player.game.show.act.routine.beat()
    })

    for size in [(Int(columns), Int(rows)), (80, 24)] {
      player.session.resize(size)
      expect player.highlighted() == accepted
    }

    player.play(choice)
  }
}

test "on every beat of a show, a card is highlighted just when its key lays it" {
  var player = Player.new(42, each((60, 17), (80, 24), (200, 60)))
  for billing in Billing.all {
    expect player.game.show.billing == billing
    for card in player.game.show.house.routine.cards() {
      expect player.highlighted() == player.accepted()
      _ = player.press("h{right}")
      expect player.highlighted() == player.game.show.act.safe_cards()
      _ = player.press("{card}")
    }

    expect player.game.show.act.is_full() and player.highlighted() == [] and player.accepted() == []
    _ = player.press("pn")
  }
}

test "with no safe card in the hand, none is lit, the screen says so, and Enter lays nothing" {
  var player = Player.new(42)
  screen = player.press("336330399").text()
  expect player.highlighted() == [] and strip_of(screen) == "336330399"
  expect screen.contains("None of your cards is safe. Undo, or perform it as it is.")
  expect player.press("\r").text() == screen
}

test "a word under a card says why it's unsafe, unless I don't hold it" {
  expect captions(screen_after("", 0))
    == ["drop", "clash", "even", "", "even", "", "even", "", "even", ""]
  expect captions(screen_after("34", 42))[1..=3] == ["", "", "short"]
}

test "nothing is highlighted where no card can be laid" {
  var player = Player.new()
  _ = player.press(each("5?", "5p", "pnpnpn", "pnpnpn3"))
  expect player.highlighted() == [] and player.accepted() == []
}

// The rest of the table

test "at 80 by 24, the cards' top line gives the show's number" {
  top = screen_after("pn", u32.max_value()).lines()[0]
  expect top.starts_with("Show 4294967295  Act 2 of 3: The Evening House")
}

test "the rules fit on the screen, and the game is as it was afterward" {
  page = screen_after("53?")
  expect page.contains("The table needs a long flight") and page.contains("its score.")
  expect screen_after("53?4\r") == screen_after("53")
}
