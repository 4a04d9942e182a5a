// Dropping a show from the list. screen_sizes.tests has the room that the question needs.
import server/scenarios { HostProcess, power_loss, set_disk_fault }
import ../attempt { Attempt }
import ./machine { book_on_disk, launch, on_a_machine, play_and_quit, press, quit, screen_of }
import ./player { Player, down, end, home, page_down, page_up, screen_after, up }
import ./screen_text { advised, listed, numbers_listed, strip_of }

const wheel_up = "\x1b[<64;5;5M"
const wheel_down = "\x1b[<65;5;5M"
const click = "\x1b[<0;5;5M\x1b[<0;5;5m"

fn ask_about_the_second_of_three() -> HostProcess {
  (_, _) = (play_and_quit("42", "\r346"), play_and_quit("43", "\r53"))
  process = launch("12")
  expect numbers_listed(press(process, "\r95b")) == ">12 43 42"
  expect press(process, "{down}d").contains("Drop show 43?")
  process
}

// The question

test "nothing is dropped until I've answered y" with scenarios {
  on_a_machine(() => {
    process = ask_about_the_second_of_three()
    list = press(process, "n")
    expect numbers_listed(list) == "12 >43 42" and not list.contains("Drop show")
    for keys in ["d\x1b", "y"] { expect press(process, keys) == list }
    expect press(process, "d{down}\rd").contains("Drop show 43?")
    (key, exit_code) = each(("q", 0), ("\x03", 130))
    process.type_text(key)
    expect process.wait_for_exit(1s) == exit_code
    again = launch("43")
    expect strip_of(screen_of(again)) == "53" and numbers_listed(press(again, "b")) == ">12 43 42"
  })
}

test "until I answer, other keys and the mouse do nothing, even in a list that has scrolled" {
  var player = Player.new(0)
  list = player.press("{"pnbn".repeat(50)}b{down.repeat(30)}{up.repeat(each(0, 5))}").text()
  asked = player.press("d").text()
  expect listed(asked) == listed(list)
  list_keys: List<Text> = [page_up, page_down, home, end, up, down]
  for keys in list_keys + [wheel_up, wheel_down, click, "\r", "\t", " ", "Y", "dvbauhp5?"] {
    expect player.press(keys).text() == asked
  }

  expect player.press(each("n", "\x1b")).text() == list
  for keys in [down, wheel_down, click] {
    expect player.press("").text() != player.press(keys).text()
  }
}

// What a drop throws away

test "d and y drop the chosen show, and choose the line below or else the last" with scenarios {
  on_a_machine(() => {
    process = ask_about_the_second_of_three()
    expect numbers_listed(press(process, "y")) == "12 >42"
    expect numbers_listed(press(process, "dy")) == ">12"
    screen = press(process, "\x1b")
    expect screen.starts_with("Show 12 ") and strip_of(screen) == "95"
  })
}

test "dropping the show that I'm playing throws away its cards and its hints" {
  var player = Player.new(12)
  expect player.press("95h").text().contains("Score -5")
  empty = player.press("bdy").text()
  expect empty.contains("The scrapbook is empty.") and player.press("d").text() == empty
  expect player.press("\x1b").text() == screen_after("", 12)
  expect player.press("b").text() == empty
  _ = player.press("\x1b")
  screen = player.press("95").text()
  expect advised(screen) is none and screen.contains("Score 0")
  expect listed(player.press("b").text()) == ["> 12 no best unfinished: act 1, 2 cards"]
}

test "dropping the show that I'm playing throws away its ended acts" {
  var player = Player.new(42)
  screen = player.press("34630630pn358bdy\x1b").text()
  expect screen == screen_after("", 42) and screen.contains("House 77")
  expect player.press("pnpnpn").text().contains("You scored 0,")
}

test "a show with a best loses only its unfinished attempt, as the question says" {
  var player = Player.new(42)
  asked = player.press("34630630pnpnpn{each("", "b\rh7pn")}bd").text()
  expect asked.contains("Drop show 42? Its best stays in the list.")
  expect listed(player.press("y").text()) == ["> 42 43 against 366, 1 of 6 requests"]
  expect player.press("v").text().contains("You     43   34630630\n")
  expect player.press("b\x1b").text() == screen_after("", 42)
  expect player.press("pnpnpn").text().contains("Your best of 43 stands.")
}

// Saving a drop

test "a drop outlasts a kill" with scenarios {
  on_a_machine(() => {
    _ = play_and_quit("42", "\r346")
    process = launch("43")
    expect numbers_listed(press(process, "\r53bdy")) == ">42"
    process.signal(:kill)
    screen = play_and_quit("", "")
    expect screen.starts_with("Show 42 ") and strip_of(screen) == "346"
    again = launch("43")
    expect screen_of(again).starts_with("The Foot Juggler's Cards")
    expect strip_of(press(again, "\r")) == ""
  })
}

test "a book whose only show was dropped opens empty" with scenarios {
  on_a_machine(() => {
    _ = play_and_quit("42", "\r34uubdy")
    expect play_and_quit("", "\rb").contains("The scrapbook is empty.")
  })
}

test "after a show with a best is dropped, the game has the best and doesn't go on" with scenarios {
  on_a_machine(() => {
    _ = play_and_quit("43", "\r53")
    _ = play_and_quit("42", "\r34630630pnpnpnb\r34bdy")
    expect play_and_quit("", "").starts_with("Show 43 ")
    expect book_on_disk().best(42)?.total == 43
  })
}

test "a drop that isn't saved says so, and a later save has it" with scenarios {
  on_a_machine(() => {
    _ = play_and_quit("42", "\r346")
    process = launch("43")
    _ = press(process, "\r53")
    set_disk_fault(each(scenarios.DiskFault.full, :error))
    list = press(process, "bdy")
    expect numbers_listed(list) == ">42" and list.contains("Not saved")
    set_disk_fault(:ok)
    expect not press(process, "\r3").contains("Not saved")
    quit(process)
    again = launch()
    expect screen_of(again).starts_with("Show 42 ") and strip_of(screen_of(again)) == "3463"
    expect numbers_listed(press(again, "b")) == ">42"
  })
}

test "whatever fails, a drop that I saw saved stays, and no other show changes" with scenarios {
  on_a_machine(() => {
    _ = play_and_quit("42", "\r34630630pnpnpnb\rh346")
    other = book_on_disk().pages.get(42)
    process = launch("43")
    _ = press(process, "\r53bd")
    screen = simulate(() => press(process, "y"))
    process.signal(:kill)
    power_loss()
    book = book_on_disk()
    expect book.pages.get(42) == other
    if book.pages.has(43) {
      expect book.unfinished(43) == Attempt { cards: [5, 3] }
      expect screen.contains("Not saved") or numbers_listed(screen) != ">42"
    }
  })
}
