// These tests run the real main many times over, on one simulated machine.
import file_details
import io
import unix
import server/scenarios {
  main_host, power_loss, read_file_bytes, set_disk_fault, start_command, write_file,
}
import ./attempt { Attempt }
import ./book { Book }
import ./book_file
import ./playing/machine {
  book_on_disk, book_path, copy_of_book, launch, lay_346_in, on_a_machine, play_and_quit, press,
  quit, screen_of,
}
import ./playing/player { down }
import ./playing/screen_text { has_all, numbers_listed, strip_of }

test "with no number, the game goes on where I left it" with scenarios {
  on_a_machine(() => {
    left_at = play_and_quit("42", "\r34630630pn358")
    process = launch()
    screen = screen_of(process)
    expect screen == left_at and strip_of(screen) == "358"
    expect has_all(screen, ["Show 42", "Act 2 of 3", "Score 0", "8130 Steeple", "ready: 1308130"])
    emptied = press(process, "uuu")
    expect strip_of(emptied) == "" and press(process, "u") == emptied
    expect press(process, "pnpn").contains("You     43   34630630")
  })
}

test "a hint outlasts a kill, and is never paid for twice" with scenarios {
  on_a_machine(() => {
    first = launch("12")
    _ = press(first, "\r95h9")
    first.signal(:kill)
    second = launch("12")
    expect has_all(screen_of(second), ["Score -5", "lay 0002061360360."])
    expect strip_of(press(second, "uuu")) == ""
    quit(second)
    expect has_all(play_and_quit("", "95h"), ["Score -5", "lay 90002061360360."])
  })
}

test "a hint comes back with its warning" with scenarios {
  on_a_machine(() => {
    _ = play_and_quit("6", "\rpn5840037037017h4")
    expect has_all(play_and_quit("", ""), ["Score 15", "lay 0074017401.", "can't all be met from"])
  })
}

// The game exits with 1 and says why, without taking the screen or changing the book.
fn expect_refused(reason: Str) {
  before = (read_file_bytes(book_path), names_in_folder())
  process = launch(each("", "42"))
  expect process.exit_code() == 1 and not process.terminal_output().contains("\x1b")
  expect process.stderr().contains("the scrapbook in shows {reason}")
  expect (read_file_bytes(book_path), names_in_folder()) == before
}

fn names_in_folder() -> List<Text> { main_host().run_function(() => io.list_names("shows")) }

test "a book that's cut short, or has a byte changed, is refused" with scenarios {
  on_a_machine(() => {
    _ = play_and_quit("42", "\r34630630pnpnpn")
    expect names_in_folder() == ["scrapbook"]
    whole = read_file_bytes(book_path) else panic("it wasn't saved")
    var changed = copy whole
    changed[(whole.find_bytes([3, 4, 6, 3, 0, 6, 3, 0]) else panic("it has the cards")) + 1] = 6
    write_file(book_path, each(copy whole[..whole.size / 2], changed, List<u8>()))
    expect_refused("is damaged")
  })
}

test "a book with cards that couldn't have been laid is refused" with scenarios {
  on_a_machine(() => {
    var book = Book.new()
    book.keep_unfinished(7, Attempt { cards: [4] })
    write_file(book_path, book_file.encode(book))
    expect_refused("has cards or a score that can't be right, in show 7")
  })
}

test "a book that can't be read is refused" with scenarios {
  on_a_machine(() => {
    write_file("{book_path}/note", "")
    expect_refused("can't be read")
  })
}

test "a second game on a book is refused, and the first plays on" with scenarios {
  on_a_machine(() => {
    first = launch("42")
    _ = press(first, "\r346")
    expect_refused("is in use")
    expect strip_of(press(first, "3")) == "3463"
    expect strip_of(press(launch("42", "others"), "\r7")) == "7"
    quit(first)
    expect strip_of(play_and_quit("", "")) == "3463"
  })
}

test "play goes on when saving fails, and a later save has all of it" with scenarios {
  on_a_machine(() => {
    process = launch("42")
    _ = press(process, "\r346")
    set_disk_fault(each(scenarios.DiskFault.full, :error))
    screen = press(process, "30")
    expect strip_of(screen) == "34630" and screen.contains("Not saved")
    for keys in ["p", "\x1b", "b", "\x1b"] { expect press(process, keys).contains("Not saved") }
    set_disk_fault(:ok)
    expect not press(process, "6").contains("Not saved")
    process.signal(each(unix.SignalKind.kill, :term))
    expect strip_of(play_and_quit("", "")) == "346306"
  })
}

test "after a failed save, the game tries once more as it ends" with scenarios {
  on_a_machine(() => {
    process = launch("42")
    _ = press(process, "\r34")
    set_disk_fault(:full)
    _ = press(process, "6")
    has_room = each(true, false)
    if has_room { set_disk_fault(:ok) }
    quit(process)
    expect process.stderr().contains("the scrapbook in shows wasn't saved") == not has_room
    set_disk_fault(:ok)
    expect strip_of(play_and_quit("", "")) == if has_room { "346" } else { "34" }
  })
}

test "whatever fails, the game comes back with every card that I saw saved" with scenarios {
  on_a_machine(() => {
    _ = play_and_quit("42", "\r34630630pnpnpn")
    process = launch("42")
    _ = press(process, "\r3")
    var seen = "3"
    simulate(
      () => for card in ["4", "6", "3"] {
        screen = press(process, card)
        if not screen.contains("Not saved") and screen.contains("Show 42") {
          seen = strip_of(screen)
        }
      }
    )

    process.signal(:kill)
    power_loss()
    laid = strip_of(play_and_quit("", ""))
    expect laid.starts_with(seen) and "3463".starts_with(laid)
    expect book_on_disk().best(42)?.total == 43
  })
}

test "whatever fails at the curtain, the book has the attempt or its new best" with scenarios {
  on_a_machine(() => {
    _ = play_and_quit("42", "\r34630630pnpnpn")
    process = launch("42")
    _ = press(process, "\r346306306pnpnp")
    screen = simulate(() => press(process, "n"))
    process.signal(:kill)
    power_loss()
    book = book_on_disk()
    is_finished = book.unfinished(42) is none
    expect book.best(42)?.total == if is_finished { 49 } else { 43 }
    expect is_finished or screen.contains("Not saved") or not screen.contains("A new best")
    expect play_and_quit("42", "\rpnpnpn").contains("best")
  })
}

test "on a slow disk, a card isn't shown until it has been saved" with scenarios {
  on_a_machine(() => {
    process = launch("42")
    _ = press(process, "\r3")
    set_disk_fault(:slow(1s))
    process.type_text("4")
    scenarios.wait(each(500ms, 1500ms))
    expect strip_of(screen_of(process)) == "3"
    process.signal(each(unix.SignalKind.kill, :term))
    expect process.wait_for_exit(10s) is not none
    set_disk_fault(:ok)
    expect ["3", "34"].has(strip_of(play_and_quit("", "")))
  })
}

test "of several games that start at once on a new book, just one plays" with scenarios {
  on_a_machine(() => {
    games = simulate(only: [], () => {
      started = List.filled_by(3, show => start_command("{show} --book shows", has_terminal: true))
      scenarios.wait(30s)
      started
    })

    expect games.count(process => process.exit_code() is none) == 1
    expect games.count(process => process.stderr().contains("is in use")) == 2
  })
}

test "a panic while saving is a failed save, and doesn't undo the card" with scenarios {
  on_a_machine(() => {
    process = launch("42")
    _ = press(process, "\r3")
    screen = simulate(replay: "task_panic(Disk.publish, 1)", () => press(process, "4"))
    expect strip_of(screen) == "34" and screen.contains("Not saved")
    expect not press(process, "6").contains("Not saved")
    quit(process)
    expect strip_of(play_and_quit("", "")) == "346"
  })
}

test "a backup that's put back after a drop is left alone, and has the show" with scenarios {
  on_a_machine(() => {
    (_, _) = (play_and_quit("42", "\r34630630pn358"), play_and_quit("43", "\r53"))
    backup = copy_of_book()
    process = launch()
    expect numbers_listed(press(process, "b{down}dy")) == ">43"
    write_file(book_path, backup)
    _ = press(process, "\x1b")
    expect press(process, "u").contains("Not saved")
    quit(process)
    expect copy_of_book() == backup

    again = launch()
    expect screen_of(again).starts_with("Show 43 ") and strip_of(screen_of(again)) == "53"
    list = press(again, "b")
    expect numbers_listed(list) == ">43 42" and list.contains("unfinished: act 2, 3 cards")
  })
}

test "a copy that's one card old is left alone, until the game's own is put back" with scenarios {
  on_a_machine(() => {
    process = launch("42")
    _ = press(process, "\r34")
    first = copy_of_book()
    _ = press(process, "6")
    second = copy_of_book()
    write_file(book_path, first)
    expect press(process, "3").contains("Not saved") and copy_of_book() == first
    write_file(book_path, second)
    expect not press(process, "0").contains("Not saved")
    quit(process)
    expect strip_of(play_and_quit("", "")) == "34630"
  })
}

fn make_link(at: Path, target: Path) {
  main_host().run_function(() => file_details.make_symlink(target, at))
}

fn target_of(link: Path) -> Text {
  main_host().run_function(() => file_details.link_target(link)).utf8_lossy()
}

test "a book that's a link is refused, wherever it leads" with scenarios {
  on_a_machine(() => {
    quit(lay_346_in("outside"))
    other_game = lay_346_in("A/sub")
    if each(true, false) { quit(other_game) }
    books = ["A/sub/scrapbook", "outside/scrapbook", "A/nothing"]
    before = books.map(path => read_file_bytes(path))
    targets: List<Path> = ["sub/scrapbook", "../outside/scrapbook", "nothing", "scrapbook", "sub"]
    target = targets[each(0..targets.size)]
    make_link("A/scrapbook", target)

    process = launch("", "A")
    expect process.exit_code() == 1 and not process.terminal_output().contains("\x1b")
    expect process.stderr().trim_end()
      == "foot-juggler: the scrapbook in A is a link, but the file itself must be in the folder"
    expect target_of("A/scrapbook") == "{target.display()}"
    expect books.map(path => read_file_bytes(path)) == before
  })
}

test "a link to the whole folder opens its book, and keeps a second game out" with scenarios {
  on_a_machine(() => {
    quit(lay_346_in("A/sub"))
    make_link("B", "A/sub")
    screen = screen_of(launch("", "B"))
    expect screen.starts_with("Show 42 ") and strip_of(screen) == "346"
    second = launch("", "A/sub")
    expect second.exit_code() == 1 and second.stderr().contains("is in use")
  })
}

test "a link that appears during play is a change from outside" with scenarios {
  on_a_machine(() => {
    process = lay_346_in("shows")
    saved = copy_of_book()
    main_host().run_function(() => io.rename(book_path, "shows/moved"))
    make_link(book_path, "moved")
    expect press(process, "3").contains("Not saved")
    quit(process)
    expect process.stderr().contains("wasn't saved, since it was changed from outside the game")
    expect target_of(book_path) == "moved" and read_file_bytes("shows/moved") == saved
  })
}
