// The show numbers and books that a game won't start on. links.tests has the books that are links.
import io
import server/scenarios { main_host, read_file_bytes, start_command, write_file }
import ../attempt { Attempt }
import ../book { Book }
import ../book_file
import ./machine { book_path, launch, on_a_machine, play_and_quit, press, quit }
import ./screen_text { strip_of }

// The game exits with 1 and says why, without taking the screen or changing the book.
fn expect_refused(reason: Str) {
  before = (read_file_bytes(book_path), names_in_folder())
  process = launch(each("", "42"))
  expect process.exit_code() == 1 and not process.terminal_output().contains("\x1b")
  expect process.stderr().contains("the scrapbook in shows {reason}")
  expect (read_file_bytes(book_path), names_in_folder()) == before
}

fn names_in_folder() -> List<Text> { main_host().run_function(() => io.list_names("shows")) }

test "a show's number that's wrong is refused before the book's folder is made" with scenarios {
  on_a_machine(() => {
    (number, reason) = each(
      ("abc", "SHOW has to be an integer"),
      ("-1", "SHOW must be from 0 to 4294967295"),
      ("4294967296", "SHOW must be from 0 to 4294967295"),
    )
    process = launch(number)
    expect process.exit_code() == 2 and process.stderr().contains(reason)
    expect not process.terminal_output().contains("\x1b")
    expect not main_host().run_function(() => io.exists("shows"))
  })
}

test "a book that's cut short, or has a byte changed, is refused" with scenarios {
  on_a_machine(() => {
    _ = play_and_quit("42", "\r34630630pnpnpn")
    expect names_in_folder() == ["scrapbook"]
    whole = read_file_bytes(book_path) else panic("it wasn't saved")
    var changed = copy whole
    changed[(whole.find_bytes([3, 4, 6, 3, 0, 6, 3, 0]) else panic("it has the cards")) + 1] = 6
    write_file(book_path, each(copy whole[..whole.size / 2], changed, List<u8>()))
    expect_refused("is damaged")
  })
}

test "a book with cards that couldn't have been laid is refused" with scenarios {
  on_a_machine(() => {
    var book = Book.new()
    book.keep_unfinished(7, Attempt { cards: [4] })
    write_file(book_path, book_file.encode(book))
    expect_refused("has cards or a score that can't be right, in show 7")
  })
}

test "a book that can't be read is refused" with scenarios {
  on_a_machine(() => {
    write_file("{book_path}/note", "")
    expect_refused("can't be read")
  })
}

test "a book whose folder would be inside an ordinary file is refused" with scenarios {
  on_a_machine(() => {
    write_file("f", "a note")
    process = launch("", "f/book")
    expect process.exit_code() == 1 and not process.terminal_output().contains("\x1b")
    expect process.stderr().contains("the scrapbook in f/book can't be read")
    expect read_file_bytes("f") == "a note".bytes
  })
}

test "a second game on a book is refused, and the first plays on" with scenarios {
  on_a_machine(() => {
    first = launch("42")
    _ = press(first, "\r346")
    expect_refused("is in use")
    expect strip_of(press(first, "3")) == "3463"
    expect strip_of(press(launch("42", "others"), "\r7")) == "7"
    quit(first)
    expect strip_of(play_and_quit("", "")) == "3463"
  })
}

test "of several games that start at once on a new book, just one plays" with scenarios {
  on_a_machine(() => {
    games = simulate(only: [], () => {
      started =
        List.filled_by(3, number => start_command("{number} --book shows", has_terminal: true))
      scenarios.wait(30s)
      started
    })

    expect games.count(process => process.exit_code() is none) == 1
    expect games.count(process => process.stderr().contains("is in use")) == 2
  })
}
