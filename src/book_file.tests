import codec
import random
import ./attempt { Attempt, Bow }
import ./book { Finish }
import ./game { Game }
import ./helpers { bow, cards_of, make_move }

// It has a best with a hint, and an unfinished attempt whose hint has a warning.
fn sample() -> Book {
  var game = Game.start(Book.new(), 42, random.new(0))
  for (number, keys) in [(42, "h34630630nnn"), (6, "n5840037037017h4")] {
    game.open_show(u32(number))
    for key in keys.bytes {
      game.play((edit show) => match key {
        'h' => show.ask_for_hint()
        'n' => bow(edit show)
        else => show.lay(key - '0')
      })
    }
  }

  game.book
}

test "any book that was played reads back, in its order" (choices: List<u8>) {
  var game = Game.start(sample(), 6, random.new(0))
  for choice in choices.first_items(60) {
    if choice % 11 == 10 { game.open_show(u32(choice % 3)) }
    game.play((edit show) => make_move(edit show, choice))
  }

  read_back = decode(encode(game.book))
  expect read_back == game.book and read_back.numbers() == game.book.numbers()
}

test "a book is damaged if it's cut anywhere, is added to, or has any byte changed" {
  whole = encode(sample())
  expect decode(whole + [0]) fails :damaged
  for at in 0..whole.size {
    expect decode(whole[..at]) fails :damaged
    for flipped in 1..=255 {
      var changed = copy whole
      changed[at] = changed[at] ^ u8(flipped)
      expect decode(changed) fails :damaged
    }
  }
}

test "a book with a true checksum is refused if its cards couldn't have been laid" {
  var book = sample()
  book.keep_unfinished(42, Attempt { cards: [4] })
  expect decode(encode(book)) fails :invalid_page(42)
}

fn finished(matinee: Str) -> Attempt {
  Attempt {
    bows: [matinee, "", ""].map(digits => Bow { cards: cards_of(digits), hints_bought: 0 }),
  }
}

test "a best has to be finished, playable and worth its total" {
  (attempt, total, is_sound) = each(
    (finished("34630630"), 43, true),
    (finished("34630630"), 44, false),
    (finished("44630630"), 43, false),
    (Attempt {}, 0, false),
  )
  var book = Book.new()
  _ = book.keep_finished(42, Finish { attempt, total })
  if is_sound {
    expect decode(encode(book)) == book
  } else {
    expect decode(encode(book)) fails :invalid_page(42)
  }
}

test "a page can't be blank, or have a finished attempt to go on with" {
  expect not is_valid_page(42, Page {})
  expect not is_valid_page(42, Page { unfinished: finished("") })
}

// A change to the format, the deals or the scoring would shut players out of their books.
test "a book that the first release wrote still opens" {
  hex = "666f6f742d6a7567676c6572207363726170626f6f6b0a812f3e64182a82381404ef828d642d9683"
    + "374c767cb5e1a302dc65b5e1014803040603000603000040004060401826e00682381404efe08337"
    + "4c767cb5e1a102dc65b5e10040a103ce6b048d69d0c0defb821837b5e14407040001581805080400"
    + "00030700030700010704000007040001070400010d4e05080400000307000307000107043810b075"
  expect decode(codec.from_hex(hex) else panic("it's hex")) == sample()
}

// The Gala of show 288, with a hint that the coach would no longer choose.
const book_with_an_old_hint =
  "666f6f742d6a7567676c6572207363726170626f6f6b0a812f3e6219200182381404efe083374c767cb5"
    + "e1a202dc65b5e100400040a103ce6b048d69d0c0defb821837b5e1450502050102582303070407000007"
    + "0007000700000800050005000005080500000102050205010205020509490307040700000700077e9716"
    + "b0"

test "a hint comes back as it was bought, and stays paid for, whatever the coach would say now" {
  book = decode(codec.from_hex(book_with_an_old_hint) else panic("it's in hex"))
  var game = Game.start(book, none, random.new(0))
  game.play((edit show) => show.ask_for_hint())
  expect game.show.advice()?.way.cards == cards_of("07008050500585001252512525")
  expect game.show.points() == 9 and game.book == book
}
