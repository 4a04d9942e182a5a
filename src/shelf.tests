import system { FakeDisk }
import ./attempt { Attempt }
import ./helpers { cards_of }

with Fs, Disk, FileInfo, FileControl = FakeDisk.new()

const file = "home/book/scrapbook"

fn book_with(digits: Str) -> Book {
  var book = Book.new()
  book.keep_unfinished(42, Attempt { cards: cards_of(digits) })
  book
}

fn opened() -> Opened { open("home/book").0 }

fn reopened() -> Book { open("home/book").1 }

fn save_cards(digits: Str) { save("home/book", book_with(digits)) }

test "a missing folder is made, and what's saved there is read back" {
  expect reopened() == Book.new() and io.list_names("home/book") == []
  with Shelf = opened() {
    save_cards("3")
    save_cards("34")
  }

  expect reopened() == book_with("34")
}

test "a book is in use for as long as it's open" {
  with Shelf = opened() {
    save_cards("3")
    expect reopened() fails Conflict.in_use
    expect open("home/other") succeeds
  }

  expect reopened() succeeds
}

test "a power cut at any point leaves the last book that was saved, or the one being saved" {
  var saved = Book.new(), saving = Book.new()
  with Shelf = opened() {
    Disk.power_loss_after = each(0..20)
    for digits in ["3", "34", "346"] {
      saving = book_with(digits)
      save_cards(digits) catch _ { break }
      saved = saving
    }
  }

  Disk.restart(each(0..10))
  expect [saved, saving].has(reopened())
}

test "wherever two saves fail, the next one works" {
  with Shelf = opened() {
    save_cards("3")
    for digits in ["34", "346"] {
      Fs.failing_changes = [each(0..6)]
      save_cards(digits) catch _ {}
    }

    Fs.failing_changes = []
    save_cards("3463")
  }

  expect reopened() == book_with("3463")
}

test "a book that's damaged during play isn't written over" with Shelf = opened() {
  save_cards("3")
  whole = io.read(file)
  io.save(file, whole[..10])
  expect save_cards("34") fails Conflict.changed_outside
  expect io.read(file) == whole[..10]
  io.save(file, whole)
  expect save_cards("34") succeeds
}

test "a folder that's removed during play is made and held again" {
  with Shelf = opened() {
    save_cards("3")
    io.remove_tree("home/book")
    save_cards("34")
    expect reopened() fails Conflict.in_use
  }

  expect reopened() == book_with("34")
}

test "a game whose folder was replaced leaves another game's book alone" {
  with Shelf = opened() {
    io.rename("home/book", "home/moved")
    second = opened()
    expect save_cards("3") fails Conflict.in_use
    with Shelf = take second { save_cards("7") }
    expect save_cards("3") fails Conflict.changed_outside
  }

  expect reopened() == book_with("7")
}
