import file_details
import system { FakeDisk }
import ./attempt { Attempt }
import ./helpers { cards_of }

with Fs, Disk, FileInfo, FileControl = FakeDisk.new()

const file = "home/book/scrapbook"

fn book_with(digits: Str) -> Book {
  var book = Book.new()
  book.keep_unfinished(42, Attempt { cards: cards_of(digits) })
  book
}

fn opened() -> Opened { open("home/book").0 }

fn reopened() -> Book { open("home/book").1 }

fn save_cards(digits: Str) { save("home/book", book_with(digits)) }

test "a missing folder is made, and what's saved there is read back" {
  expect reopened() == Book.new() and io.list_names("home/book") == []
  with Shelf = opened() {
    save_cards("3")
    save_cards("34")
  }

  expect reopened() == book_with("34")
}

test "a book is in use for as long as it's open" {
  with Shelf = opened() {
    save_cards("3")
    expect reopened() fails Conflict.in_use
    expect open("home/other") succeeds
  }

  expect reopened() succeeds
}

test "a power cut at any point leaves the last book that was saved, or the one being saved" {
  var saved = Book.new(), saving = Book.new()
  with Shelf = opened() {
    Disk.power_loss_after = each(0..20)
    for digits in ["3", "34", "346"] {
      saving = book_with(digits)
      save_cards(digits) catch _ { break }
      saved = saving
    }
  }

  Disk.restart(each(0..10))
  expect [saved, saving].has(reopened())
}

test "wherever two saves fail, the next one works" {
  with Shelf = opened() {
    save_cards("3")
    for digits in ["34", "346"] {
      Fs.failing_changes = [each(0..6)]
      save_cards(digits) catch _ {}
    }

    Fs.failing_changes = []
    save_cards("3463")
  }

  expect reopened() == book_with("3463")
}

test "a book that's damaged during play isn't written over" with Shelf = opened() {
  save_cards("3")
  whole = io.read(file)
  io.save(file, whole[..10])
  expect save_cards("34") fails Conflict.changed_outside
  expect io.read(file) == whole[..10]
  io.save(file, whole)
  expect save_cards("34") succeeds
}

test "a folder that's removed during play is made and held again" {
  with Shelf = opened() {
    save_cards("3")
    io.remove_tree("home/book")
    save_cards("34")
    expect reopened() fails Conflict.in_use
  }

  expect reopened() == book_with("34")
}

test "a game whose folder was replaced leaves another game's book alone" {
  with Shelf = opened() {
    io.rename("home/book", "home/moved")
    second = opened()
    expect save_cards("3") fails Conflict.in_use
    with Shelf = take second { save_cards("7") }
    expect save_cards("3") fails Conflict.changed_outside
  }

  expect reopened() == book_with("7")
}

// There are few books, so that a copy is often one that the game has written or tried to write.
table Sample | digits: Str {
  first      | "3"
  second     | "34"
  third      | "346"
}

// How many of a save's changes to the disk work before one fails.
type Changes = Int where 0 <= it <= 6

type Event =
  | saves(Sample)
  | saves_on_a_bad_disk(Sample, Changes)
  | is_put_there(Sample)
  | is_removed
  | is_linked_to(Sample?)

fn contents_of(sample: Sample) -> List<u8> { book_file.encode(book_with(sample.digits)) }

fn on_disk() -> List<u8>? { Fs.files.get(file) }

fn is_link() -> Bool { io.stat_no_follow(file)?.kind == :link }

fn put_there(sample: Sample) {
  io.remove(file)
  io.save(file, contents_of(sample))
}

// With no sample, the link leads to nothing.
fn link_to(sample: Sample?) {
  io.remove(file)
  io.remove("home/book/target")
  if sample is some(there) { io.save("home/book/target", contents_of(there)) }
  file_details.make_symlink("target", file)
}

// `own` is the last book that the game put in the file, or else the one that it opened.
fn check_save(sample: Sample, failing_changes: [Int], edit own: List<u8>?) {
  before = on_disk()
  if is_link() or (before is not none and before != own) {
    changes_tried = Fs.changes_tried
    expect save_cards(sample.digits) fails Conflict.changed_outside
    expect on_disk() == before and Fs.changes_tried == changes_tried
    return
  }

  Fs.failing_changes = failing_changes
  save_cards(sample.digits) catch io.Error(_) { expect not failing_changes.is_empty() }
  Fs.failing_changes = []
  if on_disk() == contents_of(sample) {
    own = on_disk()
  } else {
    expect on_disk() == before and not failing_changes.is_empty()
  }
}

fn check_events(opening: Sample?, events: [Event]) {
  if opening is some(sample) { Fs.files[file] = contents_of(sample) }
  var own = on_disk()
  with Shelf = opened() {
    for event in events {
      match event {
        :saves(sample) => check_save(sample, [], edit own)
        :saves_on_a_bad_disk(sample, changes) => check_save(sample, [changes], edit own)
        :is_put_there(sample) => put_there(sample)
        :is_removed => io.remove(file)
        :is_linked_to(sample) => link_to(sample)
      }
    }
  }
}

test "a save replaces the game's own book or a missing one, and no other" (
  opening: Sample?,
  events: List<Event>,
) {
  check_events(opening, events)
}

test "wherever a save fails, the game can tell its own book from one that's put back" {
  failed_save: List<Event> = [:saves_on_a_bad_disk(:second, each(0..=6))]
  removal: List<Event> = each([], [Event.is_removed])
  check_events(:first, removal + failed_save + [:is_put_there(each(Sample.all)), :saves(:third)])
}

test "wherever a save fails, and whichever call fails next, the next save works" {
  with Shelf = opened() {
    save_cards("3")
    Fs.failing_calls = [each(0..30), each(0..6)]
    save_cards("34") catch _ {}
    Fs.failing_calls = []
    save_cards("346")
  }

  expect reopened() == book_with("346")
}
