// Keeps the book in its folder, and keeps other games out of it.
import io
import ./book { Book }
import ./book_file

// A game that has just been killed may hold its lock until the disk has finished a write.
const wait_for_lock = 250ms

pub table Conflict | text: Str {
  in_use           | "is in use by another game"
  changed_outside  | "was changed from outside the game"
  link             | "is a link, but the file itself must be in the folder"
}

// The lock is on the folder, since every save puts a new file in it.
type Hold { lock: io.Lock, folder: io.Stat }

// What a folder has under the book's name.
type Found = nothing | file(List<u8>) | link

// Only `open` makes one, so nothing is saved to a book that was refused.
pub type Opened {
  hold: Hold,
  own: List<u8>?,  // the last book that this game put in the file, or else the one that it opened
  unconfirmed: List<u8>? = none,  // a book that it began to write, which may or may not be there
}

// It's a port because the view, which saves, runs in a task of its own.
pub shared port Shelf = Opened { holds, keep_hold, may_replace, note_writing, note_in_file }

// A save may replace the game's own book or a missing one, since neither loses anything.
fn Opened.may_replace(self, found: Found) -> Bool {
  match found {
    :nothing => true

    // Any other book may be a backup that the player wants, even if this game once wrote it.
    :file(contents) => @own == contents or @unconfirmed == contents
    :link => false
  }
}

// A write can fail or panic either before or after it has replaced the file. So until the file has
// been seen again, the old book and the new one both count as the game's own.
fn Opened.note_writing(edit self, take contents: List<u8>) { @unconfirmed = contents }

// Settles which of the two is the game's own. It's the new one only if that reached the file.
fn Opened.note_in_file(edit self, take in_file: List<u8>?) {
  if @unconfirmed.take() is some(written) and in_file == written { @own = in_file }
}

// Returns an empty book if the folder has none.
pub fn open(folder: Path) -> (Opened, Book) {
  hold = take_hold(folder, wait_for_lock)
  own = look_in(folder).contents()
  book = if own is some(contents) { book_file.decode(contents) } else { Book.new() }
  (Opened { hold, own }, book)
}

// Replaces the whole file at once, so a crash leaves the old book or the new one.
pub fn save(folder: Path, book: Book) {
  claim if succeeds { io.save returned _ }

  is_held = io.stat(folder) is some(now) and Shelf.holds(now)
  if not is_held { Shelf.keep_hold(take_hold(folder, 0s)) }

  found = look_in(folder)
  if not Shelf.may_replace(found) { fail Conflict.changed_outside }

  // The last write is still unconfirmed if it panicked, or if the file couldn't be read after it.
  // That has to be settled before this one takes its place.
  Shelf.note_in_file(found.contents())

  contents = book_file.encode(book)
  Shelf.note_writing(contents)
  io.save(file_in(folder), contents) catch e {
    Shelf.note_in_file(look_in(folder).contents())
    fail e
  }

  Shelf.note_in_file(contents)
}

fn Opened.holds(self, folder: io.Stat) -> Bool { folder.is_same_file(@hold.folder) }

fn Opened.keep_hold(edit self, take hold: Hold) { @hold = hold }

fn take_hold(path: Path, wait: Duration) -> Hold {
  folder = io.Folder.open_or_create(path)
  lock = folder.lock(wait) catch io.Error { reason: :busy, .. } { fail Conflict.in_use }
  Hold { lock, folder: folder.stat() else fail io.error(path, :missing) }
}

fn file_in(folder: Path) -> Path { "{folder}/scrapbook" }

fn look_in(folder: Path) -> Found {
  file = file_in(folder)
  stat = io.stat_no_follow(file) else return :nothing
  match stat.kind {
    :file => :file(io.read(file))
    :link => :link
    // Reading a pipe or a device might never end.
    else => fail io.error(file, :not_file)
  }
}

fn Found.contents(take self) -> List<u8>? {
  match take self {
    :nothing => none
    :file(contents) => contents
    // The folder's lock wouldn't keep another game from the file that it leads to.
    :link => fail Conflict.link
  }
}
