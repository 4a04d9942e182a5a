// Keeps the book in its folder, and keeps other games out of it.
import io
import ./book { Book }
import ./book_file

// A game that has just been killed may hold its lock until the disk has finished a write.
const wait_for_lock = 250ms

pub table Conflict | text: Str {
  in_use           | "is in use by another game"
  changed_outside  | "was changed from outside the game"
  link             | "is a link, but the file itself must be in the folder"
}

// The lock is on the folder, since every save puts a new file in it.
type Hold { lock: io.Lock, folder: io.Stat }

// Only `open` makes one, so nothing is saved to a book that was refused.
pub type Opened {
  hold: Hold,
  own: List<u8>?,  // the last book that this game put in the file, or else the one that it opened
  // What a save is writing. It stays after a panic, or a failure that left the file unreadable,
  // since the file may then have either book.
  writing: List<u8>? = none,
}

// It's a port because the view, which saves, runs in a task of its own.
pub shared port Shelf = Opened { holds, keep_hold, begin_save, end_save }

// Returns an empty book if the folder has none.
pub fn open(folder: Path) -> (Opened, Book) {
  hold = take_hold(folder, wait_for_lock)
  found = read_file(folder)
  book = if found is some(contents) { book_file.decode(contents) } else { Book.new() }
  (Opened { hold, own: found }, book)
}

// Replaces the whole file at once, so a crash leaves the old book or the new one.
pub fn save(folder: Path, book: Book) {
  claim if succeeds { io.save returned _ }

  is_held = io.stat(folder) is some(now) and Shelf.holds(now)
  if not is_held { Shelf.keep_hold(take_hold(folder, 0s)) }

  found = read_file(folder) catch Conflict.link { fail Conflict.changed_outside }
  contents = book_file.encode(book)
  if not Shelf.begin_save(found, contents) { fail Conflict.changed_outside }
  io.save(file_in(folder), contents) catch e {
    // A save can fail after it has replaced the file.
    Shelf.end_save(read_file(folder))
    fail e
  }

  Shelf.end_save(contents)
}

fn Opened.holds(self, folder: io.Stat) -> Bool { folder.is_same_file(@hold.folder) }

fn Opened.keep_hold(edit self, take hold: Hold) { @hold = hold }

// Returns false if the file that was found isn't this game's own book.
fn Opened.begin_save(edit self, take found: List<u8>?, take contents: List<u8>) -> Bool {
  if found is not none and found != @own and found != @writing { return false }
  @end_save(found)
  @writing = contents
  true
}

fn Opened.end_save(edit self, take in_file: List<u8>?) {
  if @writing.take() is some(written) and in_file == written { @own = in_file }
}

fn take_hold(path: Path, wait: Duration) -> Hold {
  folder = io.Folder.open_or_create(path)
  lock = folder.lock(wait) catch io.Error { reason: :busy, .. } { fail Conflict.in_use }
  Hold { lock, folder: folder.stat() else fail io.error(path, :missing) }
}

fn file_in(folder: Path) -> Path { "{folder}/scrapbook" }

fn read_file(folder: Path) -> List<u8>? {
  file = file_in(folder)
  match (try io.stat_no_follow(file)).kind {
    :file => io.read(file)
    // The folder's lock wouldn't keep another game from the file that it leads to.
    :link => fail Conflict.link
    // Reading a pipe or a device might never end.
    else => fail io.error(file, :not_file)
  }
}
