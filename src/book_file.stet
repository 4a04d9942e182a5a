// The book as bytes: a heading, the pages, and a checksum of both.
import bytes
import crc
import ./book { Book, Page }
import ./show { Show }

const heading = "foot-juggler scrapbook\n"
const checksum_size = 4

pub type Flaw = damaged | invalid_page(number: u32)

pub fn encode(book: Book) -> List<u8> {
  var contents = concat([heading, bytes.encode(book)])
  contents.put_le32(crc.crc32(0, contents))
  contents
}

// Every attempt is played through here, so that nothing has to be refused once the game has begun.
pub fn decode(contents: [u8]) -> Book {
  claim if succeeds {
    every number, page in result.pages { is_valid_page(number, page) }
  }

  if contents.size < checksum_size { fail Flaw.damaged }
  summed = contents[..contents.size - checksum_size]
  if contents.le32(summed.size) != crc.crc32(0, summed) { fail Flaw.damaged }
  pages = summed.strip_prefix(heading) else fail Flaw.damaged
  book = bytes.try_decode<Book>(pages) else fail Flaw.damaged
  for number, page in book.pages {
    if not is_valid_page(number, page) { fail Flaw.invalid_page(number) }
  }

  book
}

// A best's total is worked out again, so a score can't differ from the one that the player saw.
fn is_valid_page(number: u32, page: Page) -> Bool {
  if page.best is some(best) {
    over = Show.resume(number, best.attempt) else return false
    if not best.attempt.is_finished() or over.total() != best.total { return false }
  }

  attempt = page.unfinished else return page.best is not none
  not attempt.is_finished() and Show.resume(number, attempt) is not none
}
