import ./attempt { Bow }
import ./routine { Card }

// The book doesn't look inside an attempt, so one card is enough to tell them apart.
fn marked(card: Card) -> Attempt { Attempt { cards: [card] } }

test "a higher total replaces the best, and a tie or a lower one doesn't" {
  var book = Book.new()
  expect book.keep_finished(42, Finish { attempt: marked(1), total: -5 })
  expect book.keep_finished(42, Finish { attempt: marked(2), total: 43 })
  expect not book.keep_finished(42, Finish { attempt: marked(3), total: each(43, 38) })
  book.keep_unfinished(42, marked(4))
  expect book.best(42) == Finish { attempt: marked(2), total: 43 }
}

test "an unplayed show is found past the highest number" {
  var book = Book.new()
  for number in [u32.max_value(), 0] { book.keep_unfinished(number, marked(1)) }
  expect book.unplayed(u32.max_value()) == 1 and book.unplayed(7) == 7
}

type Number = u32 where it < 4
type Total = Int where -2 <= it <= 2

// A change with a total finishes its attempt.
data Change { number: Number, mark: Card, total: Total? }

fn book_after(changes: [Change]) -> Book {
  var book = Book.new()
  for change in changes {
    if change.total is some(total) {
      _ = book.keep_finished(change.number, Finish { attempt: marked(change.mark), total })
    } else {
      book.keep_unfinished(change.number, marked(change.mark))
    }
  }

  book
}

test "the book agrees with a list of every change" (changes: List<Change>) {
  book = book_after(changes)
  var latest = List<Change>()
  for _, change in reverse changes {
    if latest.all(later => later.number != change.number) { latest.push(change) }
  }

  expect book.numbers() == latest.map(change => u32(change.number))
  expect book.last_unfinished() == latest.first_where(change => change.total is none)?.number
  for last in latest {
    expect book.unfinished(last.number) == if last.total is none { marked(last.mark) } else { none }
    finishes = changes.filter(change => change.number == last.number).filter_map(change => {
      Finish { attempt: marked(change.mark), total: try change.total }
    })

    expect book.best(last.number) == finishes.sorted_by(finish => -finish.total).first()
  }
}

test "dropping a show with no best is like never having played it" (
  changes: List<Change>,
  number: Number,
) {
  var book = book_after(changes.filter(change => change.number != number or change.total is none))
  book.drop_show(number)
  without = book_after(changes.filter(change => change.number != number))
  expect book == without and book.numbers() == without.numbers()
}

test "a dropped show keeps its best and its place" (
  earlier: List<Change>,
  later: List<Change>,
  number: Number,
  total: Total,
) {
  before = book_after(earlier + [Change { number, mark: 1, total }] + later)
  var book = copy before
  book.drop_show(number)
  expect book.numbers() == before.numbers() and book.last_unfinished() != u32(number)
  for other, page in before.pages {
    expect book.pages.get(other) == if other == number { Page { best: page.best } } else { page }
  }
}
