// The scrapbook, which has a page for each show that the player has changed.
import bytes { Bytes }
import ./attempt { Attempt }

// A finished attempt, and its total after hints.
pub data Finish { attempt: Attempt, total: Int }

pub data Page { best: Finish? = none, unfinished: Attempt? = none }

// The pages are in the order that they were last changed, with the latest at the end.
pub type Book { pub readonly pages: Map<u32, Page> = Map() }
  claim every method { loses_no_best(old self, self) }

pub Book is Bytes { is_saved = true }

// A show's best never goes down.
pub spec fn loses_no_best(before: Book, after: Book) -> Bool {
  every number: u32 {
    if before.best(number) is some(was) {
      after.best(number) is some(now) and now.total >= was.total
    }
  }
}

pub spec fn differs_only_in(number: u32, before: Book, after: Book) -> Bool {
  every other: u32 {
    other == number or after.pages.get(other) == before.pages.get(other)
  }
}

pub fn Book.new() -> Book { Book {} }

pub fn Book.best(self, number: u32) -> Finish? { (try @pages.get(number)).best }

pub fn Book.unfinished(self, number: u32) -> Attempt? { (try @pages.get(number)).unfinished }

// The shows' numbers, last changed first.
pub fn Book.numbers(self) -> List<u32> { @pages.keys().reversed() }

// The show whose unfinished attempt was changed last.
pub fn Book.last_unfinished(self) -> u32? {
  @numbers().first_where(number => @unfinished(number) is not none)
}

// The first show from `start` on that isn't in the book.
pub fn Book.unplayed(self, start: u32) -> u32 {
  claim not @pages.has(result)

  var number = start
  while @pages.has(number) { number = number +% 1 }
  number
}

pub fn Book.keep_unfinished(edit self, number: u32, take attempt: Attempt) {
  claim @unfinished(number) == old attempt and @best(number) == (old self).best(number)
  claim differs_only_in(number, old self, self)

  page = Page { best: @best(number), unfinished: attempt }
  put_last(edit @pages, number, page)
}

// Returns whether this is the show's new best. In a tie, the earlier attempt stays.
pub fn Book.keep_finished(edit self, number: u32, take finish: Finish) -> Bool {
  claim result == not ((old self).best(number) is some(was) and was.total >= old finish.total)
  claim @best(number) == if result { some(old finish) } else { (old self).best(number) }
  claim @unfinished(number) is none and differs_only_in(number, old self, self)

  standing = @best(number)
  is_new_best = if standing is some(best) { finish.total > best.total } else { true }
  put_last(edit @pages, number, Page { best: if is_new_best { finish } else { standing } })
  is_new_best
}

// Throws away the show's unfinished attempt. A best is never lost, so a page that has one stays, in
// its place.
pub fn Book.drop_show(edit self, number: u32) {
  claim @unfinished(number) is none and @best(number) == (old self).best(number)
  claim @pages.has(number) == (@best(number) is not none)
  claim differs_only_in(number, old self, self)

  if @best(number) is some(best) {
    @pages[number] = Page { best }
  } else {
    @pages.retain((other, _) => other != number)
  }
}

fn put_last(edit pages: Map<u32, Page>, number: u32, take page: Page) {
  pages.retain((other, _) => other != number)
  pages[number] = page
}
