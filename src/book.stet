// The scrapbook, which has a page for each show that the player has changed.
import bytes { Bytes }
import ./attempt { Attempt }

// A finished attempt, and its total after hints.
pub data Finish { attempt: Attempt, total: Int }

pub data Page { best: Finish? = none, unfinished: Attempt? = none }

// The pages are in the order that they were last changed, with the latest at the end.
pub type Book { pub readonly pages: Map<u32, Page> = Map() }
  claim every method { loses_no_best(old self, self) }

pub Book is Bytes { is_saved = true }

// A show's best never goes down.
pub spec fn loses_no_best(before: Book, after: Book) -> Bool {
  every show: u32 {
    if before.best(show) is some(was) { after.best(show) is some(now) and now.total >= was.total }
  }
}

pub spec fn differs_only_in(show: u32, before: Book, after: Book) -> Bool {
  every other: u32 {
    other == show or after.pages.get(other) == before.pages.get(other)
  }
}

pub fn Book.new() -> Book { Book {} }

pub fn Book.best(self, show: u32) -> Finish? { (try @pages.get(show)).best }

pub fn Book.unfinished(self, show: u32) -> Attempt? { (try @pages.get(show)).unfinished }

// The shows, last changed first.
pub fn Book.shows(self) -> List<u32> { @pages.keys().reversed() }

// The show whose unfinished attempt was changed last.
pub fn Book.last_unfinished(self) -> u32? {
  @shows().first_where(show => @unfinished(show) is not none)
}

// The first show from `start` on that isn't in the book.
pub fn Book.unplayed(self, start: u32) -> u32 {
  claim not @pages.has(result)

  var show = start
  while @pages.has(show) { show = show +% 1 }
  show
}

pub fn Book.keep_unfinished(edit self, show: u32, take attempt: Attempt) {
  claim @unfinished(show) == old attempt and @best(show) == (old self).best(show)
  claim differs_only_in(show, old self, self)

  page = Page { best: @best(show), unfinished: attempt }
  put_last(edit @pages, show, page)
}

// Returns whether this is the show's new best. In a tie, the earlier attempt stays.
pub fn Book.keep_finished(edit self, show: u32, take finish: Finish) -> Bool {
  claim result == not ((old self).best(show) is some(was) and was.total >= old finish.total)
  claim @best(show) == if result { some(old finish) } else { (old self).best(show) }
  claim @unfinished(show) is none and differs_only_in(show, old self, self)

  standing = @best(show)
  is_new_best = if standing is some(best) { finish.total > best.total } else { true }
  put_last(edit @pages, show, Page { best: if is_new_best { finish } else { standing } })
  is_new_best
}

// Throws away the show's unfinished attempt. A best is never lost, so a page that has one stays, in
// its place.
pub fn Book.drop_show(edit self, show: u32) {
  claim @unfinished(show) is none and @best(show) == (old self).best(show)
  claim @pages.has(show) == (@best(show) is not none)
  claim differs_only_in(show, old self, self)

  if @best(show) is some(best) {
    @pages[show] = Page { best }
  } else {
    @pages.retain((other, _) => other != show)
  }
}

fn put_last(edit pages: Map<u32, Page>, show: u32, take page: Page) {
  pages.retain((other, _) => other != show)
  pages[show] = page
}
