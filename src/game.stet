// The whole game: the show that's being played, and the scrapbook that keeps each change to it.
// This module knows nothing about the screen or the disk.
import random { Rng }
import ./attempt { Attempt }
import ./book { Book, Finish, differs_only_in, loses_no_best }
import ./show { Show }

// A show that the player didn't choose gets a number that's short enough to pass on.
const random_shows = 100_000

// A change is `due` only from its key until the end of that pass of the view.
pub type Saving = saved | due | failed

// The scrapbook shows its list, the curtain of a show's best, or the question about dropping one.
pub type Mode = list | best(Show) | drop_question(number: u32)

// `chosen` is a line of the list.
pub data Browsing { chosen: Size = 0, mode: Mode = :list }

pub type Game {
  pub readonly show: Show,
  pub readonly book: Book,
  pub readonly is_new_best: Bool = false,  // of the attempt that was finished last
  pub readonly saving: Saving = :saved,
  pub readonly browsing: Browsing? = none,
  rng: Rng,
}
  claim every method { loses_no_best(old @book, @book) }
  claim every method { identical(@book, old @book) or @saving is :due }
  claim every method {
    drops_nothing_unasked(old @book, @book, (old self).number_to_drop())
  }

// No show leaves the book, except the one that the list was asking about.
spec fn drops_nothing_unasked(before: Book, after: Book, asked: u32?) -> Bool {
  every number: u32 {
    if before.pages.has(number) and asked != number { after.pages.has(number) }
  }
}

// With no `number`, it goes on with the attempt that was changed last, or else deals a new show.
pub fn Game.start(take book: Book, number: u32?, take rng: Rng) -> Game {
  var luck = rng
  chosen = number else book.last_unfinished() else new_number(book, edit luck)
  var show = going_on(book, chosen)
  if book.unfinished(chosen) is none { show.open_rules() }
  Game { show, book, rng: luck }
}

fn new_number(book: Book, edit rng: Rng) -> u32 { book.unplayed(u32(rng.below(random_shows))) }

// The show's unfinished attempt, or else a fresh one.
fn going_on(book: Book, number: u32) -> Show {
  resumed(number, book.unfinished(number) else Attempt {})
}

pub fn resumed(number: u32, attempt: Attempt) -> Show {
  Show.resume(number, attempt) else panic("the book has an attempt that can't be played")
}

pub fn Game.open_show(edit self, number: u32) {
  (@show, @browsing) = (going_on(@book, number), none)
}

pub fn Game.open_new_show(edit self) { @open_show(new_number(@book, edit @rng)) }

pub fn Game.open_list(edit self) {
  if edit @browsing is some(open) { open.mode = :list } else { @browsing = Browsing {} }
}

pub fn Game.close_list(edit self) { @browsing = none }

// The choice stays on a show for as long as the list is asking about it.
pub fn Game.choose(edit self, at: Size) {
  if edit @browsing is some(open) and open.mode is not :drop_question(_) { open.chosen = at }
}

// It's none if the book is empty.
pub fn Game.chosen_number(self) -> u32? { @book.numbers().get((try @browsing).chosen) }

pub fn Game.open_chosen_best(edit self) {
  number = @chosen_number() else return
  best = @book.best(number) else return
  if edit @browsing is some(open) { open.mode = :best(resumed(number, best.attempt)) }
}

pub fn Game.number_to_drop(self) -> u32? {
  if (try @browsing).mode is :drop_question(number) { number } else { none }
}

pub fn Game.ask_to_drop(edit self) {
  claim @number_to_drop() == (old self).chosen_number()
  claim @show == old @show and identical(@book, old @book)

  mode: Mode = if @chosen_number() is some(number) { :drop_question(number) } else { :list }
  if edit @browsing is some(open) { open.mode = mode }
}

pub fn Game.cancel_drop(edit self) {
  claim @number_to_drop() is none and @show == old @show and identical(@book, old @book)

  if edit @browsing is some(open) { open.mode = :list }
}

pub fn Game.confirm_drop(edit self) {
  claim if (old self).number_to_drop() is some(asked) {
    @book.unfinished(asked) is none and differs_only_in(asked, old @book, @book)
  }

  claim if (old self).number_to_drop() == old @show.number {
    @show.number == old @show.number and @show.attempt() == Attempt {}
  } else {
    @show == old @show
  }

  some(Browsing { chosen, mode: :drop_question(number) }) = @browsing else return
  if @book.unfinished(number) is not none {
    @book.drop_show(number)
    @saving = :due
  }

  // Otherwise its next move would put the dropped cards back in the book.
  if @show.number == number { @show = Show.new(number) }
  last_line = max(@book.pages.size - 1, 0)
  @browsing = Browsing { chosen: min(chosen, last_line) }
}

// The show that's on the screen, or none at the list.
pub fn Game.on_screen(self) -> Show? {
  open = @browsing else return @show
  if open.mode is :best(show) { show } else { none }
}

// Makes a move in the show that's on the screen. Every move goes through here, so the book can't
// miss a change.
pub fn Game.play(edit self, move: fn(edit Show)) {
  // Looking through the book changes nothing.
  claim if old @browsing is not none { @show == old @show and identical(@book, old @book) }

  // A change is in the book, unless it finishes the attempt.
  claim if @show.attempt() != (old @show).attempt() and not @show.attempt().is_finished() {
    @book.unfinished(@show.number) == @show.attempt()
  }

  if edit @browsing is some(open) {
    if edit open.mode is :best(best) { move(edit best) }
    return
  }

  before = @show.attempt()
  move(edit @show)
  attempt = @show.attempt()
  if attempt == before { return }

  @saving = :due
  if attempt.is_finished() {
    @is_new_best = @book.keep_finished(@show.number, Finish { attempt, total: @show.total() })
  } else {
    @book.keep_unfinished(@show.number, attempt)
  }
}

pub fn Game.note_save(edit self, has_worked: Bool) {
  @saving = if has_worked { :saved } else { :failed }
}
