// The scrapbook's list of shows.
import extra/term_ui as ui
import ./book { Book, Finish }
import ./coach
import ./game
import ./look
import ./score { Score }

const number_width = 12
const best_width = 35

// Returns the position of the chosen show, which the list's keys move.
pub fn show(book: Book, chosen: Size) -> Size {
  shows = book.shows()
  if shows.is_empty() {
    ui.column(height: :fill, padding: (2, 1), () => {
      ui.text("The scrapbook is empty. A show enters it with its first card, hint or bow.")
    })

    return 0
  }

  ui.label(row(" ", "Show", "My best against the house", ""), style: look.faint)
  ui.list("shows", shows.size, chosen, at => ui.label(line(book, shows[at], at == chosen)))
}

fn line(book: Book, number: u32, is_chosen: Bool) -> Text {
  best = if book.best(number) is some(finish) { summary(number, finish) } else { "no best" }
  unfinished = if book.unfinished(number) is some(attempt) {
    "unfinished: act {attempt.bows.size + 1}, {attempt.cards.size.with_noun("card", "cards")}"
  } else {
    ""
  }

  row(if is_chosen { ">" } else { " " }, "{number}", best, unfinished)
}

fn row(mark: Str, number: Str, best: Str, unfinished: Str) -> Text {
  "{mark} {number.pad_end(number_width)}{best.pad_end(best_width)}{unfinished}"
}

fn summary(number: u32, best: Finish) -> Text {
  outcomes = game.resumed(number, best.attempt).outcomes
  house = outcomes.sum(outcome => Score.of(outcome.house).total())
  requests = outcomes.sum(outcome => outcome.act.requests.size)
  open = outcomes.sum(outcome => coach.open_requests(outcome.act).size)
  "{best.total} against {house}, {requests - open} of {requests} requests"
}
