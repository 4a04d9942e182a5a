// The scrapbook's list of shows.
import extra/term_ui as ui
import ../book { Book, Finish }
import ../game { Game }
import ../keys { key_line }
import ../look
import ../score { Score }
import ../screen_size { has_room }
import ../ways
import ./drop_question

const number_width = 12
const best_width = 35

pub fn present(edit game: Game, columns: Size, rows: Size) {
  browsing = game.browsing else panic("the list is open")
  game.choose(draw(game.book, browsing.chosen))
  if browsing.mode is :drop_question(number) {
    drop_question.present(edit game, number, columns, rows)
    return
  }

  key_line("↑↓ choose  Enter play  v view its best  d drop  n new show  Esc back")
  if game.chosen_number() is some(number) and ui.is_pressed(:enter) { game.open_show(number) }
  if ui.is_pressed(:char('v')) { game.open_chosen_best() }
  if has_room(columns, rows) and ui.is_pressed(:char('d')) { game.ask_to_drop() }
  if ui.is_pressed(:char('n')) { game.open_new_show() }
  if ui.is_pressed(:escape) { game.close_list() }
}

// Returns the position of the chosen show, which the list's keys move.
fn draw(book: Book, chosen: Size) -> Size {
  numbers = book.numbers()
  if numbers.is_empty() {
    ui.column(height: :fill, padding: (2, 1), () => {
      ui.text("The scrapbook is empty. A show enters it with its first card, hint or bow.")
    })

    return 0
  }

  ui.label(row(" ", "Show", "My best against the house", ""), style: look.faint)
  ui.list("shows", numbers.size, chosen, at => ui.label(line(book, numbers[at], at == chosen)))
}

fn line(book: Book, number: u32, is_chosen: Bool) -> Text {
  best = if book.best(number) is some(finish) { summary(number, finish) } else { "no best" }
  unfinished = if book.unfinished(number) is some(attempt) {
    "unfinished: act {attempt.bows.size + 1}, {attempt.cards.size.with_noun("card", "cards")}"
  } else {
    ""
  }

  row(if is_chosen { ">" } else { " " }, "{number}", best, unfinished)
}

fn row(mark: Str, number: Str, best: Str, unfinished: Str) -> Text {
  "{mark} {number.pad_end(number_width)}{best.pad_end(best_width)}{unfinished}"
}

fn summary(number: u32, best: Finish) -> Text {
  show = game.resumed(number, best.attempt)
  requests = show.ended_acts.sum(ended => ended.act.requests.size)
  open = show.ended_acts.sum(ended => score.open_requests(ended.act).size)
  "{best.total} against {show.house_total()}, {requests - open} of {requests} requests"
}
