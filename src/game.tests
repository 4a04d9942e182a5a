import ./helpers { bow, make_move }

fn start(book: Book, number: u32?, luck: u32 = 0) -> Game {
  Game.start(book, number, random.new(luck))
}

fn Game.finish(edit self) {
  while @show.scene is not :curtain { @play((edit show) => bow(edit show)) }
}

test "a show enters the book with its first change" {
  var game = start(Book.new(), 42)
  game.play((edit show) => {
    show.go_back()
    show.lay(4)
    show.take_back()
    show.move_pick(1)
    show.perform()
  })

  expect game.book.numbers() == []
  game.play((edit show) => show.take_bow())
  expect game.book.numbers() == [42]
}

test "with no number, it goes on with the last unfinished attempt, and skips the rules" {
  var game = start(Book.new(), 1)
  expect game.show.scene is :rules
  for number in [u32(1), 2, 1, 3] {
    game.open_show(number)
    game.play((edit show) => bow(edit show))
  }

  game.finish()
  again = start(game.book, none)
  expect (again.show.number, again.show.billing) == (1, :gala) and again.show.scene is :cards
  expect start(game.book, 3).show.scene is :rules and start(game.book, 3).show.ended_acts == []
}

test "with no unfinished attempt, it deals a show that isn't in the book" (luck: u32) {
  var game = start(Book.new(), none, luck)
  game.finish()
  again = start(game.book, none, luck)
  expect again.show.number != game.show.number and again.show.scene is :rules
}

test "after any moves in any shows, the book has the game as it stands" (choices: List<u8>) {
  var game = start(Book.new(), 0), bests = Map<u32, Int>()
  game.open_show(0)
  for choice in choices.first_items(60) {
    if choice % 11 == 10 or game.show.scene is :curtain { game.open_show(u32(choice % 3)) }
    game.play((edit show) => make_move(edit show, choice))
    number = game.show.number
    if game.show.scene is :curtain {
      total = game.show.ended_acts.sum(ended => ended.points())
      expect game.is_new_best == not (bests.get(number) is some(best) and best >= total)
      if game.is_new_best { bests[number] = total }
    } else {
      expect start(game.book, number).show.attempt() == game.show.attempt()
    }

    for other in 0..3 {
      expect game.book.best(u32(other))?.total == bests.get(u32(other))
    }
  }
}

fn Game.drop_line(edit self, at: Size) {
  @open_list()
  @choose(at)
  @ask_to_drop()
  @confirm_drop()
}

// Its list has shows 0, 1 and 2 in that order, each in act 2, and show 0 is being played.
fn three_shows() -> Game {
  var game = start(Book.new(), 0)
  for number in [u32(2), 1, 0] {
    game.open_show(number)
    game.play((edit show) => bow(edit show))
  }

  game.note_save(has_worked: true)
  game
}

test "a drop chooses the line below, or else the last, and restarts only the dropped show" {
  (at, next) = each((0, 1), (1, 2), (2, 1))
  var game = three_shows()
  game.drop_line(at)
  expect game.chosen_number() == u32(next) and game.saving is :due
  expect game.show == if at == 0 { Show.new(0) } else { three_shows().show }
  game.open_show(u32(at))
  expect game.show == Show.new(u32(at))
}

test "a drop needs a question that's still open" {
  var game = three_shows()
  game.confirm_drop()
  game.open_list()
  game.confirm_drop()
  game.ask_to_drop()
  game.cancel_drop()
  game.confirm_drop()
  expect (game.show, game.book) == (three_shows().show, three_shows().book)
    and game.saving is :saved
}

test "dropping a show that has only a best leaves nothing to save" {
  var game = three_shows()
  game.finish()
  game.note_save(has_worked: true)
  before = game.book
  game.drop_line(0)
  expect game.book == before and game.saving is :saved and game.chosen_number() == 0
}
