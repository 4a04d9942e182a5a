import ./helpers { bow, make_move }

fn start(book: Book, show: u32?, luck: u32 = 0) -> Game { Game.start(book, show, random.new(luck)) }

fn Game.finish(edit self) {
  while @app.scene is not :curtain { @play((edit app) => bow(edit app)) }
}

test "a show enters the book with its first change" {
  var game = start(Book.new(), 42)
  game.play((edit app) => {
    app.go_back()
    app.lay(4)
    app.take_back()
    app.move_pick(1)
    app.perform()
  })

  expect game.book.shows() == []
  game.play((edit app) => app.take_bow())
  expect game.book.shows() == [42]
}

test "with no number, it goes on with the last unfinished attempt, and skips the rules" {
  var game = start(Book.new(), 1)
  expect game.app.scene is :rules
  for show in [u32(1), 2, 1, 3] {
    game.open_show(show)
    game.play((edit app) => bow(edit app))
  }

  game.finish()
  again = start(game.book, none)
  expect (again.app.seed, again.app.billing) == (1, :gala) and again.app.scene is :cards
  expect start(game.book, 3).app.scene is :rules and start(game.book, 3).app.outcomes == []
}

test "with no unfinished attempt, it deals a show that isn't in the book" (luck: u32) {
  var game = start(Book.new(), none, luck)
  game.finish()
  again = start(game.book, none, luck)
  expect again.app.seed != game.app.seed and again.app.scene is :rules
}

test "after any moves in any shows, the book has the game as it stands" (choices: List<u8>) {
  var game = start(Book.new(), 0), bests = Map<u32, Int>()
  game.open_show(0)
  for choice in choices.first_items(60) {
    if choice % 11 == 10 or game.app.scene is :curtain { game.open_show(u32(choice % 3)) }
    game.play((edit app) => make_move(edit app, choice))
    show = game.app.seed
    if game.app.scene is :curtain {
      total = game.app.outcomes.sum(outcome => outcome.points())
      expect game.is_new_best == not (bests.get(show) is some(best) and best >= total)
      if game.is_new_best { bests[show] = total }
    } else {
      expect start(game.book, show).app.attempt() == game.app.attempt()
    }

    for other in 0..3 {
      expect game.book.best(u32(other))?.total == bests.get(u32(other))
    }
  }
}
