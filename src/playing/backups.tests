// An older copy of the book that is put back during play.
import server/scenarios { write_file }
import ./machine {
  book_path, copy_of_book, launch, on_a_machine, play_and_quit, press, quit, screen_of,
}
import ./player { down }
import ./screen_text { numbers_listed, strip_of }

test "a backup that's put back after a drop is left alone, and has the show" with scenarios {
  on_a_machine(() => {
    (_, _) = (play_and_quit("42", "\r34630630pn358"), play_and_quit("43", "\r53"))
    backup = copy_of_book()
    process = launch()
    expect numbers_listed(press(process, "b{down}dy")) == ">43"
    write_file(book_path, backup)
    _ = press(process, "\x1b")
    expect press(process, "u").contains("Not saved")
    quit(process)
    expect copy_of_book() == backup

    again = launch()
    expect screen_of(again).starts_with("Show 43 ") and strip_of(screen_of(again)) == "53"
    list = press(again, "b")
    expect numbers_listed(list) == ">43 42" and list.contains("unfinished: act 2, 3 cards")
  })
}

test "a copy that's one card old is left alone, until the game's own is put back" with scenarios {
  on_a_machine(() => {
    process = launch("42")
    _ = press(process, "\r34")
    first = copy_of_book()
    _ = press(process, "6")
    second = copy_of_book()
    write_file(book_path, first)
    expect press(process, "3").contains("Not saved") and copy_of_book() == first
    write_file(book_path, second)
    expect not press(process, "0").contains("Not saved")
    quit(process)
    expect strip_of(play_and_quit("", "")) == "34630"
  })
}
