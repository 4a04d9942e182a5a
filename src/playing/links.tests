// A book, or its folder, that is a symbolic link.
import file_details
import io
import server/scenarios { main_host, read_file_bytes }
import ./machine {
  book_path, copy_of_book, launch, lay_346_in, on_a_machine, press, quit, screen_of,
}
import ./screen_text { strip_of }

fn make_link(at: Path, target: Path) {
  main_host().run_function(() => file_details.make_symlink(target, at))
}

fn target_of(link: Path) -> Text {
  main_host().run_function(() => file_details.link_target(link)).utf8_lossy()
}

test "a book that's a link is refused, wherever it leads" with scenarios {
  on_a_machine(() => {
    quit(lay_346_in("outside"))
    other_game = lay_346_in("A/sub")
    if each(true, false) { quit(other_game) }
    books = ["A/sub/scrapbook", "outside/scrapbook", "A/nothing"]
    before = books.map(path => read_file_bytes(path))
    targets: List<Path> = ["sub/scrapbook", "../outside/scrapbook", "nothing", "scrapbook", "sub"]
    target = targets[each(0..targets.size)]
    make_link("A/scrapbook", target)

    process = launch("", "A")
    expect process.exit_code() == 1 and not process.terminal_output().contains("\x1b")
    expect process.stderr().trim_end()
      == "foot-juggler: the scrapbook in A is a link, but the file itself must be in the folder"
    expect target_of("A/scrapbook") == "{target.display()}"
    expect books.map(path => read_file_bytes(path)) == before
  })
}

test "a link to the whole folder opens its book, and keeps a second game out" with scenarios {
  on_a_machine(() => {
    quit(lay_346_in("A/sub"))
    make_link("B", "A/sub")
    screen = screen_of(launch("", "B"))
    expect screen.starts_with("Show 42 ") and strip_of(screen) == "346"
    second = launch("", "A/sub")
    expect second.exit_code() == 1 and second.stderr().contains("is in use")
  })
}

test "a link that appears during play is a change from outside" with scenarios {
  on_a_machine(() => {
    process = lay_346_in("shows")
    saved = copy_of_book()
    main_host().run_function(() => io.rename(book_path, "shows/moved"))
    make_link(book_path, "moved")
    expect press(process, "3").contains("Not saved")
    quit(process)
    expect process.stderr().contains("wasn't saved, since it was changed from outside the game")
    expect target_of(book_path) == "moved" and read_file_bytes("shows/moved") == saved
  })
}
