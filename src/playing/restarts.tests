// Going on with an attempt after the game has been quit or killed.
import server/scenarios
import ./machine { launch, on_a_machine, play_and_quit, press, quit, screen_of }
import ./screen_text { has_all, strip_of }

test "with no number, the game goes on where I left it" with scenarios {
  on_a_machine(() => {
    left_at = play_and_quit("42", "\r34630630pn358")
    process = launch()
    screen = screen_of(process)
    expect screen == left_at and strip_of(screen) == "358"
    expect has_all(screen, ["Show 42", "Act 2 of 3", "Score 0", "8130 Steeple", "ready: 1308130"])
    emptied = press(process, "uuu")
    expect strip_of(emptied) == "" and press(process, "u") == emptied
    expect press(process, "pnpn").contains("You     43   34630630")
  })
}

test "a hint outlasts a kill, and is never paid for twice" with scenarios {
  on_a_machine(() => {
    first = launch("12")
    _ = press(first, "\r95h9")
    first.signal(:kill)
    second = launch("12")
    expect has_all(screen_of(second), ["Score -5", "lay 0002061360360."])
    expect strip_of(press(second, "uuu")) == ""
    quit(second)
    expect has_all(play_and_quit("", "95h"), ["Score -5", "lay 90002061360360."])
  })
}

test "a hint comes back with its warning" with scenarios {
  on_a_machine(() => {
    _ = play_and_quit("6", "\rpn5840037037017h4")
    expect has_all(play_and_quit("", ""), ["Score 15", "lay 0074017401.", "can't all be met from"])
  })
}
