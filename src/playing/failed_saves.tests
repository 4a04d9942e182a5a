// Playing on a disk that's full, failing or slow.
import unix
import server/scenarios { power_loss, set_disk_fault }
import ./machine { book_on_disk, launch, on_a_machine, play_and_quit, press, quit, screen_of }
import ./screen_text { strip_of }

test "play goes on when saving fails, and a later save has all of it" with scenarios {
  on_a_machine(() => {
    process = launch("42")
    _ = press(process, "\r346")
    set_disk_fault(each(scenarios.DiskFault.full, :error))
    screen = press(process, "30")
    expect strip_of(screen) == "34630" and screen.contains("Not saved")
    for keys in ["p", "\x1b", "b", "\x1b"] { expect press(process, keys).contains("Not saved") }
    set_disk_fault(:ok)
    expect not press(process, "6").contains("Not saved")
    process.signal(each(unix.SignalKind.kill, :term))
    expect strip_of(play_and_quit("", "")) == "346306"
  })
}

test "after a failed save, the game tries once more as it ends" with scenarios {
  on_a_machine(() => {
    process = launch("42")
    _ = press(process, "\r34")
    set_disk_fault(:full)
    _ = press(process, "6")
    has_room = each(true, false)
    if has_room { set_disk_fault(:ok) }
    quit(process)
    expect process.stderr().contains("the scrapbook in shows wasn't saved") == not has_room
    set_disk_fault(:ok)
    expect strip_of(play_and_quit("", "")) == if has_room { "346" } else { "34" }
  })
}

test "a panic while saving is a failed save, and doesn't undo the card" with scenarios {
  on_a_machine(() => {
    process = launch("42")
    _ = press(process, "\r3")
    screen = simulate(replay: "task_panic(Disk.publish, 1)", () => press(process, "4"))
    expect strip_of(screen) == "34" and screen.contains("Not saved")
    expect not press(process, "6").contains("Not saved")
    quit(process)
    expect strip_of(play_and_quit("", "")) == "346"
  })
}

test "on a slow disk, a card isn't shown until it has been saved" with scenarios {
  on_a_machine(() => {
    process = launch("42")
    _ = press(process, "\r3")
    set_disk_fault(:slow(1s))
    process.type_text("4")
    scenarios.wait(each(500ms, 1500ms))
    expect strip_of(screen_of(process)) == "3"
    process.signal(each(unix.SignalKind.kill, :term))
    expect process.wait_for_exit(10s) is not none
    set_disk_fault(:ok)
    expect ["3", "34"].has(strip_of(play_and_quit("", "")))
  })
}

test "whatever fails, the game comes back with every card that I saw saved" with scenarios {
  on_a_machine(() => {
    _ = play_and_quit("42", "\r34630630pnpnpn")
    process = launch("42")
    _ = press(process, "\r3")
    var seen = "3"
    simulate(
      () => for card in ["4", "6", "3"] {
        screen = press(process, card)
        if not screen.contains("Not saved") and screen.contains("Show 42") {
          seen = strip_of(screen)
        }
      }
    )

    process.signal(:kill)
    power_loss()
    laid = strip_of(play_and_quit("", ""))
    expect laid.starts_with(seen) and "3463".starts_with(laid)
    expect book_on_disk().best(42)?.total == 43
  })
}

test "whatever fails at the curtain, the book has the attempt or its new best" with scenarios {
  on_a_machine(() => {
    _ = play_and_quit("42", "\r34630630pnpnpn")
    process = launch("42")
    _ = press(process, "\r346306306pnpnp")
    screen = simulate(() => press(process, "n"))
    process.signal(:kill)
    power_loss()
    book = book_on_disk()
    is_finished = book.unfinished(42) is none
    expect book.best(42)?.total == if is_finished { 49 } else { 43 }
    expect is_finished or screen.contains("Not saved") or not screen.contains("A new best")
    expect play_and_quit("42", "\rpnpnpn").contains("best")
  })
}
