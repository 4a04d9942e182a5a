// The example that README.md begins with.
import server/scenarios
import ./machine { launch, on_a_machine, press, quit, screen_of }
import ./screen_text { has_all }

const after_the_trick: List<Text> = [
  "Show 42  Act 1 of 3: The Matinee                              House 77  Score 43",
  "The audience calls for (+25 each)               Tricks",
  "★ 630 Staircase        Bravo!                   630 Staircase                +43",
  "left  ▥3    ╥6     0    ▥3    [╥]    ·     ·     ·",
  "right    ●4    ▥3    ●6     0    (▥)   (●)    ·     ·",
  "beat   1  2  3  4  5  6  7  8  9 10 11 12 13 14 15 16 ┤end",
  "            └ 630 ──────────┘",
]

test "the first show goes as README.md says" with scenarios {
  on_a_machine(() => {
    process = launch("42", "tmp/practice")
    expect screen_of(process).starts_with("The Foot Juggler's Cards")
    expect press(process, "\r").contains("☆ 630 Staircase")
    expect press(process, "34").contains("ready: 630630")
    lines = press(process, "630630").lines().map(line => copy line.trim_end())
    for line in after_the_trick { expect lines.has(line) }
    expect press(process, "pn").contains("Act 2 of 3")
    expect press(process, "pnpn").contains("You scored 43, and the house 366.")
    expect has_all(press(process, "1"), ["Act 1 of 3", "The house routine"])
    quit(process)
  })
}
