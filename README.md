# The Foot Juggler's Cards

This is a card game for one player at a terminal. A juggler lies on her back and kicks a barrel, a ball and a table upward with alternate feet. You plan her routine by laying a card on each beat, and then watch her perform it. The aim is to give the audience the tricks that it calls for, and to outscore the house, which has played the same hand.

## Your first show
You need a terminal of at least 80 columns by 24 rows, with a font that has Braille characters. Build the game, and start show 42 with a new scrapbook to practice in:

    stet build
    tmp/main 42 --book tmp/practice

1. The game opens at its rules. Press Enter to reach the cards. The audience calls for the trick 630, which is named Staircase.
2. Type `34`. That kicks the barrel up for three beats and the ball for four, and the request now says `ready: 630630`.
3. Type `630630`. The request is met, and you have 43 points, of which 18 are for those six cards and 25 for the request. The screen has these lines:

       Show 42  Act 1 of 3: The Matinee                              House 77  Score 43
       The audience calls for (+25 each)               Tricks
       ★ 630 Staircase        Bravo!                   630 Staircase                +43

       left  ▥3    ╥6     0    ▥3    [╥]    ·     ·     ·
       right    ●4    ▥3    ●6     0    (▥)   (●)    ·     ·
       beat   1  2  3  4  5  6  7  8  9 10 11 12 13 14 15 16 ┤end
                   └ 630 ──────────┘

   The strip has a row for each foot. ▥ is the barrel, ● is the ball and ╥ is the table. A mark in brackets shows where that object will land, so the table is next, on beat 9.
4. Press `p` to watch her perform, and then `n` to take a bow and go on to the second act.
5. Play the other two acts, or skip them by typing `pnpn`. If you skip them, the curtain says `You scored 43, and the house 366.`
6. Press `1` to see how the house played the first act, and `q` to quit.

From then on, start the game in one of these ways:

    tmp/main                # Go on with the show that you left unfinished, or deal a new one.
    tmp/main 42             # Play show 42, which is dealt the same every time.
    tmp/main --book FOLDER  # Keep the scrapbook in that folder.

A show's number can be from 0 to 4294967295. For anything else, the game says what's wrong and exits with 2.

## How to play
A show has three acts: the Matinee, the Evening and the Gala. Each gives you a strip of beats, a hand of cards and some requests.

### Cards
A card's number says how many beats the object that she kicks stays aloft. A card is safe, and is lit if you hold it, when that one throw keeps to these rules:
- No two objects may land on the same beat.
- The table needs a 4 or more.
- The barrel needs an odd number, so that it changes feet.
- She rests when nothing lands, and only then. For a rest you lay a 0, which is free.

If none of your cards is safe, take some back, or perform the act as it is.

### Tricks and points
A pattern that you lay twice running is a trick. It's the same trick wherever it starts, so 630, 306 and 063 are one trick, and 603 is another. A pattern of one card has to come four times, rests alone are never a trick, and 5151 is just 51 twice.

Each trick scores once in an act, and is worth the cards of its best passage added up. A request earns 25 more, and a full strip earns 10. The house has met every request with the same hand, and you can watch its routines after the show.

A request says "ready" when you can lay it straight away, and gives the cards. Laying them can lose you another request with no warning, since only the coach looks ahead.

### Keys
| Key | What it does at the cards |
|-|-|
| 0 to 9 | Lays that card. |
| ← → | Picks among the safe cards, and shows where each would land. |
| Enter or Space | Lays the picked card. |
| u or Backspace | Takes back the last card. |
| h | Asks the coach for a way to a request, for 5 points. |
| p | Performs the act. Then Space pauses, ← and → step, Esc returns to the cards, and n goes on to the next act. |
| b | Opens the scrapbook. |
| ? | Shows the rules. |
| q | Quits. Every change has been saved, unless the screen says "Not saved". |

At the curtain, 1 to 3 replay the house's acts, and 4 to 6 replay yours. `a` goes on to the next show, and `b` opens the scrapbook.

### The coach
The coach finds a way to an open request whenever your hand and the strip allow one. If she sees none, she charges nothing.

A hint is for one request, but she plans for all of them. If they can all be met, they still can after her cards, so following her meets them all. If a ready request keeps the rest in reach, she names it for nothing.

If the requests can't all be met, the screen says so, and she gives a way to the nearest, which is the one that the fewest cards make ready. She prefers a lead-in that spares the cards that the other open requests need. On rare occasions in a Gala she can't tell whether they can all be met. She then gives a way to one, and the screen says that it may cost another.

### The scrapbook
The game saves to a scrapbook as you play, so you can quit at any time. For each show, the book has at most one unfinished attempt, and your best finished one. The best is the one with the highest total after hints, or the earlier in a tie.

Opening a show goes on with its attempt, at the cards and with its hints still paid for, or else starts afresh. With no number, the game goes on with the unfinished attempt that you changed last, or else deals a show that isn't in the book.

`b` lists the shows, with the one that you changed last at the top.

| Key | What it does in the list |
|-|-|
| ↑ ↓ | Chooses a show. Page Up, Page Down, Home and End work too. |
| Enter | Plays the show. |
| v | Opens the curtain of its best attempt, where 1 to 6 replay the acts. |
| d | Asks whether to drop it. y drops it, and n or Esc keeps it. |
| n | Deals a show that isn't in the book. |
| Esc | Goes back. |

Dropping a show throws away its unfinished attempt, with its cards, ended acts and hints, and takes its line off the list. The show then starts afresh with the same deal, even if you were playing it. A best is never dropped, so a show that has one keeps it, and its line.

## Limits, and what can go wrong
### The terminal
- On a screen smaller than 80 by 24, the game asks you to enlarge it. The keys still work, apart from those of a drop. Under 60 columns or 17 rows, some or all of the hand can be hidden.
- Dropping a show needs at least 60 by 17, where the question always gives the show's whole number. On a smaller screen, d and y do nothing. If the screen shrinks that far during the question, n, Esc and q still work, and y works once there's room again.
- Esc and a key that arrives within about 30 ms of it are both lost.

### The book's file
- The book is one file, called `scrapbook`, in `~/.local/share/foot-juggler` or in the folder that `--book` names. The game makes the folder if it's missing.
- Each card that you lay or take back, each hint that you buy, each act that you end and each drop is saved before the screen shows it.
- If the book can't be read, is damaged, has cards that couldn't have been laid, or is in use by another game, the game says so, leaves it alone and exits with 1. To start a new book, move the file away.
- The file itself must be in the folder. A `scrapbook` that's a symbolic link is refused in the same way, wherever it leads, and one that appears during play is a change from outside. A link to the whole folder works.

### "Not saved"
- If a save fails, play goes on, and every screen says "Not saved" until a later save works. That one has all that you did.
- Quitting with q under "Not saved" doesn't ask first. The game tries to save once more, and exits with 0 either way. If that try fails too, it says why once the screen is put back, and the unsaved changes are lost.
- The game saves only over its own book, which is the one that it last saved, or the one that it opened until then. Any other, such as a backup that you put back during play, is left as it is, even when you quit, and from your next change the screen says "Not saved". Saving works again once the game's own book is put back or the file is removed. To play from the backup, quit and start again.
- The game looks at the file just before each save, so it can miss a book that's put there in the middle of one.

### Speed
- With 1,000 finished shows, the game opened in 0.2 s, and a card was saved and shown in 3 ms. A slower disk makes each card wait longer.
- The coach's slowest known answer is a "no way" that takes about 1.5 s, in the Gala of show 86845 after `556005`.
- In the Evening she always settles whether both requests can be met. The slowest of 60,000 answers there took 0.2 s.
- In a Gala she stops after trying 100,000 positions for one answer, which is when she says that her way may cost another request. That happened 4 times in 29,996 answers, in the Galas of shows 0 to 2499 after one to six random cards. Those answers took about 0.6 s.

## What's proved
`stet prove` shows that the statements below hold for every input. Where a proof stops short, the item says what's only tested. The proofs say what each answer is, and don't rule out a crash.

### Juggling
- No two objects ever land on the same beat.
- Every object is always on a foot or due to land, and is kicked exactly when it comes down.
- Every throw of the table is 4 or more, and every throw of the barrel changes feet. Some throw or rest is always safe, though you may not hold its card.
- A card can be laid exactly when it's safe, you hold it and the strip has room. The list of cards to highlight has just those. Drawing that list, and reading the keys, are only tested.
- No card is laid more often than it was dealt. Taking one back leaves the hand, the strip and the landings as they were.

### Tricks and points
- A pattern is the same trick whichever of its cards it starts on, and two patterns are the same trick only in that way.
- A trick is *performed* when its cards go round at least twice and for at least four beats, from any of them and on any beat. Rests alone aren't a trick, and nor is a shorter pattern repeated. Every performance is found, at its full length and as the right trick, and nothing else is.
- A trick scores, and a request is met, exactly when it has been performed. No later card can undo that.
- Each trick scores once in an act. It earns the cards of its best passage added up, and 25 more if it was requested. Before hints, the act's score is the sum of those, and 10 for a full strip. Adding up the acts, and showing the scores, are only tested.

### The coach
- The cards of a hint or of a "ready" request can be laid, and then meet that request. A hint is always for a request that's still open. For a hint that's the start of a longer plan, this is checked on every call. That she finds a way whenever there is one is only tested.
- Unless her advice carries a warning, there are more cards that can be laid after it and meet every request. That holds because she checks her whole plan on every call. Putting the advice and its warning on the screen is only tested.
- Asking for a hint changes no card. It costs 5 if it brings up a route that you haven't paid for, or else nothing. That a hint stays paid for as you lay cards and take them back, and which one is on the screen, are only tested.

### The scrapbook
These proofs are mostly about single steps, such as entering an attempt or dropping one. That the game takes the right step for each key, with the right show and total, is only tested.
- While the game runs, nothing lowers or removes a show's best.
- Entering a finished attempt in the book makes it the best just when its total is higher or there's none. That the last act's end enters it is only tested.
- Any other move that changes an attempt is put in the book. Entering an attempt, finished or not, changes no other show.
- While you watch a best from the list, the replay's keys change neither the book nor the show that you were playing.
- No show can leave the book except the one that the list is asking about, and only y confirms the drop, when the question is told that it has at least 60 by 17. It's only tested that this is the screen's size, that the question then shows with the show's number, and that nothing else throws away an unfinished attempt, during the question or at another time.
- Bringing up that question, and answering no, change neither the book nor the show that you were playing.
- A drop throws away that show's unfinished attempt, keeps its best, and changes no other show. If you were playing that show, it starts afresh. The question's words, and the list's order and chosen line afterward, are only tested.
- A show that's rebuilt from an attempt has just that attempt's cards and hints, in every act. That every attempt you play can be rebuilt, with the same hand and scores, is only tested.
- Any change to the book calls for a save, and a save counts as done only if the file was written. What's in the file, that the screen waits for it, and that "Not saved" stays until a save works, are only tested.
- The search for a show that isn't in the book never finds one that is.

## What's only tested or checked
### Deals and the coach
- That the hand can meet every request is checked on every deal, and the game won't offer one that fails. That the check passes is tested for every set of requests.
- The search for the nearest way, which the dealer and the coach both use, is tested apart from her advice. Laying one nearest way after another from the first beat meets every set of requests, even with no spare cards. The search finds a way from any beat of a random routine that meets a request, with only that routine's cards.
- That search is also compared with a search of every run of cards. They agree on whether there's a way in the last ten beats of sampled deals, and on the nearest request in sampled hands and strips with little to spare.
- Following the coach's own advice is tested to meet every request on sampled deals, from the first beat after a false start has been taken back.
- That she says the requests can't all be met just when that's so, and prefers a ready request that keeps the rest, is tested against a slow model, in sampled Evenings and Galas with few beats to spare. She never gives up on the house routine of a sampled deal. With no limit on positions, her planner finds a plan from any beat of a random routine that meets every request, with only that routine's cards. Her speed was measured by hand.

### Screens and keys
- That the lit cards are just the playable ones is tested in all three acts, on screens from 60 by 17 to 250 by 80. That no unsafe card is lit on a smaller screen is tested on one hand.
- Every screen is tested to ask for 80 by 24 just when it's smaller, and from 60 by 17 up to show the score, the hand and the coach's advice all the same.
- The keys, the replay, the other screens and the first show above are tested.

### The scrapbook
- Every attempt in the book is played through by the rules each time that the book is opened, and each best's total is checked. That any cut or changed byte is refused is tested on one sample book, and that a book reads back as it was written on sampled ones.
- The real `main` is tested on a simulated machine, with kills, power cuts, a full, failing or slow disk, and games that start at once. It comes back with every card and drop that was shown without "Not saved", and with its best.
- That a save replaces only the game's own book or a missing one is tested on sampled runs of saves, failed saves, removals, links and copies put back.
- The order of the list, and which attempt the game goes on with, are tested against a list of every change.
- A script plays a whole show in the built program, kills a game, starts a second on its book, and times a book of 1,000 shows.

## The code
NOTES.md has the rules that must always hold, and the finer ones that this page leaves out. To check a change, run `stet prove --thorough` and then `stet test --thorough --scripts`.

A book holds show numbers and cards, and not the deals, so a change to the deals or the scoring would make old books unplayable. That includes the order in which ways.stet searches.

| To change | Look in src/ at |
|-|-|
| The rules of juggling and scoring | `routine` says which throws are safe, and `act` adds the hand and the strip. `trick`, `passages` and `score` find the tricks and pay for them. |
| The deals | `repertoire` lists the acts and their tricks, and `dealer` deals them. |
| The coach | `ways` finds a way to one request, and `planner` a way to all of them. `coach` chooses her advice, and `coach_lines` has her words. |
| One show | `show` has its state and its moves, and `replay` plays an act back. `attempt` is what the book keeps of it. |
| The whole game | `game` puts each move in the `book`, and knows where you are in the list. `main` reads the command line and saves each change. |
| The book's file | `book_file` turns the book into bytes and checks it. `shelf`, which alone uses files, locks the folder and saves. |
| One screen and its keys | screens/ has `rules`, `card_table`, `theater` for replays, `curtain`, `show_list` and `drop_question`. `view` chooses among them. |
| What the screens share | `top_line` has the title and the warnings, `screen_size` the limits, and `keys` the line of keys. `board`, `strip`, `hand`, `arcs` and `stage` each draw a part, with `dots` and `look`. |

- A module's own tests are beside it. They share helpers.tests, and model.tests is the slow model of the planner.
- src/playing/ has the tests that play the game by its keys, with a file for each subject. Their helpers are in player.tests, machine.tests and screen_text.tests.
- test/run.stet is the script that runs the built program.
- src/proofs/ has the longer lemmas, and proofs/found/ has the proofs that `stet prove` has saved.
- saved/ records the layout of the book's file.
