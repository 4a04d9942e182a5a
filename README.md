# The Foot Juggler's Cards

A card game for the terminal. A juggler lies on her back and kicks a barrel, a ball and a table upward with alternate feet. You lay a card on each beat, and its number says how many beats that object stays aloft. The table needs 4 or more, the barrel needs an odd number so that it changes feet, and no two objects may land on the same beat. When nothing lands, you lay a 0, which is free.

A pattern laid twice running is a trick, and the audience calls for some by name. A show has three acts, and each can be replayed as arcs.

    stet build
    tmp/main                # the show that you left unfinished, or a new one
    tmp/main 42             # show 42, which is dealt the same every time
    tmp/main --book FOLDER  # with the scrapbook in that folder

It's drawn for 80 columns by 24 rows or more, in a font that has Braille characters, and asks you to enlarge a smaller screen. For a first trick in show 42, press Enter, type `34630630`, and press `p` to watch it.

| Key | What it does |
|-|-|
| 0 to 9 | Lays that card |
| ← →, then Enter or Space | Picks among the safe cards, showing where each would land, and lays one |
| u or Backspace | Takes back the last card |
| h | Asks the coach for a way to a request, for 5 points |
| p | Performs the act. Then Space pauses, ← → step, Esc returns to the cards, and n goes on to the next act |
| b | Opens the scrapbook, from the cards or the curtain |
| ? | Shows the rules |
| q | Quits. Every change has been saved, unless the screen says "Not saved" |

At the curtain, 1 to 3 replay the house's acts, 4 to 6 replay yours, and `a` goes on to the next show.

## Scoring
Each trick scores once in an act: the cards of its best passage, added up. A request earns 25 more, and a full strip earns 10. The house has played the same hand and met every request. Its score is the one to beat, and you can watch its routines after the show.

## The scrapbook
The game keeps a scrapbook in `~/.local/share/foot-juggler`, or in the folder that `--book` names, and makes the folder if it's missing. The book is one file there, called `scrapbook`. Each card that you lay or take back, each hint that you buy, each act that you end and each drop is saved before the screen shows it.

For each show, the book has at most one unfinished attempt, and your best finished one: the highest total after hints, or the earlier in a tie. Opening a show goes on with its attempt, at the cards and with its hints still paid for, or else starts afresh. With no number, the game goes on with the unfinished attempt that you changed last, or else deals a show that isn't in the book.

`b` lists the shows, last changed first.

| Key | What it does in the list |
|-|-|
| ↑ ↓ | Chooses a show. Page Up, Page Down, Home and End work too |
| Enter | Plays it |
| v | Opens the curtain of its best attempt, where 1 to 6 replay the acts |
| d | Asks whether to drop it. y drops it, and n or Esc keeps it |
| n | Deals a show that isn't in the book |
| Esc | Goes back |

Dropping a show throws away its unfinished attempt, with its cards, ended acts and hints, and takes its line off the list. The show then starts afresh with the same deal, even if you were playing it. A best is never dropped, so a show that has one keeps it, and its line.

Dropping needs a screen of at least 60 columns by 17 rows, where the question always gives the show's whole number. On a smaller one, d and y do nothing. If the screen shrinks that far during the question, n, Esc and q still work, and y works once there's room again.

If the book can't be read, is damaged, has cards that couldn't have been laid, or is in use by another game, the game says so, leaves it alone and exits with 1. To start a new book, move the file away.

The file itself must be in the folder. A `scrapbook` that's a symbolic link is refused in the same way, wherever it leads, and one that appears during play is a change from outside. A link to the whole folder works.

If a save fails, play goes on, and every screen says "Not saved" until a later one works, which then has all that you did.

The game saves only over its own book, which is the one that it last saved, or the one that it opened until then. Any other, such as a backup that you put back during play, is left as it is, even when you quit. From your next change the screen says "Not saved". Saving works again once the game's own book is put back or the file is removed. To play from the backup, quit and start again. The game looks at the file just before each save, so it can miss a book that's put there in the middle of one.

With 1,000 finished shows, the game opened in 0.2 s, and a card was saved and shown in 3 ms. A slower disk makes each card wait longer.

## The coach
The coach finds a way to an open request whenever your hand and the strip allow one. If she sees none, she charges nothing.

A hint is for one request, but she plans for all of them. If they can all be met, they still can after her cards, so following her meets them all. If a ready request keeps the rest in reach, she names it for nothing. If they can't all be met, the screen says so, and she gives a way to the nearest, which is the one that the fewest cards make ready. She prefers a lead-in that spares the cards that the other open requests need.

In the Evening she always settles whether both can be met. In a Gala she stops after trying 100,000 positions for one answer. She then gives a way to one request, and the screen says that it may cost another. She reached that limit 4 times in 29,996 answers, in the Galas of shows 0 to 2499 after one to six random cards. Those were her slowest answers, at about 0.6 s. The slowest of 60,000 in Evenings took 0.2 s.

## What's proved
In an act:
- No two objects ever land on the same beat.
- Every object is always on a foot or due to land, and is kicked exactly when it comes down.
- Every throw of the table is 4 or more, and every throw of the barrel changes feet. Some throw or rest is always safe, though you may not hold its card.
- A card can be laid exactly when it's safe, you hold it and the strip has room. The list of cards to highlight has just those. Drawing that list, and reading the keys, are only tested.
- No card is laid more often than it was dealt. Taking one back leaves the hand, the strip and the landings as they were.
- A pattern is the same trick whichever of its cards it starts on, and two patterns are the same trick only in that way.
- A trick is *performed* when its cards go round at least twice and for at least four beats, from any of them and on any beat. Rests alone aren't a trick, and nor is a shorter pattern repeated. Every performance is found, at its full length and as the right trick, and nothing else is.
- A trick scores, and a request is met, exactly when it has been performed. No later card can undo that.
- Each trick scores once in an act: the cards of its best passage added up, and 25 more if it was requested. Before hints, the act's score is the sum of those, and 10 for a full strip. Adding up the acts, and showing the scores, are only tested.
- Any cards that the coach finds, for a hint or a "ready" request, can be laid and then meet that request. A hint is always for a request that's still open. For a hint that's the start of a longer plan, this is checked on every call. That she finds a way whenever there is one is only tested.
- Unless her advice carries a warning, there are more cards that can be laid after it and meet every request. That holds because she checks her whole plan on every call. Putting the advice and its warning on the screen is only tested.
- Asking for a hint changes no card. It costs 5 if it brings up a route that you haven't paid for, or else nothing. That a hint stays paid for as you lay cards and take them back, and which one is on the screen, are only tested.

In the scrapbook, the proofs are mostly about single steps, such as entering an attempt or dropping one. That the game takes the right step for each key, with the right show and total, is only tested.
- While the game runs, nothing lowers or removes a show's best.
- Entering a finished attempt in the book makes it the best just when its total is higher or there's none. That the last act's end enters it is only tested.
- Any other move that changes an attempt is put in the book. Entering an attempt, finished or not, changes no other show.
- While you watch a best from the list, the replay's keys change neither the book nor the show that you were playing.
- No show can leave the book except the one that the list is asking about, and only y confirms the drop, when the question is told that it has at least 60 by 17. It's only tested that this is the screen's size, that the question then shows with the show's number, and that nothing else throws away an unfinished attempt, during the question or at another time.
- Bringing up that question, and answering no, change neither the book nor the show that you were playing.
- A drop throws away that show's unfinished attempt, keeps its best, and changes no other show. If you were playing that show, it starts afresh. The question's words, and the list's order and chosen line afterward, are only tested.
- A game that's rebuilt from an attempt has just that attempt's cards and hints, in every act. That every attempt you play can be rebuilt, with the same hand and scores, is only tested.
- Any change to the book calls for a save, and a save counts as done only if the file was written. What's in the file, that the screen waits for it, and that "Not saved" stays until a save works, are only tested.
- The search for a show that isn't in the book never finds one that is.

The proofs say what each answer is, and don't rule out a crash.

## What's only tested or checked
- That the hand can meet every request is checked on every deal, and the game won't offer one that fails. That the check passes is tested for every set of requests.
- That the lit cards are just the playable ones is tested in all three acts, on screens from 60 by 17 to 250 by 80. A smaller screen can hide some or all of the hand. That no unsafe card is lit there is tested on one hand.
- Every screen is tested to ask for 80 by 24 just when it's smaller, and from 60 by 17 up to show the score, the hand and the coach's advice all the same.
- The coach is tested to lead from the first beat through every set of requests, even with no spare cards, and on sampled deals after a false start has been taken back. She agrees with a search of every run of cards on the last ten beats of sampled deals, and finds a way from any beat of a random routine that meets a request, with only that routine's cards. That her way is to the nearest request is tested against a search of every run of cards, on sampled hands and strips with little to spare.
- That she says the requests can't all be met just when that's so, and prefers a ready request that keeps the rest, is tested against a slow model, in sampled Evenings and Galas with few beats to spare. She also finds a plan from any beat of a random routine that meets every request, with only that routine's cards, and never gives up on the house routine. Her speed was measured by hand.
- Every attempt in the book is played through by the rules each time that the book is opened, and each best's total is checked. That any cut or changed byte is refused is tested on one sample book, and that a book reads back as it was written on sampled ones.
- The real `main` is tested on a simulated machine, with kills, power cuts, a full, failing or slow disk, and games that start at once. It comes back with every card and drop that was shown without "Not saved", and with its best.
- That a save replaces only the game's own book or a missing one is tested on sampled runs of saves, failed saves, removals, links and copies put back.
- The order of the list, and which attempt the game goes on with, are tested against a list of every change.
- The keys, the replay and the other screens are tested. A script plays a whole show in the built program, kills a game, starts a second on its book, and times a book of 1,000 shows.

## The code
In src/, routine, act, trick, passages and score have the rules. repertoire and dealer set the puzzles. coach finds a way to one request, planner a way to all of them, and advice chooses what she says. app and replay hold one show's state, and attempt is what's kept of it. book has the scrapbook's pages, and game puts each move in them. book_file turns the book into bytes and checks it, and shelf, which alone uses files, locks its folder and saves it. saved/ records the file's layout. A book holds show numbers and cards, so a change to the deals or the scoring would make old books unplayable. view has the keys, and lays out what the other modules draw. src/proofs/ has the longer lemmas, and proofs/found/ the proofs that `stet prove` has saved.
