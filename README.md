# The Foot Juggler's Cards

A card game for the terminal. A juggler lies on her back and kicks a barrel, a ball and a table upward with alternate feet. You lay a card on each beat, and its number says how many beats that object stays aloft. The table needs 4 or more, the barrel needs an odd number so that it changes feet, and no two objects may land on the same beat. When nothing lands, you lay a 0, which is free.

A pattern laid twice running is a trick, and the audience calls for some by name. A show has three acts, and each can be replayed as arcs.

    stet build
    tmp/main      # a new show
    tmp/main 42   # show 42, which is the same every time

It's drawn for 80 columns by 24 rows or more, in a font that has Braille characters, and asks you to enlarge a smaller screen. For a first trick in show 42, press Enter, type `34630630`, and press `p` to watch it.

| Key | What it does |
|-|-|
| 0 to 9 | Lays that card |
| ← →, then Enter or Space | Picks among the safe cards, showing where each would land, and lays one |
| u or Backspace | Takes back the last card |
| h | Asks the coach for a way to a request, for 5 points |
| p | Performs the act. Then Space pauses, ← → step, Esc returns to the cards, and n goes on to the next act |
| ? | Shows the rules |
| q | Quits. Nothing is saved |

## Scoring
Each trick scores once in an act: the cards of its best passage, added up. A request earns 25 more, and a full strip earns 10. The house has played the same hand and met every request. Its score is the one to beat, and you can watch its routines after the show.

## The coach
The coach finds a way to an open request whenever your hand and the strip allow one. If she sees none, she charges nothing.

A hint is for one request, but she plans for all of them. If they can all be met, they still can after her cards, so following her meets them all. If a ready request keeps the rest in reach, she names it for nothing. If they can't all be met, she gives a way to one, and the screen says so.

In the Evening she always settles whether both can be met. In a Gala she stops after trying 100,000 positions for one answer. She then gives a way to one request, and the screen says that it may cost another. She reached that limit 4 times in 29,996 answers, in the Galas of shows 0 to 2499 after one to six random cards. Those were her slowest answers, at about 0.6 s. The slowest of 60,000 in Evenings took 0.2 s.

## What's proved
- No two objects ever land on the same beat.
- Every object is always on a foot or due to land, and is kicked exactly when it comes down.
- Every throw of the table is 4 or more, and every throw of the barrel changes feet. Some throw or rest is always safe, though you may not hold its card.
- A card can be laid exactly when it's safe, you hold it and the strip has room. The list of cards to highlight has just those. Drawing that list, and reading the keys, are only tested.
- No card is laid more often than it was dealt. Taking one back leaves the hand, the strip and the landings as they were.
- A pattern is the same trick whichever of its cards it starts on, and two patterns are the same trick only in that way.
- A trick is *performed* when its cards go round at least twice and for at least four beats, from any of them and on any beat. Rests alone aren't a trick, and nor is a shorter pattern repeated. Every performance is found, at its full length and as the right trick, and nothing else is.
- A trick scores, and a request is met, exactly when it has been performed. No later card can undo that.
- Each trick scores once in an act: the cards of its best passage added up, and 25 more if it was requested. Before hints, the act's score is the sum of those, and 10 for a full strip. Adding up the acts, and showing the scores, are only tested.
- Any cards that the coach finds, for a hint or a "ready" request, can be laid and then meet that request. A hint is always for a request that's still open. For a hint that's the start of a longer plan, this is checked on every call. That she finds a way whenever there is one is only tested.
- Unless her advice carries a warning, there are more cards that can be laid after it and meet every request. That holds because she checks her whole plan on every call. Putting the advice and its warning on the screen is only tested.
- Asking for a hint changes no card, and costs 5 if it brings up a route that you haven't paid for, or else nothing. Which hint is on the screen, as you lay cards and take them back, is only tested.

The proofs say what each answer is, and don't rule out a crash.

## What's only tested or checked
- That the hand can meet every request is checked on every deal, and the game won't offer one that fails. That the check passes is tested for every set of requests.
- That the lit cards are just the playable ones is tested in all three acts, on screens from 60 by 17 to 250 by 80. A smaller screen can hide some or all of the hand. That no unsafe card is lit there is tested on one hand.
- Every screen is tested to ask for 80 by 24 just when it's smaller, and from 60 by 17 up to show the score, the hand and the coach's advice all the same.
- The coach is tested to lead from the first beat through every set of requests, even with no spare cards, and on sampled deals after a false start has been taken back. She agrees with a search of every run of cards on the last ten beats of sampled deals, and finds a way from any beat of a random routine that meets a request, with only that routine's cards.
- That she says the requests can't all be met just when that's so, and prefers a ready request that keeps the rest, is tested against a slow model, in sampled Evenings and Galas with few beats to spare. She also finds a plan from any beat of a random routine that meets every request, with only that routine's cards, and never gives up on the house routine. Her speed was measured by hand.
- The keys, the replay and the other screens are tested, and a script plays a whole show in the built program.

## The code
In src/, routine, act, trick, passages and score have the rules. repertoire and dealer set the puzzles. coach finds a way to one request, planner a way to all of them, and advice chooses what she says. app and replay hold the game's state. view has the keys, and lays out what the other modules draw. src/proofs/ has the longer lemmas, and proofs/found/ the proofs that `stet prove` has saved.
