# Reviews

## 2027-01-06, at bffefe6
One bug was found. Everything below was seen in the built game, at 80 by 24 unless it says otherwise.

### Bug: a backup that's put back during play is written over, with no warning
Input, starting with an empty book:
1. In show 42, lay `34630630`, press p and n, lay `358`, and quit. In show 43, lay `53`, and quit.
2. Copy the file `scrapbook` somewhere else.
3. Start with no number, and press b, ↓, d and y, which drops show 42.
4. With the game still open, copy the backup over `scrapbook`, to get show 42 back.
5. Press Esc, u and q.

**The right answer:** the file stays as it was put back, with show 42 in it, and after u the screen says "Not saved". NOTES.md says that "a book that's changed from outside during play is left as it is", and the ticket confirms that rule.

**What it did:** it wrote over the restored book, showed no warning, and quit without a message. At the next start the list has only 43, and show 42 opens afresh at the rules.

This happens when the backup is one change behind the game. With one more change (u before b, in step 3), the file is left alone and the screen says "Not saved".

### For the owner to decide
- **A show with a best can't be taken off the list,** though the ticket says that a dropped show's line leaves. Bow three times in show 42 with no cards, and press b, d and y: "0 against 366" stays for good. The game still asks "Drop show 42?", though y has nothing to throw away. This is NOTES.md's first open question.
- **A "ready" request can lose another, with no warning.** In the Gala of show 40, after `355`, the board offers `1136411364` for 64113. After those cards the requests can't all be met. Only the coach looks ahead, as an earlier ticket asked, but the rules page tells a player to look for "ready".
- **Quitting under "Not saved" doesn't ask first, and exits with 0.** If the last try at saving fails too, the changes are lost, and the game gives the reason only once it has ended.
- **On a tiny screen, y answers a question that can't be seen.** At 40 by 3, d shows no question, and y drops the show. At 30 by 5 the question loses the show's number. Both screens do ask for room.
- **A `scrapbook` that's a link to a file in another folder is refused,** with advice to edit package.stet, which a player can't use. Nothing is lost, and a link to the whole folder works.

### What else was tried, and was right
- About 26,000 random inputs, compared with a separate model of the lit cards, scores, hint charges, bests and the list. They included 305 finished shows, 322 drops typed in bursts with other keys, and 931 restarts after a kill or q. Play began at show 4294967295.
- 3,603 answers from the coach in that play. Every way could be laid and met its request. A separate search confirmed 1,244 answers of "no way" or "can't all be met", and refuted none.
- 100 kills during a burst of saves. After a failed save, q, Ctrl-C, SIGINT, SIGTERM, SIGHUP and closing the terminal each saved on the way out.
- Odd folder names, linked folders, no HOME, an empty book file, a loop of links, a folder that's removed and then taken by a second game, and piping the game into itself.
- The mouse, a paste, Y, Ctrl-Y and Alt-Y during the question about a drop, screens up to 500 by 200, and all six replays of a best.
- The project's own script with 1,000 shows, which opened in 0.17 s.

### What's called proved
In a scratch copy, each of these slips left the claims of the functions concerned proved. The committed game has none of them.
- The show is dropped as soon as the list asks about it, with no y.
- A finished attempt goes in the book under the next show's number, with a total of 0.
- Closing the list clears "Not saved".
- Opening a best replaces the show that's being played.
- Taking a card back forgets the hints that were bought.

## 2027-01-07, at 22f504f
This review looked where the last one didn't, and found one small bug. The code hasn't changed, so the bug and the questions above still stand. Each case below was seen in the built game at 80 by 24, starting with an empty book.

### Bug: when the requests can't all be met, the coach's way isn't always to the nearest
Input: start show 288, press Enter, and press p and n twice to reach the Gala. Lay `374700707` and press h.

**The right answer:** a way to 55500 Flash, such as `0130555005550`, which has 13 cards and meets it when laid. NOTES.md says that if a Gala's three requests can't all be met, she "warns, and gives a way to the nearest". Both this way and hers lead in with cards that another request needs, so the note's exception for those doesn't decide between them.

**What it did:** she warned, charged 5, and gave `07008050500585001252512525`, for 52512 Cradle. That's 26 cards, which leaves one beat of the strip.

In the sweep below, another request was nearer, by both its lead-in and its whole length, in 3,273 of the 422,994 Gala answers that had this warning. Evenings do it too: in act 2 of show 1494, after `33773008091`, she gives 13 cards for 7041, though `111313` meets 31. The harm is small, since her cards do meet their request, and in show 288 they score more.

### For the owner to decide
- **"No way" can take the coach three times as long as README.md's slowest answer.** In the Gala of show 86845, lay `556005` and press h. The screen stands still for 1.1 to 1.9 s, where show 328, which reaches her limit, takes 0.4 to 0.5 s. An earlier ticket allows two seconds. No answer was seen to take longer, but a slower machine would.
- **Backspace does nothing on a terminal that sends it as Ctrl-H,** even with `TERM=vt100` and `stty erase ^H`. u still works.
- **Esc and a key that arrives within about 30 ms of it are both lost,** as could happen on a slow connection. In a replay, a quick Esc and u neither leaves it nor takes a card back.
- **A second game isn't refused if it reaches the same file through another folder.** Link `A/scrapbook` to `sub/scrapbook`, and start games on `A` and `A/sub`. Both open. Once one has saved, the other says "Not saved", and its cards are lost when it quits.

### What else was tried, and was right
- 908,727 answers from the coach, through a caller that isn't committed. They followed random cards, wasted cards and ready requests in the Evenings and Galas of 9,000 shows. None panicked, and 30 reached her limit. Further searches for slow answers dealt about a million Galas, and no deal failed.
- 1,663 steps of the replays of 60 acts, compared with a separate model of the running score, the tricks' points, the strip, the brackets' names, the commentary and the applause.
- 1,500 keys, clicks, turns of the wheel and resizes in a list of 66 shows that scrolls, with 50 drops. The chosen show was always in sight, and was the one that was asked about and dropped.
- Ctrl-Z and fg in tmux, during a replay and during the question about a drop, with a resize and a second game in between.
- Keys that follow q or Ctrl-C in one burst. Function keys, a terminal's own replies and bytes that aren't UTF-8 laid no card. The safe cards are lit with NO_COLOR, and with TERM unset, dumb, vt100 or linux.
- A book from the game as it was before drops (75c88c0), with a best and a hint's warning, and that game on a book from this one.
- Dangling links, a hard link, a private file's mode, one book's folder inside another's, and folders that are renamed, relinked or removed with their parents during play. Odd show numbers and values of `--book` and HOME.
