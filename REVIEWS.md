# Reviews

## 2027-01-06, at bffefe6
One bug was found. Everything below was seen in the built game, at 80 by 24 unless it says otherwise.

### Bug: a backup that's put back during play is written over, with no warning
Input, starting with an empty book:
1. In show 42, lay `34630630`, press p and n, lay `358`, and quit. In show 43, lay `53`, and quit.
2. Copy the file `scrapbook` somewhere else.
3. Start with no number, and press b, ↓, d and y, which drops show 42.
4. With the game still open, copy the backup over `scrapbook`, to get show 42 back.
5. Press Esc, u and q.

**The right answer:** the file stays as it was put back, with show 42 in it, and after u the screen says "Not saved". NOTES.md says that "a book that's changed from outside during play is left as it is", and the ticket confirms that rule.

**What it did:** it wrote over the restored book, showed no warning, and quit without a message. At the next start the list has only 43, and show 42 opens afresh at the rules.

This happens when the backup is one change behind the game. With one more change (u before b, in step 3), the file is left alone and the screen says "Not saved".

### For the owner to decide
- **A show with a best can't be taken off the list,** though the ticket says that a dropped show's line leaves. Bow three times in show 42 with no cards, and press b, d and y: "0 against 366" stays for good. The game still asks "Drop show 42?", though y has nothing to throw away. This is NOTES.md's first open question.
- **A "ready" request can lose another, with no warning.** In the Gala of show 40, after `355`, the board offers `1136411364` for 64113. After those cards the requests can't all be met. Only the coach looks ahead, as an earlier ticket asked, but the rules page tells a player to look for "ready".
- **Quitting under "Not saved" doesn't ask first, and exits with 0.** If the last try at saving fails too, the changes are lost, and the game gives the reason only once it has ended.
- **On a tiny screen, y answers a question that can't be seen.** At 40 by 3, d shows no question, and y drops the show. At 30 by 5 the question loses the show's number. Both screens do ask for room.
- **A `scrapbook` that's a link to a file in another folder is refused,** with advice to edit package.stet, which a player can't use. Nothing is lost, and a link to the whole folder works.

### What else was tried, and was right
- About 26,000 random inputs, compared with a separate model of the lit cards, scores, hint charges, bests and the list. They included 305 finished shows, 322 drops typed in bursts with other keys, and 931 restarts after a kill or q. Play began at show 4294967295.
- 3,603 answers from the coach in that play. Every way could be laid and met its request. A separate search confirmed 1,244 answers of "no way" or "can't all be met", and refuted none.
- 100 kills during a burst of saves. After a failed save, q, Ctrl-C, SIGINT, SIGTERM, SIGHUP and closing the terminal each saved on the way out.
- Odd folder names, linked folders, no HOME, an empty book file, a loop of links, a folder that's removed and then taken by a second game, and piping the game into itself.
- The mouse, a paste, Y, Ctrl-Y and Alt-Y during the question about a drop, screens up to 500 by 200, and all six replays of a best.
- The project's own script with 1,000 shows, which opened in 0.17 s.

### What's called proved
In a scratch copy, each of these slips left the claims of the functions concerned proved. The committed game has none of them.
- The show is dropped as soon as the list asks about it, with no y.
- A finished attempt goes in the book under the next show's number, with a total of 0.
- Closing the list clears "Not saved".
- Opening a best replaces the show that's being played.
- Taking a card back forgets the hints that were bought.
