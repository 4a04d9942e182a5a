# Notes

## Open questions about the spec
None.

## Rules that must always hold
1. No two objects ever land on the same beat.
2. Every object is always on a foot or due to land. None is dropped, and none is kicked before it comes down.
3. The table always gets a long flight, and the barrel always changes feet.
4. A repeated pattern counts as the same trick wherever it starts.
5. A card is highlighted only if it's safe, and every safe card that I hold is highlighted and can be laid. A screen that's too small to show them says so.
6. I never lay a card that I don't hold, and taking one back puts everything as it was.
7. The cards that I'm dealt can always meet all of the audience's requests.
8. A trick scores once in an act, and a request is met exactly when its trick is on the strip.
9. The cards of a hint, or of a "ready" request, can be laid and meet that request.
10. The coach says that she sees no way, or that the requests can't all be met, only when that's so.
11. While every open request can be met, the coach never advises cards that lose one, unless the screen warns me that they may.
12. However the game stops, even killed while saving, it comes back with every change that I saw, unless the screen said "Not saved".
13. Stopping and going on never changes a card or a score. Hints stay paid for, and I never pay twice for one.
14. A show's best never goes down.
15. A book that can't be read, has been damaged or holds cards that couldn't have been laid is never played from or written over.
16. If the game finds that my book has been replaced or changed from outside, it leaves it as it is, even if it's a copy that the game once wrote.
17. A show is dropped only by a y to a question that I can see, with that show's number, and the drop changes no other show.

## Other rules
### Acts and tricks
- The acts have 16, 24 and 36 beats, and 1, 2 and 3 requests. The whole hand is dealt face up: the house routine's cards and 8 spares.
- At the start, the barrel is on the left foot for beat 1, the ball is on the right for beat 2, and the table is already in the air, due on beat 3.
- A throw may land after the strip's end, but not on another object's beat. In the replay she keeps whatever lands after her last card, piled on her feet.
- Any pattern that repeats is a trick, even one that couldn't be kept up for ever.
- A passage runs for as long as its pattern does, even partway round. Passages of different tricks may overlap, and each scores.
- An act may be performed, and left, before its strip is full. Once it's left, it can't be changed.
- "Another show" is the show with the next number, and show 0 follows the highest.

### The coach
- Of the ways that keep every request in reach, she takes the first ready one, then the nearest, and then the start of the shortest routine that meets them all.
- She looks for the nearest request first among the lead-ins that spare the cards of every open request, where the lower cards win a tie. If there's none, she looks among all of them, and the request that's listed first wins a tie. When a Gala's three requests can't all be met, her way to the nearest needn't keep a second in reach.
- A hint shows from the beat on which it was asked for, for as long as the strip follows it, and her warning takes the place of the heading over the requests for just as long. On an earlier beat, she can be asked afresh.
- A hint is free if its way is already on the screen or was paid for in this attempt. Other cards for a request that's ready cost the usual 5. Taking cards back doesn't refund a hint, so a score can be negative.
- A hint too long for its line gives the trick's number without its name.

### The screen
- Brackets have two rows, so where three passages overlap, one is drawn over another. A bracket shows its trick's name only if all of the name is in sight.
- The strip's end mark is whole or absent, and a strip with no room for one beat isn't drawn.
- The top line begins with any "Not saved", and then the request for 80 by 24, which may shorten the title. Under 60 columns or 17 rows, they take the place of the title and the score. Under 28 columns, "Not saved" moves the request down a line.
- The rules come up by themselves only when the game starts with a fresh attempt. One that's begun from the list or the curtain opens at the cards.
- A replay of my own act counts that act's hints against its score from the first beat.
- A best's curtain that's opened from the list doesn't call it new, and has no "another show". There b returns to the list, as Esc does.
- Ctrl-H is Backspace, since some terminals send it that way.

### The scrapbook
- A change is laying a card, taking one back, buying a hint or ending an act. So is asking, a beat sooner, for a hint that's paid for. A key that's refused, free advice, a replay and opening a show aren't changes, and don't move a show up the list.
- An attempt whose cards have all been taken back is still unfinished. The picked card and the answer to my last key aren't kept.
- The question about a drop takes the place of the list's line of keys, and until it's answered only y, n, Esc, q, Ctrl-C, Ctrl-Z and Ctrl-L do anything. If the show has a best, the question says that the best stays, and after the drop its line is where it was, still chosen.
- After a failed save, the game tries again at the next change. A failed save that got as far as replacing the file counts as the last save, and one that didn't leaves the book before it as the game's own.
- If the book's folder is removed during play, the next save makes it again, with the whole book. If it can't be made at the start, the game exits with 1.
