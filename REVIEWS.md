# Reviews

## 2027-01-08, at bc29ea1

Two bugs, both seen in the built page in Chromium. A board is given as the end of its link.

### 1. On a seated board, a pluck can split a straight span in two, and change the notes

- **Input:** Open `#105x105_285x195_105x555_165x135-1c117_2c90_3c153`. Every peg is in a hole, and loose peg 4 is exactly in line between pegs 1 and 2. Pull the top span from (230, 152) to (230, 187), and let go. Or focus the third key, and press Down, Down and Enter.
- **Right answer:** The band springs back to 1 › 2 › 3, with B2 C♯3 C♯4 at 122, 136 and 272 Hz. No peg has moved, and the band doesn't bend at peg 4, so it can't be held there. README.md says that the band slips off a peg that's seated exactly in line, and on this board's twin `#105x105_375x195_105x555_195x135-1c120_2c120_3c120` it does.
- **What it did:** The route became 1 › 4 › 2 › 3, and the keys B2 C♯3 G♯4 G♯5, so the straight 272 Hz span now sounds as 409 and 817 Hz. The chord's name changed too. That's saved, and outlasts H and a reload. Undo takes it back. Nudging peg 4 with Up and then Down splits the span too.
- **With no link:** Choose Bow tie, drag peg 5 to (45, 525), press H, and pull the left span from (65, 420) to (95, 430). G♯3 becomes G♯4 G♯4. Of 3,000 shapes that were seated after one or two random drags, 20 had such a span. Someone who counts holes will line pegs up on purpose.

### 2. Seat pegs leaves a peg that's right beside its free hole, and says that it can't get there

- **Input:** Open `#195x165_675x165_675x405_195x405_795x495_795x555_854x525_838x567-1c90_2c90_3c90_4c90`, and press H.
- **Right answer:** Peg 7 goes from (854, 525) to (855, 525), and at most peg 8 is left. That's peg 7's nearest hole, it has room even if peg 8 stays, and nothing is in the way: Shift and Right takes it there. The ticket says "If a peg can't be seated, seat the rest", and README.md says that the rest choose again around a peg that's left.
- **What it did:** Nothing moved, and it said "Pegs 7 and 8 can't get to holes". A second H did the same. It also happens with peg 7 at (829, 523). It's rare: in some 11,000 random crowds of 3 to 10 pegs, 11 pegs were left that could then be slid straight to their holes.

### For the owner to decide

- **A board's link that's cut short can open as another board, with no warning.** `#200x160_680x170_670x400_190x410-1c90_2c90_3c90` is the ticket's rectangle without its last five characters, and opens as a triangle with other notes. A song's link is refused when it's cut.
- **Going back to an earlier board undoes the later one's saved work.** Change the first board, choose Star, drag a peg, and press Undo twice to get the first board back. The save now has Star without the drag, so only Redo has it, until the next change or reload. Reloading before the Undo keeps both.
- **H leaves something to undo during a song, though the lit step's pegs are all in holes.** The ticket says that it mustn't. README.md says why it does: that Undo brings back the player's own board.
- **A pad may give other notes after a reload,** as README.md says. It doesn't take much of a tangle: that happened on 3 of 12 boards, each made by three random drags.
- **Two tabs that save in the same millisecond lose one save, with no warning,** as README.md says. It took a script to do that.

### What else was tried, and held

- The ticket's cases 1, 3, 4 and 5, Seat pegs at 390 wide, and a 16-step song with 20 pegs at 1280 by 800.
- Over 30 random visits of 110 actions each, mixing drags, pulls, keys during a drag, pads, H, songs, steps, links, Undo, Redo and reloads. None had an error, and each reload and Redo gave the same board and song.
- On the rules alone: 3,600 pulls aimed exactly at seated pegs, where no recoil jumped a peg or was refused, and 3,600 pads on seated boards, which all repeated their notes.
- Damaged and odd links, full storage, which is reported, and shortcuts while a menu or the help is open.
- Bands of 84 and 90 contacts at the limit, with 20 pegs. No pad, Tune up or H took half a second.

Nobody listened to the sound, or tried a real phone or another browser.
