# Reviews

## 2027-01-08, at bc29ea1

Two bugs, both seen in the built page in Chromium. A board is given as the end of its link.

### 1. On a seated board, a pluck can split a straight span in two, and change the notes

- **Input:** Open `#105x105_285x195_105x555_165x135-1c117_2c90_3c153`. Every peg is in a hole, and loose peg 4 is exactly in line between pegs 1 and 2. Pull the top span from (230, 152) to (230, 187), and let go. Or focus the third key, and press Down, Down and Enter.
- **Right answer:** The band springs back to 1 › 2 › 3, with B2 C♯3 C♯4 at 122, 136 and 272 Hz. No peg has moved, and the band doesn't bend at peg 4, so it can't be held there. README.md says that the band slips off a peg that's seated exactly in line, and on this board's twin `#105x105_375x195_105x555_195x135-1c120_2c120_3c120` it does.
- **What it did:** The route became 1 › 4 › 2 › 3, and the keys B2 C♯3 G♯4 G♯5, so the straight 272 Hz span now sounds as 409 and 817 Hz. The chord's name changed too. That's saved, and outlasts H and a reload. Undo takes it back. Nudging peg 4 with Up and then Down splits the span too.
- **With no link:** Choose Bow tie, drag peg 5 to (45, 525), press H, and pull the left span from (65, 420) to (95, 430). G♯3 becomes G♯4 G♯4. Of 3,000 shapes that were seated after one or two random drags, 20 had such a span. Someone who counts holes will line pegs up on purpose.

### 2. Seat pegs leaves a peg that's right beside its free hole, and says that it can't get there

- **Input:** Open `#195x165_675x165_675x405_195x405_795x495_795x555_854x525_838x567-1c90_2c90_3c90_4c90`, and press H.
- **Right answer:** Peg 7 goes from (854, 525) to (855, 525), and at most peg 8 is left. That's peg 7's nearest hole, it has room even if peg 8 stays, and nothing is in the way: Shift and Right takes it there. The ticket says "If a peg can't be seated, seat the rest", and README.md says that the rest choose again around a peg that's left.
- **What it did:** Nothing moved, and it said "Pegs 7 and 8 can't get to holes". A second H did the same. It also happens with peg 7 at (829, 523). It's rare: in some 11,000 random crowds of 3 to 10 pegs, 11 pegs were left that could then be slid straight to their holes.

### For the owner to decide

- **A board's link that's cut short can open as another board, with no warning.** `#200x160_680x170_670x400_190x410-1c90_2c90_3c90` is the ticket's rectangle without its last five characters, and opens as a triangle with other notes. A song's link is refused when it's cut.
- **Going back to an earlier board undoes the later one's saved work.** Change the first board, choose Star, drag a peg, and press Undo twice to get the first board back. The save now has Star without the drag, so only Redo has it, until the next change or reload. Reloading before the Undo keeps both.
- **H leaves something to undo during a song, though the lit step's pegs are all in holes.** The ticket says that it mustn't. README.md says why it does: that Undo brings back the player's own board.
- **A pad may give other notes after a reload,** as README.md says. It doesn't take much of a tangle: that happened on 3 of 12 boards, each made by three random drags.
- **Two tabs that save in the same millisecond lose one save, with no warning,** as README.md says. It took a script to do that.

### What else was tried, and held

- The ticket's cases 1, 3, 4 and 5, Seat pegs at 390 wide, and a 16-step song with 20 pegs at 1280 by 800.
- Over 30 random visits of 110 actions each, mixing drags, pulls, keys during a drag, pads, H, songs, steps, links, Undo, Redo and reloads. None had an error, and each reload and Redo gave the same board and song.
- On the rules alone: 3,600 pulls aimed exactly at seated pegs, where no recoil jumped a peg or was refused, and 3,600 pads on seated boards, which all repeated their notes.
- Damaged and odd links, full storage, which is reported, and shortcuts while a menu or the help is open.
- Bands of 84 and 90 contacts at the limit, with 20 pegs. No pad, Tune up or H took half a second.

Nobody listened to the sound, or tried a real phone or another browser.

## 2027-01-08, at 7616149

A second review, which looked where the first didn't: at Tune up, touch, and leaving the page. Three more bugs, all seen in the built page in Chromium. The first review's two haven't been mended.

### 1. Tune up moves the band to another chord with no warning, even when it's in tune already

- **Input:** On a fresh page, drag peg 5 straight to (170, 190). The chord is Esus2 add 13 7, and the keys are E3 B3 B3 B3 C♯4 E♭4 E4 F♯4, at most 34 cents out. Press Tune up.
- **Right answer:** Those same notes, in tune. README.md says that Tune up "slides the pegs to the nearest notes", or else gets within 30 cents or says that it can't. They're in reach with no peg moving 10 units, as on `#171x483_116.8x192.9_409x81.3_561.5x220.9_168.5x190.2_760.5x509.9-1c77_2c80_3c183_5a157_4a184_5c184_4c51_6c127`.
- **What it did:** Every note dropped a whole tone, to D3 A3 A3 A3 B3 C♯4 D4 E4, and the chord became Dsus2 add 13 7. The button read "In tune", and there was no message. That's saved. Undo takes it back.
- **On a board that's in tune:** Open that link, where the button reads "In tune" and is disabled, and press U. It drops a whole tone too. Or choose Star, drag peg 4 to (330, 280), and press U three times. Ddim becomes Cm, B♭m and then Am, each of them "In tune".
- **It isn't always the same chord in another key:** Choose Triangle, drag peg 4 to (460, 470), and press Tune up. D3 G♯3 B♭3 B3 B3 becomes C♯3 E3 B3 E♭4.
- **How often:** On the rules alone, Tune up accepted 1,193 of 1,200 shapes that had one peg dragged at random. On 448 it ended on other notes than the labels had, and 258 of those ended in tune, so they'd get no message. On at least 68 of the 448, the labels' notes could be reached within 5 cents. Of the 990 that ended in tune, a second U changed the notes of 40.

### 2. On a phone, plucking a span twice in quick succession can add a peg

- **Input:** With a touch screen of 390 by 844, open `#195x165_675x165_675x405_195x405-1c90_2c90_3c90_4c90`. Tap twice, a tenth of a second apart, at the screen's (117, 373). That's 10 pixels to the right of the left span, and near enough for a finger to pluck it.
- **Right answer:** Two plucks, and no change to the board, as when the taps are 7 pixels from the span or a song is playing. README.md says that tapping a span plucks it, and a repeated note is ordinary playing.
- **What it did:** It plucked the span, and also added peg 5 at (330, 169), right beside the band. That's saved, and later taps on the same spot are silent, since they take hold of the new peg. Undo takes it back. It happens from 8 to 12 pixels from the span, and on either side, which is over a third of the width in which a finger plucks.

### 3. A pad refuses a chord because of the pad that came before it

- **Input:** Choose Triangle, and drag peg 1 straight to (70, 70), which gives five spans. Press Em, turn on Sevenths, and press Cmaj7.
- **Right answer:** Cmaj7/G, with G2 C3 E4 B4 B4 within 15 cents, which is what it gives without the Em. README.md says that "each chord is worked out from the board as the player last changed it by hand".
- **What it did:** Em left three spans, and Cmaj7 then said "Cmaj7 needs 4 spans. Hook the band on another peg." It's rare: this was the only one among 600 shapes that had one peg dragged, though only those with four or five spans were tried.

### For the owner to decide

- **Where the labels' notes are out of reach, may Tune up choose others?** It does so today, and README.md doesn't say so. "That's as close as this shape can get" is often followed by success on another chord. Choose Star, drag peg 3 to (180, 530), and press Tune up twice. Csus4 gets that message, and then becomes F♯6add9/C♯, in tune, with the message still showing.
- **Starting a new song in a second tab loses the one that the first tab still shows.** Make a song of three steps, and open a second tab. There, remove the three and add another. Reload the first tab, and its song is gone, beyond Undo's reach. A board that's changed in the second tab goes the same way. The tests take that for a change to the same song, but README.md says that another tab doesn't overwrite one. There's no way to begin a new song and keep the old one, except by a link.
- **Changing a step's board replaces the saved board that it was made from.** Drag a peg, press K, choose Star, open step 1 and drag another peg. The first board has left the saved boards, and only the step has it.

### What else was tried, and held

- Going Back to a page that the browser had cached, after another tab had saved. Both tabs' boards and songs were kept. Back and Forward after a link, and a song's link with `%7E` for `~`.
- Undo while a step is being dragged, stopping the song while a peg is pressed, H with Caps Lock on, and shortcuts after deleting the peg that has the focus.
- Turning a phone in the middle of a drag, a cancelled touch, and a double tap on a loose peg.
- Nine screens from 320 by 568 to 1920 by 1080. On none did the board shift during a drag.
- Twelve quick strums of an 18-key tangle, recorded from the real synthesizer. It didn't clip, and it died away.
- On the rules alone: 1,500 pulls exactly along a span, toward its end peg and often past it, on seated boards, tangles and crowds. None jumped a peg or was wrongly undone.

The touches were Chromium's emulated ones. Nobody listened to the sound, or tried a real phone or another browser.
