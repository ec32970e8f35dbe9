# Reviews

## 2027-01-09, at 6670b70

One bug was found. A table is written from its top row down, and a dot is a gap or a hidden chime.

### Bug: a setter is told that hints can't finish a door, when they can

**Input.** In a fresh browser, press "Set a door", choose 5 rows, and compose `12345 21345 21435 12435 12345`. Choose the clues, and show `12345 ..... ...3. 1...5 12345`, with no clue. The verdict is "Ready to send." Copy the link. Now also show the last chime of row 2, which makes `12345 ....5 ...3. 1...5 12345`.

**The right answer** is still "Ready to send." README.md says that hints finish a door if "following one hint after another, from the start, fills the table", and here it does. To see that, open the copied link and put 5 last in row 2, which makes the same table. Five rounds of Hint, "Show me" and "Fill it in" then solve it.

**What it did.** It said "One table fits, but hints can't finish it. Show another chime, or add a clue.", and took away "Send it". So showing one more chime made the door too hard. "Show enough" then showed the 4 in row 2, which is spare, since hints finish the door without it.

It's the same with `12345 12354 13245 13254 12345`, where `12345 ....4 .3.4. .3... 12345` is ready and `12345 1...4 .3.4. .3... 12345` isn't. A well-formed link to that second door is refused too.

It isn't rare. Of about 96,000 generated doors of 5 to 9 rows that were ready, more than 13,000 had a chime that brings this verdict when it's shown. Hints finished every one of those tables. No door was seen to be called ready wrongly.

### For the owner to decide

README.md names both of these. Each was tried, and could cost a player their work.

- **One damaged entry costs all 120 doors.** With 1 Larkspur Lane solved, and another door's number changed to 31 in the save, a reload showed 0/30. The player is told, and the old text is kept in the browser, but the page has no way to get it back.
- **Start over can lose the only draft in two presses.** It doesn't ask first, and Undo ends on leaving. Start over on a ready draft, and then a press on any house, left its table gone for good. The notice does warn of this.

### What else was tried, with nothing found

All but the last of these were in the built page, in Chromium.

- All 120 doors, with and without a head start, against a separate solver that read the clues off the page: one answer, the given row, the picked gap, and the line about an earlier tune. Hints then finished each from its head start, and lit every house.
- About 5,000 random steps in two tabs, at two street doors, two friends' doors and the draft, against a model of Undo, Redo and each door's work. They included drags, notes, hints, head starts, Start over, changes of rows and reloads.
- Storage that's full, blocked or cut short, a frozen tab, Back after another tab's save, and a tab left open from before head starts. Whenever a move wasn't saved, the page said so.
- Double clicks and taps on the buttons that go away when they're pressed, at five sizes from 360 by 640 up.
- Names with emoji, right-to-left text, punctuation, an input method or too many characters. Links with extra parameters, impossible tables, unknown clues or the wrong ends. Shifted and keypad digits.
- A hunt for slow tables of 13 rows, for verdicts, "Show enough" and "Bring it home", in a native build of the rules. The worst took 50 ms. In the page, with the processor slowed four times, no press that was timed took over 0.7 seconds.

The sound wasn't listened to, and no other browser or real phone was tried.
