# Reviews

## 2027-01-09, at 6670b70

One bug was found. A table is written from its top row down, and a dot is a gap or a hidden chime.

### Bug: a setter is told that hints can't finish a door, when they can

**Input.** In a fresh browser, press "Set a door", choose 5 rows, and compose `12345 21345 21435 12435 12345`. Choose the clues, and show `12345 ..... ...3. 1...5 12345`, with no clue. The verdict is "Ready to send." Copy the link. Now also show the last chime of row 2, which makes `12345 ....5 ...3. 1...5 12345`.

**The right answer** is still "Ready to send." README.md says that hints finish a door if "following one hint after another, from the start, fills the table", and here it does. To see that, open the copied link and put 5 last in row 2, which makes the same table. Five rounds of Hint, "Show me" and "Fill it in" then solve it.

**What it did.** It said "One table fits, but hints can't finish it. Show another chime, or add a clue.", and took away "Send it". So showing one more chime made the door too hard. "Show enough" then showed the 4 in row 2, which is spare, since hints finish the door without it.

It's the same with `12345 12354 13245 13254 12345`, where `12345 ....4 .3.4. .3... 12345` is ready and `12345 1...4 .3.4. .3... 12345` isn't. A well-formed link to that second door is refused too.

It isn't rare. Of about 96,000 generated doors of 5 to 9 rows that were ready, more than 13,000 had a chime that brings this verdict when it's shown. Hints finished every one of those tables. No door was seen to be called ready wrongly.

### For the owner to decide

README.md names both of these. Each was tried, and could cost a player their work.

- **One damaged entry costs all 120 doors.** With 1 Larkspur Lane solved, and another door's number changed to 31 in the save, a reload showed 0/30. The player is told, and the old text is kept in the browser, but the page has no way to get it back.
- **Start over can lose the only draft in two presses.** It doesn't ask first, and Undo ends on leaving. Start over on a ready draft, and then a press on any house, left its table gone for good. The notice does warn of this.

### What else was tried, with nothing found

All but the last of these were in the built page, in Chromium.

- All 120 doors, with and without a head start, against a separate solver that read the clues off the page: one answer, the given row, the picked gap, and the line about an earlier tune. Hints then finished each from its head start, and lit every house.
- About 5,000 random steps in two tabs, at two street doors, two friends' doors and the draft, against a model of Undo, Redo and each door's work. They included drags, notes, hints, head starts, Start over, changes of rows and reloads.
- Storage that's full, blocked or cut short, a frozen tab, Back after another tab's save, and a tab left open from before head starts. Whenever a move wasn't saved, the page said so.
- Double clicks and taps on the buttons that go away when they're pressed, at five sizes from 360 by 640 up.
- Names with emoji, right-to-left text, punctuation, an input method or too many characters. Links with extra parameters, impossible tables, unknown clues or the wrong ends. Shifted and keypad digits.
- A hunt for slow tables of 13 rows, for verdicts, "Show enough" and "Bring it home", in a native build of the rules. The worst took 50 ms. In the page, with the processor slowed four times, no press that was timed took over 0.7 seconds.

The sound wasn't listened to, and no other browser or real phone was tried.

## 2027-01-09, a second review, at 7ba7ca4

The code is the same as in the review above, so its bug is still open. This one looked at keys and focus, touch screens, ringing, and friends' doors in the built page. It found two small bugs, both with keys. Neither loses work that Undo can't bring back.

### Bug: after a house is chosen, the arrows don't move about the table

**Input.** In a fresh browser, click the house of 2 Larkspur Lane, or reach it by keys and press Enter. It shows `12345 2.... .2... .15.. .2.5. ...35 12345`, with the second spot of row 2 picked. Press Down, Right and 4.

**The right answer** is a 4 in the third spot of row 3, which makes `12345 2.... .24.. .15.. .2.5. ...35 12345`. "How to play" says "The arrows move about the table", and the same keys do just that when the door is opened by its address.

**What it did.** The picked spot didn't move, but the 4 was taken, so it went in the wrong spot: `12345 24... .2... .15.. .2.5. ...35 12345`. The page then said "Chime 4 moves more than one place between rows 1 and 2." The arrows worked from then on. It was the same at 3 Larkspur Lane and 2 Belfry Close. In a window of 1366 by 650, Down scrolled the page instead.

### Bug: Backspace in the list of rows erases a chime, and Escape then can't close the list

**Input.** In a fresh browser, press "Set a door" and "Bring it home", which gives `12345 21435 24153 24135 21453 12435 12345`. Open the list of rows, where typing 11 goes to "11 rows". Type 1, take it back with Backspace, and press Escape.

**The right answer** is a closed list and the same table. While the list is open, digits and arrows go to it and leave the table alone, and Escape closes it.

**What it did.** It erased the first chime of row 2, which left `12345 .1435 24153 24135 21453 12435 12345`. The list stayed open, and Escape didn't close it. The next click, on "Bring it home", only closed the list. Delete erases the chime and leaves the list open too.

### For the owner to decide

README.md promises neither of these, and doesn't name them.

- **With a high-contrast theme, the picked spot can't be seen.** At 1 Market Row, with Chromium's `forced-colors: active`, pictures taken before and after Down and Right were identical. So a player can't see where a chime will go. Their own chimes also look just like the given ones, and a hint's row isn't outlined.
- **On a small touch screen on its side, "How to play" is mostly covered.** At 568 by 320, the right half of the page lies over all but 16 of the button's 44 pixels, and a tap on its middle does nothing. README.md gives that layout to any window from 560 wide, but speaks of phones only from 640, where it's fine.

### What else was tried, with nothing found

All of these were in the built page, in Chromium.

- About 440 random drafts of 5 to 13 rows, against a separate solver. "Bring it home" rightly refused about 200. For the other 235, it checked the filled table, the clues on offer, whether more than one table fits, the marked spot, and the line about an earlier tune. Each was then made ready, opened by its link, and solved by a mix of hints and right chimes in a random order. There was always a next hint, and every house lit. Whether "hints can't finish it" was right wasn't checked, since that's the bug above.
- Every hint at seven street doors, with and without a head start, and at two friends' doors, by touch at 360 by 640, 412 by 780, 640 by 360 and 844 by 390. The hint's row, its buttons and the chimes were always in sight together.
- Setting, sending and opening a door of 13 rows by touch, and Tab through a door both ways, at eleven sizes from 320 by 256 to 1096 by 411. At 320 wide the page scrolls sideways by 2 pixels.
- About 7,600 random keys, presses, drags, scrolls and turns of the screen, by mouse and by touch, with Undo in the middle of drags. There was no error, and a reload always showed the same table.
- The notes that the page sounds for "Ring all", the doorbell, a head start's row, hidden chimes and a solved door, and on leaving a door while it rings.
- Keys and Back while a dialog is open, odd addresses, and storage cleared from another tab.
- A save with 1,000 friends' doors. It opened in 0.6 seconds, and a move took 0.3.

The sound still wasn't listened to, and no other browser, screen reader or real phone was tried.

## 2027-01-09, afterward

The three bugs above are fixed, as are the high-contrast theme and the covered "How to play". The first review's two points for the owner still stand, since the owner's ticket left saving and Start over as they are.
