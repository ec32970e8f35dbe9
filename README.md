# The Doorbell Never Repeats

This is a logic puzzle for the browser. A doorbell plays its five chimes once for each visitor, and then swaps one or two neighboring pairs, so the next visitor hears a new tune. Each puzzle is a *door*. It gives you a table with a row for each tune, a few chimes and some clues, and you fill in the rest. Each chime's path braids down the page as you go, and the page synthesizes the sound. There are 120 doors on four streets, and you can set one of your own and send it to a friend.

The page has no server. It's written in Stet, whose pages are experimental, and has only been tried in Chromium.

## Run it

You need Stet, and Node 22.15 or later. The tests need Chromium too.

    stet run --watch       # serves the page at http://127.0.0.1:8080
    stet prove             # proves the claims, in about a minute
    stet test --scripts    # runs all the tests, in about ten minutes
    stet release           # writes the site to site/dist

## Play a door

Open http://127.0.0.1:8080/?door=larkspur-1. You'll see the table on the left, where a dot is a gap, and the clue "Chimes 2 and 5 are never side by side in a tune."

            The door     Type       The answer
    row 1   1 2 3 4 5               1 2 3 4 5
    row 2   . 1 . . 5    2 4 3      2 1 4 3 5
    row 3   1 . . 5 .    2 4 3      1 2 4 5 3
    row 4   . . . . 3    2 1 4 5    2 1 4 5 3
    row 5   . 2 . . .    1 4 3 5    1 2 4 3 5
    row 6   . 1 . 4 .    2 3 5      2 1 3 4 5
    row 7   1 2 3 4 5               1 2 3 4 5

Chime 1 is second in row 2, so it must have swapped with chime 2, which is now first. The other gaps follow in the same way, and the Hint button will explain each step. To finish the door, click the first gap of each row, and type the digits beside it. The page then says "The door opens", rings the whole table, and lights the door's house.

## What's proved, and what's only tested

The proofs are about the code in site/src/rules, and hold for every puzzle and table. That the page gives that code the right table, and words and draws its answers rightly, is only tested. Many tests compare the page with rules/plain.tests, which has the rules a second time and shares none of the page's reasoning. The numbered rules are in [the next section](#rules-that-must-always-hold).

### Puzzles and tables

These are proved:

- Swapping neighboring pairs is the same thing as changing the order while no chime moves more than one place, and each kind of clue allows just what it's described as allowing.
- Any puzzle starts and ends on 1 2 3 4 5. It has an answer that keeps rules 1 to 3, its clues and its given chimes, and no other table does.
- A puzzle has a *decoy* exactly when a second table would fit if tunes could repeat. Any on the two hard streets has one, since the code checks each that it makes, and tries again if it hasn't.
- A table counts as solved exactly when it's full, and keeps rules 1 to 3 and every clue. A full table is either solved or has a fault to show, and never both. Nothing is marked as broken while the table can still be finished.
- Nothing that the player writes, or that's in a save, can cover a given chime.
- Placing a chime rubs out just the notes in its spot, and its own notes in that row. Erasing rubs out just the notes in its spot, and the pencil changes one note.

It's only tested that every door gets a puzzle at all, that each clue's sentence says what its rule does, and which faults a wrong table gets. All 120 doors are checked against the plain rules for each of these.

### Hints

These are proved:

- A hint points out a mistake exactly when some chime is wrong in the table that you asked about. It never places a chime that isn't in the answer, and never blames one that is.
- Each reason for crossing out a tune is true of that table, and putting in a tune that's said to fit marks nothing there as broken. A list misses no tune that swaps could bring to its row, and a chime that's said to have one place to go has no other within reach.
- Whatever you've done since you asked, "Fill it in" puts the hint's chimes in, and "Take it out" takes the wrong one out. Neither loses a right chime or adds a wrong one, and the only other chimes that change are one in a spot that's filled, or the same chime elsewhere in that row.
- The *hint solver*, which decides whether hints finish a door, ends on just the table that a player does who starts afresh and follows every hint. Each such hint fills a gap, so they can't go on for ever.

It's only tested that there's always a next hint, at all 120 doors and at generated ones, including with right chimes placed in random orders. So are the words of hints, that a list has no extra tunes, that a hint offers every chime that its tunes agree on, and that the hint which is up belongs to this door.

### Head starts

These are proved:

- A head start turns one row that had at least three gaps into that row of the answer, and changes no other row and no clue. The puzzle still has the same one answer.
- Hints finish the puzzle with it, and it has a decoy exactly when it had one before. The code checks both for each row that it tries, and passes over any that fails.
- Placing, penciling, erasing and following a hint neither give a head start nor take one away.

It's only tested that every door has a head start, that its row never changes, and when and where it's offered.

### Setting and sending a door

These are proved, whenever their search ends:

- "Bring it home" gives a full table that keeps the rules and every placed chime, and gives up only if there's no such table.
- A change in the number of rows keeps the chimes in the rows that stay, and any new row has none.
- A door shows just the spots that were chosen, and has just those of the chosen clues that are true. No false clue is offered.
- The verdict is the first that applies. The spot that it marks is hidden, and another table that fits has a different chime there.
- A door is ready exactly when there's something to solve and hints finish it, and it then has exactly one answer. A link that can be read opens just when its door is ready.
- Hints finish the door with the chimes that "Show enough" adds, and they don't if any one of them is left out.
- Two doors count as the same just when they have the same rows, shown chimes and clues, in any order.

It's only tested that every true clue is offered, that "Show enough" leaves something to solve and changes nothing else, and that showing another chime keeps a door ready unless it was the last. It's also only tested that a link reads back as it was written, and that one which is cut or changed is refused. No bound on time is proved. site/test/speed.mjs times the slowest tables that are known, which take about a fifth of a second on a desktop.

### Saving

These are proved:

- Recording work at a door, on the streets or a friend's, never replaces a table that the player hasn't seen. Nor does a change to the draft.
- No change to those doors' records, even one that's added later, can put a house's light out or change the work at two doors at once. Opening a friend's link changes its name, but no work.
- The page writes to storage in just six functions, and asking for a hint uses none of them. Four call the function that records the streets' work, a friend's door's work, its name or the draft. The other two save the last door and the quiet choice.

What those six write is only tested, as are that a house lights only when it's solved, and that Start over's notice never promises an Undo that's gone. Those tests include two tabs playing beside a model, and tabs that have missed a save. Nothing is proved about the browser's storage itself.

### The page

All that the page draws and does is only tested, including keys, dragging, Undo and small screens. site/test/contrast.mjs measures pictures of it in Chromium's dark and light high-contrast themes, at a desktop's size. site/test/sound.mjs records it, and checks each chime's pitch, side and fading, the knock, that fast strikes don't clip, and that sound starts at the first press and after a pause. Nothing checks that it sounds like a bell.

## Rules that must always hold

1. Every row has each chime once.
2. Each row comes from the last by swapping one or more neighboring pairs, so no chime moves more than one place.
3. Only the first and last rows match, and both are 1 2 3 4 5.
4. Each puzzle has exactly one answer, and *hints finish it*, which means that following the Hint button from the start fills the table. That includes a friend's door, and a door with its head start, which never changes the answer.
5. On Echo Hill and Belfry Close, at least one step depends on avoiding an earlier tune, with or without a head start. That means there's a decoy, which fits the given chimes, the clues and every other rule, and is wrong only because a tune comes twice.
6. Work on the draft or at one door never changes another's.
7. A door can be sent, and its link opens, just when it has something to solve and hints finish it.

## Other rules and limits

### Doors

Each street has 30 doors, and all are open to try.

| Street | Rows | What it takes |
|-|-|-|
| Larkspur Lane | 7 | How far a chime can move, and one clue |
| Market Row | 9 | More clues, and marks that say how many pairs swap |
| Echo Hill | 11 | Also ruling out a tune because it has already rung |
| Belfry Close | 13 | Also looking one row ahead or back |

- The address names the door, so anyone gets the same puzzle from it. An address that names no door goes to the last one that was visited on the streets, and never to the draft or a friend's door.
- "Never side by side" is about one row, in either order. It doesn't count the step from the end of one row to the start of the next.
- A door says that a step depends on avoiding an earlier tune exactly when it has a decoy.
- Solving a door lights its house, which stays lit even if you start over.

### Moves and keys

- Pick a spot, and then strike a chime or type its number. Or drag a chime up or down to lay its thread. A finger beside a chime scrolls the page, and places nothing.
- A chime that you've already put in that row moves, and a broken rule is marked at once. The pencil makes notes. Backspace empties the spot that you typed in last, and then the one before.
- The bell beside a row rings it, with a knock for each gap. The doorbell rings the next row at each press.
- The arrows move about the table from anywhere on the page. Only the streets' names, a list's button and a dialog use them for something else.
- While a list or menu is open, no key changes the table or the picked spot, except by choosing from it, and Escape closes it.

### Hints

- A hint says where to look, then shows its reasoning, and changes the table only if you tell it to. If a chime is wrong when you press Hint, it points that out first, even if an earlier hint is still up.
- A list of tunes crosses out each one that another full row has, above or below, and names that row, unless the tune is crossed out for another reason. Notes and rows with a gap don't count. This happens on any street, and even where it's the only step left.
- The hint then offers every chime that the remaining tunes agree on. Its list goes by the table as it stood when you asked, and doesn't change as you play on.

### Head starts

- A door on the streets offers "Head start" while you have no chime and no note there, and haven't taken it. Friends' doors and the draft never do. The button is beside the status line, and is hidden when it isn't offered.
- It makes one more row of the answer into given chimes, and leaves the clues as they are. Of the rows with at least three gaps, that's the one nearest the middle, then the one with more gaps, and then the higher, passing over any that would break rule 5.
- The row is brought into sight, and the first gap in the nearest row that has one is picked, which is the row above if there's a tie. "Head start: row 4 is given." shows in the button's place for as long as it lasts.
- Any hint that's up goes away, even if the head start comes by Redo or from another tab, and hints go on from the new table.
- A head start is part of your work at that door, and not of the address. So it's saved, marks the house as begun, is one step of Undo, and goes with Start over. The door counts as usual when it's solved.

### Setting a door

"Set a door", at the top of every door, opens your one draft. All three steps work by keys, and on a phone held either way. Every verdict, button and link answers within two seconds, on any table.

1. **Compose.** Choose 5 to 13 rows, and fill the table as at any door, but with no hints. Rows come and go just above the last. "Bring it home" fills every gap by the rules and changes no placed chime, always in the same way for the same table, or else says "No table fits these chimes." That and a change of rows are each one step of Undo.
2. **Choose the clues,** once the table is full and keeps the rules. The chimes all start hidden. Press one to show or hide it, or use the arrows and Space. Add any true clue from the five menus, or remove one. There's no Undo at this step. After each change you get the first of these verdicts that applies:
   - "Nothing is left to solve."
   - "More than one table fits." It marks a hidden spot where another table differs.
   - "One table fits, but hints can't finish it."
   - "Ready to send."

   After the middle two, "Show enough" shows more chimes until the door is ready, and none that it adds is spare.
3. **Send.** "Send it" gives a ready door's link, to copy or open. The link holds the shown chimes, the clues and a name, so changing the draft never changes a door that was sent. A name is cut off after 30 Unicode code points, of which a flag takes two, and shows as "A friend's door" if it's blank.

Undo and Start over are about the draft's table alone. Start over goes back to composing, and keeps the number of rows, the shown spots, the clues and the name. When you return to the clues after any change to the table, the same spots are shown. Clues that are no longer true are dropped then, as are the spots and marks of rows that have gone.

### Friends' doors

- A link's door plays as any other. Links share their work just when they have the same rows, shown chimes and clues.
- "Friends' doors" lists each one that you've visited, under the name in its latest link. They don't count toward the streets.
- A link that's cut short or unreadable, or whose door isn't ready, says "This link doesn't hold a door that can be played.", offers the streets, and changes no save.

### Saving, Undo and Start over

- The browser keeps three saves: one for all 120 doors, one for all friends' doors, and one for the draft.
- Undo lasts until you leave the door or reload, or until another tab changes the same save. If a tab has missed another's save at the same door, its next move is dropped, and it shows the newer table.
- Start over doesn't ask first, so **it can't be undone after leaving,** even for the only draft. Its notice says that Undo brings your chimes back, and shows only while the table is clear and one Undo would, as far as this tab has heard. It goes after five seconds, unless the pointer is resting on it.
- **A damaged save starts afresh as a whole,** even if only one entry can't be read, and the player is told. The browser keeps a copy, under a key that starts with "progress.unread", "friends.unread" or "draft.unread", but the page has no way to get it back.
- If storage is full or blocked, the player is told, and their new moves are lost at a reload. A browser that's killed can lose the last minute's moves. If two tabs save within a few milliseconds, one change may be lost.

### Screens

- On an upright phone, from 360 by 640 up, a hint sits on top of the chimes, and the table scrolls so that the hint's row is in sight above it. On a smaller screen, a long hint scrolls in its own box.
- On a phone on its side, from 640 by 360 to 932 by 430, the table and the streets scroll in the left half. The right half stays put, with the chimes, the tools and the status line, and above them any hint, or the way to the next door. A long list of tunes scrolls in its own box. The clues scroll in the room that's left, but wait under the table while a hint lists tunes. Any window from 560 to 992 wide and at most 480 high has this layout.
- On a phone held either way, turning it brings a hint's row back into sight. Notices about starting over, or a save that can't be read, aren't shown while a hint is there. A head start's line is always in sight, and a setter's verdict stays in sight in place of the chimes.
- The buttons at the top go under the title if there's no room for both.
- With a high-contrast theme (the browser's forced colors), given chimes are solid and yours are rings. A chime that breaks a rule has another ring around it, a broken clue has a thick border, and a hint's row is outlined. The theme's highlight color frames the picked spot, and fills the chosen street, and the pencil while it's on. The threads and pictures keep their colors.

## The code

The rules are plain functions, in site/src/rules.

| Files | What they have |
|-|-|
| tune, peal, clue, grid, judge | The rules of a table, and judging one by them |
| reach, shortlist, step | The basic steps that a person could take, which both solvers use |
| street_solver, street_puzzle, door | Making each street's puzzles from their numbers |
| hint_solver, hint, hint_words, following | Hints, and the proof that the hint solver does what the Hint button does |
| puzzle, head_start | A puzzle with one answer, and the row that its head start gives |
| search | Finding a table by trial, for decoys, verdicts and "Bring it home" |
| draft, plan, design, invitation | The setter's table, the verdict on it, the door that it makes, and its link |
| scene, frame, sheet, work | What an address opens, what its table starts with, and what's written there |
| progress, friends | The saves for the streets and for friends' doors |
| cursor, braid | Where the picked spot, a drag and each thread go |

The page is in the rest of site/src.

| Files | What they have |
|-|-|
| app, views | What's drawn, with each view's style sheet beside it |
| address, visiting, game | Which scene is showing, and what's on its table |
| moves, weaving, keys, selection | The player's moves, drags and shortcuts, and the picked spot |
| history, starting_over, celebration | Undo, Start over, and what follows a solve |
| hints, screens | The hint that's up, and which way a phone is held |
| setting | What a setter does to the draft |
| saving, choices | All that's kept in the browser |
| ringing, speaker | What rings when, and the synthesizer |

site/style.css has the shared look, site/layout.css says where the parts go, and site/screens.css names the kinds of screen. A `.tests` file is named for the code or the subject that it tests. The page tests share player.tests, device.tests for layout, and fixtures.tests.

### Before you change it

- **The street solver mustn't change,** and nor must the basic steps, street_puzzle or the order of `possible_clues`. A save or an address names only a door, so a change could put another puzzle under someone's work. rules/street_puzzle.tests pins all 120.
- **The hint solver mustn't get weaker.** A friend's link holds its whole puzzle, but opens only if hints finish it.
- **A head start's row mustn't change,** since a save says only that it was taken. rules/head_start.tests pins the rows.
- **Saves and links have to go on being read.** The tests pin some of each, and `stet check` compares the saved types with saved/.

### Stet's parts

The page uses Stet's look, icons, dialog, menus, tabs, toasts, tooltips, shortcuts and extra/undo. It leaves out these parts:

- extra/data_table and its grid are for records that are sorted, filtered and edited as text. This table is a game board, whose rows are fixed, and have to line up with a braid that's drawn behind them.
- widgets/combobox picks by typing. A setter doesn't know which clues are true until they see them, and a phone's keyboard would cover the verdict, so clues come from menus.
- extra/sortable reorders a full list. A row here has gaps and chimes that can't move, and a drag goes down through the rows.
