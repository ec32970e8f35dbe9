# The Doorbell Never Repeats

A logic puzzle for the browser. A doorbell plays its five chimes once for each visitor, and then swaps one or two neighboring pairs, so the next visitor hears a new tune. You get a few chimes and some clues, and fill in the rest of the table. Each chime's path braids down the page as you go, and the page synthesizes the sound. You can also set a door of your own, and send it to a friend.

It's written in Stet, whose pages are experimental. It has only been tried in Chromium.

    stet run --watch       # serves it at http://127.0.0.1:8080, and needs Node 22.15 or later
    stet prove             # proves the claims
    stet test --scripts    # runs the tests, some of them in Chromium, and listens to, looks at and times the page
    stet release           # writes the site to site/dist

## How to play

- Pick a spot, and then strike a chime or type its number. Or drag a chime up or down to lay its thread. A chime that you've already put in that row moves. The pencil makes notes. Backspace empties the spot that you typed in last, and then the one before. A finger beside a chime scrolls the page, and places nothing.
- The arrows move about the table from anywhere on the page, including a house that has just been chosen. Only the streets' names, a list's button and a dialog use them for something else. While a list or menu is open, no key changes the table or the picked spot, except by choosing from it, and Escape closes it.
- Press the bell beside a row to hear it, with a knock for each gap. The doorbell by the door rings the next row at each press.
- A broken rule is marked at once. A hint says where to look, then shows its reasoning, and changes the table only if you tell it to. If one of your chimes is wrong when you press Hint, it points that out first, even if an earlier hint is still up.
- When a hint lists tunes, on any street, it crosses out each one that another full row already has, above or below, and names that row, unless it has crossed the tune out for another reason. Notes and rows with a gap don't count. It then offers every chime that the remaining tunes agree on. The list is judged by the table as it stood when you asked, and doesn't change as you play on.
- On an upright phone, from 360 by 640 up, a hint sits on top of the chimes, and the table scrolls so that the hint's row is in sight above it. On a smaller screen, a long hint scrolls in its own box.
- On a phone on its side, from 640 by 360 to 932 by 430, the table and the streets scroll in the left half of the screen. The right half stays put, with the chimes, the tools and the status line, and above them any hint, or the way to the next door. A long list of tunes scrolls in its own box. The clues have the room that's left, and scroll there too, but they wait under the table while a hint lists tunes. Any window from 560 to 992 wide and at most 480 high has this layout. The buttons at the top go under the title if there's no room for both.
- On a phone held either way, turning it brings a hint's row back into sight. Notices about starting over, or a save that can't be read, aren't shown while a hint is there.
- With a high-contrast theme (the browser's forced colors), given chimes are solid and yours are rings. A chime that breaks a rule has another ring around it, and a broken clue a thick border. The picked spot has a frame in the theme's highlight color, which also fills the pencil while it's on, and the street that's chosen. A hint's row is outlined. The threads and pictures keep their colors.
- Start over doesn't ask first. Its notice says that Undo brings your chimes back, and shows only while the table is clear and one Undo would. It goes after five seconds, unless the pointer is resting on it.
- Your work is kept in the browser, and the address names the door, so a friend gets the same puzzle from your link. Undo lasts until you leave the door, reload, or play in another tab. The streets, friends' doors and the draft are saved apart, so it's only another tab's change to the same one of those that ends it. If a tab has missed another's save at the same door, its next move is dropped, and it shows the newer table. A house stays lit once it's solved, even if you start over.

There are 120 doors, all open to try, with 30 on each street.

| Street | Rows | What it takes |
|-|-|-|
| Larkspur Lane | 7 | How far a chime can move, and one clue |
| Market Row | 9 | More clues, and marks that say how many pairs swap |
| Echo Hill | 11 | Also ruling out a tune because it has already rung |
| Belfry Close | 13 | Also looking one row ahead or back |

## A head start

Each door on the streets offers "Head start" while you have no chime and no note there, and haven't taken it. Friends' doors and the draft never do.

- It gives one more whole row of the answer, from those that had at least three gaps, and always the same one at the same door. Its chimes are given ones, like the others. The page says "Head start: row 4 is given." for as long as it lasts.
- The row is brought into sight, with a gap picked. The clues stay as they are, any hint that's up goes away, and hints go on from the new table.
- Taking it is one step of Undo. It's kept with your work at that door, and marks the house as begun. Start over takes it away, and Undo brings it back. It isn't part of the address.
- Solving the door lights its house, and counts for its street, as usual.

The ticket left some things open, and these are the choices made here.

- The row is the one nearest the middle of the table, then the one with more gaps, and then the higher. On Echo Hill and Belfry Close, a row is passed over if no step would then depend on avoiding an earlier tune. So rule 5, and the line about it among the clues, stay true.
- The gap that's picked is the first in the nearest row that has one, which is the row above if there's a tie.
- A hint also goes away when the head start comes by Redo, or from another tab.
- The button is beside the status line, and is hidden when it isn't offered. The row's name goes there too, so a phone always has it in sight.

## Setting a door

"Set a door", at the top of every door, opens your one draft. It's kept in the browser as work at a door is.

1. **Compose.** Choose 5 to 13 rows, and fill the table as at any door, but with no hints. Rows come and go just above the last, and Undo takes that back. "Bring it home" fills every gap by the rules, as one step of Undo, and changes no placed chime. If it can't, it says "No table fits these chimes."
2. **Choose the clues,** once the table is full and keeps the rules. Press a chime to show or hide it, or use the arrows and Space. Add any true clue from the five menus, or remove one. All start hidden. After each change you get the first of these verdicts that applies:
   - "Nothing is left to solve."
   - "More than one table fits." It marks a hidden spot where another table differs.
   - "One table fits, but hints can't finish it."
   - "Ready to send."

   After the middle two, "Show enough" shows more chimes until the door is ready, and none that it adds is spare. If you go back and change the table, then on your return the same spots are shown, and clues that are no longer true are dropped.
3. **Send.** Only a ready door has "Send it", which gives its link to copy or open. The link holds the shown chimes, the clues and a name, so it needs no server, and changing the draft never changes a door that was sent. A name has up to 30 characters, and is "A friend's door" if it's blank.

A link's door plays as any other. It says that a step depends on avoiding an earlier tune exactly when a second table would fit if tunes could repeat. Links share their work just when they have the same rows, shown chimes and clues. "Friends' doors" lists each one that has been opened, under the name it was last opened with, and lights it when it's solved. They don't count toward the streets. A link that's cut short or unreadable, or whose door isn't ready, says "This link doesn't hold a door that can be played.", offers the streets, and changes no save.

Every verdict, button and link answers within two seconds, on any table. It all works by keys, and on a phone held either way, where the verdict stays in sight in place of the chimes.

The ticket left some things open, and these are the choices made here.

- "Hints finish it" means that following the Hint button, one hint after another from the start, fills the table. The verdict, "Show enough" and the opening of links all go by that. Where the only step is to cross out a tune that rings later, a hint offers that, so it counts too.
- Undo and Start over are about the draft's table. Start over goes back to composing, and keeps the number of rows, the shown spots, the clues and the name. There's no Undo while clues are being chosen.
- If rows have been removed, their shown spots and marks are dropped when you return to the clues.
- "Bring it home" always fills the same chimes in the same way.
- A name's characters are counted as Unicode code points, so a flag counts as two. Any past the thirtieth are cut off.
- An address that names no door goes to the last door that was visited on the streets, and never to the draft or a friend's door.

## The rules that it keeps

1. Every row has each chime once.
2. Each row comes from the last by swapping one or more neighboring pairs, so no chime moves more than one place.
3. Only the first and last rows match.
4. Each puzzle has exactly one answer, and hints alone finish it. That includes any door that can be sent, or that opens from a link, and any with its head start, which never changes the answer.
5. On Echo Hill and Belfry Close, at least one step depends on avoiding an earlier tune, with or without a head start. That means there's a second table, the *decoy*, which fits the given chimes, the clues and every other rule, and is wrong only because a tune comes twice.
6. Work on the draft or at one door never changes another's.
7. A door can be sent, and its link opens, just when it has something to solve and hints finish it.

The brief leaves some things open, and these are the choices made here. Every table starts and ends on 1 2 3 4 5. "Never sounding together in succession" means never side by side within a row, in either order, and doesn't count the step from the end of one row to the start of the next. So that clue reads "Chimes 2 and 5 are never side by side in a tune."

## What's proved

These are about the code in site/src/rules, for every puzzle and table. That the page gives that code the right table, and words and draws its answers rightly, is only tested.

Whether "hints finish" a door is worked out by a *solver*. It's proved that a player who starts with a blank sheet, and does what each hint says until there are no more, ends with just the table that the solver does, full or not. Each such hint fills a gap, so they can't go on for ever. That the page's Hint and "Fill it in" buttons run that code is only tested.

**Puzzles**

- Swapping neighboring pairs is the same thing as changing the order while no chime moves more than one place.
- Each kind of clue allows just what it's described as allowing. The sentence that the player reads is only tested.
- Any puzzle that's set starts and ends on 1 2 3 4 5. It has an answer that keeps rules 1 to 3 and every clue, and fits its given chimes, and no other table does. That any door gets a puzzle is only tested.
- A puzzle has a decoy exactly when a second table would fit if tunes could repeat. Any that's set on the two hard streets has one, since the code checks each that it makes, and tries again if it hasn't.

**A head start**

- It turns one row that had at least three gaps into that row of the answer, and changes no other row and no clue. The puzzle still has the same one answer, and hints finish it.
- The puzzle has a decoy with it exactly when it had one without. The code checks this, and that hints finish it, for each row that it tries, and passes over any that fails. So that every door has a head start is only tested.
- Placing, penciling, erasing and following a hint neither give a head start nor take one away. It's saved as part of the door's work, so all that's said under "Saving" covers it. When and where it's offered is only tested.

**Setting a door**

These hold whenever a search ends. That it does, and in time, is only tested.

- "Bring it home" gives a full table that keeps the rules and every placed chime, and gives up only if there's no such table.
- A change in the number of rows keeps the chimes in the rows that stay, and any new row has none.
- A door shows just the spots that were chosen, and has just those of the chosen clues that are true. No false clue is offered. That every true one is offered is only tested.
- The verdict is the first that applies, and is "Ready to send." exactly when there's something to solve and hints finish it. The spot that it marks is hidden, and another table that fits has a different chime there.
- Hints finish the door with the chimes that "Show enough" adds, and they don't if any one of them is left out. That it leaves something to solve, and changes nothing else, is only tested.
- A door that's called ready, or that opens from any link, has something to solve and exactly one answer, and hints finish it. A link that can be read is never refused if its door is ready.
- Two doors count as the same just when they have the same rows, shown chimes and clues, in any order. Writing a door in a link, and reading it back, is only tested.

**The table**

- A table counts as solved exactly when it's full, and keeps rules 1 to 3 and every clue.
- A full table is either solved or has a fault to show, and never both, whatever the player wrote.
- No rule or clue is marked as broken while the table can still be finished. Which faults a wrong table gets is only tested.
- Nothing that the player writes, or that's in a save, can cover a given chime.
- Placing a chime rubs out just the notes in its spot, and its own notes in that row. Erasing rubs out just the notes in its spot, and the pencil changes one note.

**Hints**

- A hint points out a mistake exactly when some chime is wrong in the table that you asked about. It never places a chime that isn't in the answer, and never blames one that is. That there's always a next step is only tested.
- Each reason for crossing out a tune is true of the table that you asked about. The tune does break the clue, or is already in the row that the hint names, or leaves no tune for the row that it names.
- A list misses no tune that swaps could bring to its row, and where a chime is said to have one place to go, no tune within reach has it in another.
- If a hint says that a tune fits, then putting it in that row of the table that you asked about marks no rule or clue as broken.
- Whatever you've done to the table since you asked, "Fill it in" puts the hint's chimes in, and "Take it out" takes the wrong one out. Neither loses a right chime or adds a wrong one. The only other chimes that change are those in the way: one in a spot that's filled, or the same chime elsewhere in that row. That the hint which is up belongs to this door is only tested, after every event of the page tests.

**Saving**

- Recording the work at one door leaves the others' alone, and a door that has been solved stays so. It never replaces a table that the player hasn't seen. No change to `Progress`, even one that's added later, can put a house's light out, or change the work at two doors at once.
- The same goes for friends' doors, and opening one changes its name but no work. A change to the draft never replaces one that the setter hasn't seen.
- The compiler checks that the page writes to storage in just six functions, and that asking for a hint uses none of them. Four save the streets' progress, the work at a friend's door, its name, and the draft, and each is proved to call the function that records that. The other two, in a file of their own, save the last door and the quiet choice. What the six write is only tested: that each saves just what was recorded, on top of the newest save, and leaves the other saves alone.

Nothing is proved about the browser's storage itself. There are three saves: one for all 120 doors, one for all friends' doors, and the draft. If any part of one can't be read, the player is told, and that whole save starts afresh. The browser keeps a copy of it, under a key that starts with "progress.unread", "friends.unread" or "draft.unread". If storage is full or blocked, the player is told, and their new moves are lost at a reload. A browser that's killed can lose the last minute's moves. If two tabs save within a few milliseconds, one change may be lost.

## What's only tested

rules/plain.tests has the rules a second time, sharing none of the page's reasoning.

- That every door gets a puzzle at all. All 120 are made, and checked against a plain search.
- That every door has a head start, and that it's always the same row. All 120 are checked against the plain search, for one answer and for rule 5, and are finished by hints.
- That each clue's sentence says what its rule does. A plain reader goes by the words alone, on all 120 answers and on tables that stray from them.
- That nobody has to guess. Hints alone finish all 120, and on the hard streets they cross out an earlier tune on the way. They're also tried from tables with random rows filled in, and on four doors with the chimes placed in random orders.
- The words of hints, that a list has no extra tunes, and that a hint offers every chime that the remaining tunes agree on. The lists and reasons on the way through all 120 doors are checked by the plain rules, as are those from random right chimes.
- Which faults a table gets, and their words. Forty tables at each door, most of them spoiled, and every decoy are compared with the plain rules, and each fault has to mark a chime. Just which chimes it marks is tested by examples.
- That work is saved under the right door, and a house lights only when it's solved. Two tabs play, undo, reload and move between two doors beside a model, and one saves after missing another's save, at the same door and at another.
- That Start over's notice never promises an Undo that's gone. It's checked after generated runs of playing, taking a head start, undoing, waiting, leaving and another tab's saves, and after missed saves. A tab can't know of a save that it has missed until it hears of it or moves.
- That a player's door always has a next hint. Generated doors are made ready by "Show enough", and then finished by hints, and with the chimes placed in random orders. Showing any one more chime leaves such a door of up to 8 rows ready, unless it was the last. Verdicts, decoys and true clues on generated tables of up to 8 rows are also compared with the plain search.
- Links. Generated doors and names read back as they were written, and a link that's cut anywhere, or has a character changed, is refused. One link is pinned, so that those which have been sent go on opening.
- The two seconds. site/test/speed.mjs times the built page on the slowest tables that automated hunts found, and none took more than about a fifth of a second on a desktop. No bound is proved.
- All that the page draws and does: the table, the braid, notes, keys, dragging, Undo, the head start's button, links and small screens, including that a hint and its row are in sight together on a phone held either way.
- Where keys go. The arrows are tried from each stop of Tab as far as the first house, and every shortcut in every list and menu, followed by Escape.
- That the buttons at the top are whole, at every eighth pixel of the sideways layout's widths, with and without a touch screen.
- High-contrast themes. site/test/contrast.mjs takes pictures of the built page with Chromium's own dark and light forced colors, at a desktop's size. It measures the contrast of the buttons, links and chimes on each screen, and that each mark in its list makes a plain difference.
- The sound. Page tests check which chimes are struck, and when. site/test/sound.mjs then records the built page in Chromium, and measures each chime's pitch, side and fading, the knock, and that fast strikes don't clip. It also checks that sound starts at the first press, and again after the browser has paused it. Nothing checks that it sounds like a bell.

## The code

| In site/src | What it has |
|-|-|
| rules/tune, peal, clue, grid, judge | The rules, and judging a table by them |
| rules/reach, shortlist, step | The basic steps that a person could follow |
| rules/street_solver | The solver that makes the doors on the streets, which mustn't change |
| rules/hint_solver, hint | The solver behind hints, verdicts and links, which mustn't get weaker |
| rules/following | The proof that the solver does what following the Hint button does |
| rules/puzzle, street_puzzle, door | Making each door's puzzle from its number |
| rules/head_start | Choosing the row that a head start gives |
| rules/search | Finding a table by trial, for decoys, verdicts and "Bring it home" |
| rules/draft, plan | The setter's table, and the verdict on what they show |
| rules/design, invitation, friends, scene | A player's door, its link, the work done there, and what an address opens |
| game, setting, hints, ringing, weaving, address, keys | The page's state, and what the player does to it |
| saving, choices | All that's kept in the browser |
| speaker | The synthesizer |
| views | What's drawn, with a style sheet beside each file |

On the streets, saves and links name only a door. So a change to rules/street_puzzle or the street solver can change the puzzle under someone's saved work, and street_puzzle.tests pins all 120 doors to catch that. A save says only that a head start was taken, so rules/head_start.tests pins their rows too. A friend's link holds its whole puzzle, but opens only if hints finish it, so hints must never be made weaker.

The page uses Stet's look, icons, dialog, menus, tabs, toasts, tooltips, shortcuts and extra/undo. It leaves out these parts:

- extra/data_table and its grid are for records that are sorted, filtered and edited as text. This table is a game board, whose rows are fixed, and have to line up with a braid that's drawn behind them.
- widgets/combobox picks by typing. A setter doesn't know which clues are true until they see them, and a phone's keyboard would cover the verdict, so clues come from menus.
- extra/sortable reorders a full list. A row here has gaps and chimes that can't move, and a drag goes down through the rows.
