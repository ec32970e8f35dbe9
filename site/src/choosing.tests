// Choosing what a door shows.
import test_tabs { BrowserTab, css, open_tab, wait }
import ./fixtures { ahead, apart, first_answer, first_givens }
import ./player {
  SilentSpeaker, add_clue, choose, choose_rows, chosen, compose, fill, set_door, shown, square,
  verdict,
}
import ./speaker { Speaker }

with test_tabs, Speaker = SilentSpeaker {}

const several = "More than one table fits."
const ready = "Ready to send."

fn offers(tab: BrowserTab, kind: Str) -> List<Text> {
  tab.click(kind)
  texts = tab.texts(css("[role=menuitem]"))
  tab.press("escape")
  texts
}

fn clues(tab: BrowserTab) -> List<Text> { tab.texts(css(".chosen")) }

test "every chime starts hidden, and the first and last rows can't be" {
  tab = compose(first_answer)
  tab.click("Choose the clues")
  for row in [1, 7] { tab.click(square(row, 2)) }
  expect chosen(tab) == "12345 ..... ..... ..... ..... ..... 12345" and verdict(tab) == several
}

test "a spot is marked where two tables differ, until a true clue settles it" {
  tab = set_door(first_answer, first_givens)
  expect verdict(tab) == several
  expect tab.name_of(css(".in-doubt"))
    == "Row 4, first: chime 2, hidden, and another table differs here"
  expect tab.is_visible("Another differs at the mark: row 4, first.")
  expect offers(tab, "Kept apart") == ["Chimes 1 and 5 are never side by side in a tune.", apart]
  expect offers(tab, "Swap marks").filter(it => it.contains("rows 3 and 4"))
    == ["× One pair swaps between rows 3 and 4."]
  add_clue(tab, "Kept apart", apart)
  expect verdict(tab) == ready and tab.count(css(".in-doubt")) == 0
  expect not offers(tab, "Kept apart").has(apart)

  tab.reload()
  expect shown(tab) == first_answer and chosen(tab) == first_givens
  expect clues(tab) == [apart] and verdict(tab) == ready
  tab.click("Remove: {apart}")
  expect clues(tab) == [] and verdict(tab) == several
}

test "a mark that's chosen is drawn between its rows" {
  tab = set_door(first_answer, first_givens)
  add_clue(tab, "Swap marks", "Two pairs swap between rows 2 and 3.")
  expect tab.texts(css(".tune .swap-mark")) == ["××"] and tab.count(css("#row-2 .swap-mark")) == 1
}

test "a menu that has no true clue says so" {
  tab = set_door("12345 21345 21435 12435 12345", "12345 21345 ..... 12435 12345")
  expect offers(tab, "On the move") == ["There's no true clue of this kind to add."]
}

test "after a change to the table the same spots are shown, and clues that are false are dropped" {
  tab = set_door(first_answer, first_givens)
  add_clue(tab, "Kept apart", apart)
  add_clue(tab, "In order", ahead)
  tab.click("Change the table")
  fill(tab, "12345 21435 12453 14253 12435 21345 12345")
  expect tab.count(css("[aria-invalid=true]")) == 0
  tab.click("Choose the clues")
  expect chosen(tab) == first_givens and clues(tab) == [ahead] and verdict(tab) == several

  tab.click("Change the table")
  fill(tab, first_answer)
  tab.click("Choose the clues")
  expect clues(tab) == [ahead]
}

test "spots and marks go with their rows, but only once the setter has returned" {
  tab = set_door(first_answer, first_givens)
  add_clue(tab, "Swap marks", "One pair swaps between rows 6 and 7.")
  tab.click("Change the table")
  choose_rows(tab, 5)
  tab.click("Undo")
  tab.click("Choose the clues")
  expect chosen(tab) == first_givens and clues(tab).size == 1

  tab.click("Change the table")
  choose_rows(tab, 5)
  fill(tab, "12345 21435 12453 12435 12345")
  tab.click("Choose the clues")
  expect chosen(tab) == "12345 .1..5 1..5. ....5 12345" and clues(tab) == []
  tab.click("Change the table")
  choose_rows(tab, 7)
  fill(tab, first_answer)
  tab.click("Choose the clues")
  expect chosen(tab) == "12345 .1..5 1..5. ....3 ..... ..... 12345" and clues(tab) == []
}

test "a door needs something to solve" {
  table = "12345 21345 21435 12435 12345"
  tab = set_door(table, table)
  expect verdict(tab) == "Nothing is left to solve." and tab.is_disabled("Show enough")
  choose(tab, "12345 21345 ..... 12435 12345")
  expect verdict(tab) == ready
}

test "Show enough keeps what was shown, and adds no chime that's spare" {
  (answer, givens) = ("12345 21435 21453 12435 21345 12345", "12345 ....5 .1... 1...5 ..... 12345")
  tab = set_door(answer, givens)
  expect verdict(tab) == "One table fits, but hints can't finish it."
  tab.click("Show enough")
  enough = chosen(tab)
  expect verdict(tab) == ready and clues(tab) == [] and shown(tab) == answer and enough != givens
  for at, digit in enough.bytes {
    if digit == givens[at] { continue }
    expect givens[at] == '.'
    tab.click(square(at / 6 + 1, at % 6 + 1))
    expect verdict(tab) != ready
    tab.click(square(at / 6 + 1, at % 6 + 1))
  }
}

test "keys show and hide chimes and add clues, and none of them changes the table" {
  tab = compose(first_answer)
  tab.press_in("Choose the clues", "enter")
  for key in ["space", "right", "enter", "down", "space", "space"] { tab.press(key) }
  expect chosen(tab) == "12345 21... ..... ..... ..... ..... 12345"
  for key in ["3", "backspace", "delete", "p", "3", "ctrl+z", "ctrl+shift+z", "h"] {
    tab.press(key)
  }

  expect shown(tab) == first_answer and verdict(tab) == several

  tab.press_in("Kept apart", "down")
  for key in ["end", "enter"] { tab.press(key) }
  expect clues(tab) == [apart] and tab.is_focused("Kept apart")
  tab.press_in("Change the table", "enter")
  tab.press("ctrl+z")
  expect shown(tab) == "12345 21435 12453 21453 12435 2134. 12345"
}

test "Start over goes back to an empty table, and Undo loses none of the choices" {
  tab = set_door(first_answer, first_givens)
  add_clue(tab, "Kept apart", apart)
  tab.click("Start over")
  expect shown(tab) == "12345 ..... ..... ..... ..... ..... 12345" and tab.count(css(".toast")) == 1
  for label in ["Undo", "Choose the clues"] { tab.click(label) }
  expect chosen(tab) == first_givens and verdict(tab) == ready
}

test "two tabs share the choices, and one that has missed a save doesn't wipe it" {
  tab = set_door(first_answer, first_givens)
  other = open_tab("/?door=draft")
  add_clue(other, "Kept apart", apart)
  wait(1s)
  expect verdict(tab) == ready

  missed = other.stored(:local, "draft")
  tab.click(square(2, 1))
  tab.store(:local, "draft", missed, is_heard: false)
  tab.click(square(6, 1))
  expect chosen(tab) == first_givens and clues(tab) == [apart]
}
