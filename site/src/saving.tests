import test_tabs { css, open_tab, wait }
import ./player { SilentSpeaker, fill, first_answer, first_givens, put, shown }
import ./speaker { Speaker }

with test_tabs, Speaker = SilentSpeaker {}

const one_placed = "12345 21..5 1..5. ....3 .2... .1.4. 12345"
const two_placed = "12345 21..5 12.5. ....3 .2... .1.4. 12345"

test "Undo and Redo go a chime at a time, and a move that changes nothing isn't a step" {
  tab = open_tab("/")
  expect tab.is_disabled("Undo") and tab.is_disabled("Redo")
  put(tab, 2, 1, 2)
  put(tab, 3, 2, 2)
  put(tab, 3, 2, 2)
  tab.click("Undo")
  expect shown(tab) == one_placed
  tab.press("ctrl+z")
  expect shown(tab) == first_givens and tab.is_disabled("Undo")
  tab.click("Redo")
  tab.press("ctrl+shift+z")
  expect shown(tab) == two_placed and tab.is_disabled("Redo")
}

test "starting over can be undone" {
  tab = open_tab("/")
  expect tab.is_disabled("Start over")
  put(tab, 2, 1, 2)
  put(tab, 3, 2, 2)
  tab.click("Start over")
  expect shown(tab) == first_givens
  tab.click("Undo")
  expect shown(tab) == two_placed
}

test "the table is still there after a reload" {
  tab = open_tab("/")
  put(tab, 2, 1, 2)
  tab.reload()
  expect shown(tab) == one_placed
}

test "two tabs share a table, and neither can undo the other's work" {
  (tab, other) = (open_tab("/"), open_tab("/"))
  put(tab, 2, 1, 2)
  put(other, 3, 2, 2)
  wait(1s)
  expect shown(tab) == two_placed and shown(other) == two_placed
  expect tab.is_disabled("Undo")
  other.click("Undo")
  expect shown(other) == one_placed
}

test "the game goes on if the save is damaged, or the storage is full" {
  tab = open_tab("/")
  tab.store(:local, "progress", `{"sheets": 7`)
  tab.reload()
  expect shown(tab) == first_givens
  tab.set_storage_full(true)
  put(tab, 2, 1, 2)
  put(tab, 3, 2, 2)
  expect shown(tab) == two_placed
}

test "a save can't cover a given chime, or add a row" {
  tab = open_tab("/")
  door = `{"street":"larkspur","number":1}`
  chimes = `[[{"row":1,"place":1},4],[{"row":99,"place":0},4],[{"row":1,"place":0},2]]`
  tab.store(:local, "progress", "\{\"sheets\":[[{door},\{\"chimes\":{chimes}}]]}")
  tab.reload()
  expect shown(tab) == one_placed
}

// A tab that's frozen, or in the back/forward cache, doesn't hear what the others save.
test "a tab that has missed a save keeps that work and its lit house when it saves its own" {
  elsewhere = open_tab("/", browser: "elsewhere")
  fill(elsewhere, first_answer)
  tab = open_tab("/?door=larkspur-2")
  tab.store(:local, "progress", elsewhere.stored(:local, "progress"), is_heard: false)
  expect tab.count(css(".house.opened")) == 0
  put(tab, 2, 2, 1)
  tab.visit("/?door=larkspur-1")
  expect shown(tab) == first_answer
  expect tab.name_of(css(".house.opened")) == "1 Larkspur Lane, solved"
  expect tab.name_of(css(".house.begun:not(.opened)")) == "2 Larkspur Lane, begun"
}
