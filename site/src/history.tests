// Undo and Redo.
import test_tabs { open_tab }
import ./fixtures { first_givens, one_placed, two_placed }
import ./player { SilentSpeaker, put, shown }
import ./speaker { Speaker }

with test_tabs, Speaker = SilentSpeaker {}

test "Undo and Redo go a chime at a time, and a move that changes nothing isn't a step" {
  tab = open_tab("/")
  expect tab.is_disabled("Undo") and tab.is_disabled("Redo")
  put(tab, 2, 1, 2)
  put(tab, 3, 2, 2)
  put(tab, 3, 2, 2)
  tab.click("Undo")
  expect shown(tab) == one_placed
  tab.press("ctrl+z")
  expect shown(tab) == first_givens and tab.is_disabled("Undo")
  tab.click("Redo")
  tab.press("ctrl+shift+z")
  expect shown(tab) == two_placed and tab.is_disabled("Redo")
}

test "a move after Undo ends Redo, and is one step of Undo itself" {
  tab = open_tab("/")
  for key in ["2", "4"] { tab.press(key) }
  tab.click("Undo")
  expect tab.is_enabled("Redo")
  put(tab, 3, 2, 2)
  expect shown(tab) == two_placed and tab.is_disabled("Redo")
  tab.click("Undo")
  expect shown(tab) == one_placed
}
