// Undo and Redo.
import test_tabs { open_tab }
import ./fixtures { one_placed, two_placed }
import ./player { SilentSpeaker, put, shown }
import ./speaker { Speaker }

with test_tabs, Speaker = SilentSpeaker {}

test "a move after Undo ends Redo, and is one step of Undo itself" {
  tab = open_tab("/")
  for key in ["2", "4"] { tab.press(key) }
  tab.click("Undo")
  expect tab.is_enabled("Redo")
  put(tab, 3, 2, 2)
  expect shown(tab) == two_placed and tab.is_disabled("Redo")
  tab.click("Undo")
  expect shown(tab) == one_placed
}
