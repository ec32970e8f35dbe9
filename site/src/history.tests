// Undo and Redo.
import test_tabs { open_tab }
import ./player { SilentSpeaker, put, shown }
import ./speaker { Speaker }

with test_tabs, Speaker = SilentSpeaker {}

test "a move after Undo ends Redo, and is one step of Undo itself" {
  tab = open_tab("/")
  for key in ["2", "4"] { tab.press(key) }
  tab.click("Undo")
  expect tab.is_enabled("Redo")
  put(tab, 3, 2, 2)
  expect shown(tab) == "12345 21..5 12.5. ....3 .2... .1.4. 12345" and tab.is_disabled("Redo")
  tab.click("Undo")
  expect shown(tab) == "12345 21..5 1..5. ....3 .2... .1.4. 12345"
}
