import test_tabs { css, open_tab }
import ./player { SilentSpeaker, put, square, status }
import ./speaker { Speaker }

with test_tabs, Speaker = SilentSpeaker {}

test "the pencil notes chimes without placing them, and a second strike rubs one out" {
  tab = open_tab("/")
  tab.click("Pencil")
  for key in ["5", "2", "3", "3"] { tab.press(key) }
  expect tab.texts(css(".note")) == ["2", "5"]
  expect tab.name_of(square(2, 1)) == "Row 2, first: maybe 2 or 5"
  expect status(tab).starts_with("The pencil is on") and tab.count(css(".strand")) == 6
  tab.reload()
  tab.click("Erase")
  expect tab.count(css(".note")) == 0
}

test "placing a chime rubs out the notes that it settles, and Undo brings them back" {
  tab = open_tab("/")
  tab.press("p")
  for (row, place, chime) in [(4, 1, 1), (4, 2, 1), (4, 2, 2), (4, 1, 4), (5, 1, 2)] {
    put(tab, row, place, chime)
  }

  tab.press("p")
  put(tab, 4, 1, 2)
  expect tab.name_of(square(4, 1)) == "Row 4, first: chime 2"
  expect tab.texts(css(".note")) == ["1", "2"]
  tab.click("Undo")
  expect tab.texts(css(".note")) == ["1", "4", "1", "2", "2"]
}

test "the pencil leaves a placed chime alone" {
  tab = open_tab("/")
  put(tab, 4, 1, 2)
  tab.click("Pencil")
  put(tab, 4, 1, 1)
  expect tab.name_of(square(4, 1)) == "Row 4, first: chime 2"
  tab.click("Undo")
  expect tab.name_of(square(4, 1)) == "Row 4, first: empty"
}
