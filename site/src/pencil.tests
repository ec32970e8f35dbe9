import test_tabs { BrowserTab, css, open_tab }
import ./player { SilentSpeaker, put, square, status }
import ./speaker { Speaker }

with test_tabs, Speaker = SilentSpeaker {}

test "the pencil notes chimes without placing them, and a second strike rubs one out" {
  tab = open_tab("/")
  tab.click("Pencil")
  for key in ["5", "2", "3", "3"] { tab.press(key) }
  expect tab.texts(css(".note")) == ["2", "5"]
  expect tab.name_of(square(2, 1)) == "Row 2, first: maybe 2 or 5"
  expect status(tab).starts_with("The pencil is on") and tab.count(css(".strand")) == 6
  tab.reload()
  tab.click("Erase")
  expect tab.count(css(".note")) == 0
}

test "placing a chime rubs out the notes that it settles, and Undo brings them back" {
  tab = open_tab("/")
  tab.press("p")
  for (row, place, chime) in [(4, 1, 1), (4, 2, 1), (4, 2, 2), (4, 1, 4), (5, 1, 2)] {
    put(tab, row, place, chime)
  }

  tab.press("p")
  put(tab, 4, 1, 2)
  expect tab.name_of(square(4, 1)) == "Row 4, first: chime 2"
  expect tab.texts(css(".note")) == ["1", "2"]
  tab.click("Undo")
  expect tab.texts(css(".note")) == ["1", "4", "1", "2", "2"]
}

test "the pencil leaves a placed chime alone" {
  tab = open_tab("/")
  put(tab, 4, 1, 2)
  tab.click("Pencil")
  put(tab, 4, 1, 1)
  expect tab.name_of(square(4, 1)) == "Row 4, first: chime 2"
  tab.click("Undo")
  expect tab.name_of(square(4, 1)) == "Row 4, first: empty"
}

test "Backspace takes back a typed chime, and not the notes in the spot after it" {
  tab = open_tab("/")
  tab.press("p")
  for chime in [3, 4] { put(tab, 2, 3, chime) }
  tab.press("p")
  put(tab, 2, 1, 2)
  tab.press("backspace")
  expect tab.name_of(square(2, 1)) == "Row 2, first: empty"
  expect tab.name_of(square(2, 3)) == "Row 2, third: maybe 3 or 4"
}

// What's in each of the four gaps of row 4, such as "chime 2" or "maybe 1 or 5".
fn row_four(tab: BrowserTab) -> List<Text> {
  [1, 2, 3, 4].map(place => copy (tab.name_of(square(4, place)).cut_text(": ").1 else ""))
}

fn pencil_in(tab: BrowserTab, key: Str) {
  for pressed in ["p", key, "p"] { tab.press(pressed) }
}

test "Backspace empties the spots that were typed in, last first, and leaves the others alone" {
  set_time_limit(120s)
  tab = open_tab("/")
  for place, mark in each("....", "n.n.", ".n.n", "nnnn").bytes {
    tab.click(square(4, place + 1))
    if mark == 'n' { pencil_in(tab, "3") }
  }

  tab.click(square(4, 1))
  var typed_in: Int = each(1..=4)
  for key in ["2", "1", "4", "5"][..typed_in] { tab.press(key) }
  if typed_in < 4 and each(false, true) {
    pencil_in(tab, "5")
    typed_in += 1
  }

  var expected = row_four(tab)
  for place in reverse 0..typed_in {
    tab.press("backspace")
    expected[place] = "empty"
    expect row_four(tab) == expected and tab.is_focused(square(4, place + 1))
  }
}

test "Backspace doesn't go back for a chime that Undo has already taken" {
  tab = open_tab("/")
  pencil_in(tab, "3")
  for key in ["2", "ctrl+z", "backspace"] { tab.press(key) }
  expect tab.name_of(square(2, 1)) == "Row 2, first: maybe 3"
}
