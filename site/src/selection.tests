// The picked spot, and where Backspace goes.
import test_tabs { BrowserTab, open_tab }
import ./fixtures { first_givens }
import ./player { SilentSpeaker, put, shown, square }
import ./speaker { Speaker }

with test_tabs, Speaker = SilentSpeaker {}

test "the arrows move the selection, and stop at the edges" {
  tab = open_tab("/")
  for key in ["left", "up", "up", "right"] { tab.press(key) }
  expect tab.is_focused(square(1, 2))
  for _ in 0..9 { tab.press("down") }
  expect tab.attribute(square(7, 2), "aria-selected") == "true"
}

test "a row can be typed in one go, and Backspace takes the last chime back" {
  tab = open_tab("/")
  for key in ["2", "4"] { tab.press(key) }
  expect shown(tab).starts_with("12345 214.5") and tab.is_focused(square(2, 4))
  tab.press("backspace")
  expect shown(tab).starts_with("12345 21..5") and tab.is_focused(square(2, 3))
  tab.press("backspace")
  expect shown(tab) == first_givens and tab.is_focused(square(2, 1))
}

test "Backspace takes back the chime that was just typed, and not one that was stepped over" {
  tab = open_tab("/")
  put(tab, 4, 2, 1)
  put(tab, 4, 1, 2)
  tab.press("backspace")
  expect shown(tab) == "12345 .1..5 1..5. .1..3 .2... .1.4. 12345"

  // Once the selection has been moved by hand, there's nothing to take back.
  put(tab, 4, 1, 2)
  tab.click(square(4, 3))
  tab.press("backspace")
  expect shown(tab) == "12345 .1..5 1..5. 21..3 .2... .1.4. 12345"
}

test "Backspace takes back a typed chime, and not the notes in the spot after it" {
  tab = open_tab("/")
  tab.press("p")
  for chime in [3, 4] { put(tab, 2, 3, chime) }
  tab.press("p")
  put(tab, 2, 1, 2)
  tab.press("backspace")
  expect tab.name_of(square(2, 1)) == "Row 2, first: empty"
  expect tab.name_of(square(2, 3)) == "Row 2, third: maybe 3 or 4"
}

// What's in each of the four gaps of row 4, such as "chime 2" or "maybe 1 or 5".
fn row_four(tab: BrowserTab) -> List<Text> {
  [1, 2, 3, 4].map(place => copy (tab.name_of(square(4, place)).cut_text(": ").1 else ""))
}

fn pencil_in(tab: BrowserTab, key: Str) {
  for pressed in ["p", key, "p"] { tab.press(pressed) }
}

test "Backspace empties the spots that were typed in, last first, and leaves the others alone" {
  set_time_limit(120s)
  tab = open_tab("/")
  for place, mark in each("....", "n.n.", ".n.n", "nnnn").bytes {
    tab.click(square(4, place + 1))
    if mark == 'n' { pencil_in(tab, "3") }
  }

  tab.click(square(4, 1))
  var typed_in: Int = each(1..=4)
  for key in ["2", "1", "4", "5"][..typed_in] { tab.press(key) }
  if typed_in < 4 and each(false, true) {
    pencil_in(tab, "5")
    typed_in += 1
  }

  var expected = row_four(tab)
  for place in reverse 0..typed_in {
    tab.press("backspace")
    expected[place] = "empty"
    expect row_four(tab) == expected and tab.is_focused(square(4, place + 1))
  }
}

test "Backspace doesn't go back for a chime that Undo has already taken" {
  tab = open_tab("/")
  pencil_in(tab, "3")
  for key in ["2", "ctrl+z", "backspace"] { tab.press(key) }
  expect tab.name_of(square(2, 1)) == "Row 2, first: maybe 3"
}
