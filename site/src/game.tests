import test_tabs { css, open_tab }
import ./fixtures { apart, echo, first_answer, first_givens }
import ./player { SilentSpeaker, fill, put, shown, square, status }
import ./speaker { Speaker }

with test_tabs, Speaker = SilentSpeaker {}

test "a struck chime goes in the selected spot, and can be erased" {
  tab = open_tab("/")
  expect status(tab) == "Pick an empty spot and strike a chime, or drag a chime along its path."
  put(tab, 4, 4, 5)
  expect shown(tab) == "12345 .1..5 1..5. ...53 .2... .1.4. 12345"
  expect status(tab) == "16 chimes to place."
  expect tab.texts(css(".square:not(.given) .disc")) == ["5"]
  expect tab.count(css(".strand.chime-5")) == 3
  tab.click("Erase")
  expect shown(tab) == first_givens and tab.is_disabled("Erase")
}

test "a row can be typed in one go, and Backspace takes the last chime back" {
  tab = open_tab("/")
  for key in ["2", "4"] { tab.press(key) }
  expect shown(tab).starts_with("12345 214.5") and tab.is_focused(square(2, 4))
  tab.press("backspace")
  expect shown(tab).starts_with("12345 21..5") and tab.is_focused(square(2, 3))
  tab.press("backspace")
  expect shown(tab) == first_givens and tab.is_focused(square(2, 1))
}

test "the arrows move the selection, and stop at the edges" {
  tab = open_tab("/")
  for key in ["left", "up", "up", "right"] { tab.press(key) }
  expect tab.is_focused(square(1, 2))
  for _ in 0..9 { tab.press("down") }
  expect tab.attribute(square(7, 2), "aria-selected") == "true"
}

test "a given chime can't be replaced or erased" {
  tab = open_tab("/")
  put(tab, 2, 2, 3)
  tab.press("delete")
  tab.press("backspace")
  expect shown(tab) == first_givens
}

test "a chime that's put in a row again moves there" {
  tab = open_tab("/")
  put(tab, 4, 1, 2)
  put(tab, 4, 2, 2)
  expect shown(tab) == "12345 .1..5 1..5. .2..3 .2... .1.4. 12345"
}

test "a leap is named and marked until it's mended" {
  tab = open_tab("/")
  put(tab, 2, 4, 2)
  expect status(tab).starts_with("Chime 2 moves more than one place between rows 1 and 2.")
  expect tab.attribute(square(1, 2), "aria-invalid") == "true"
  expect tab.count(css(".strand.leap")) == 1
  put(tab, 2, 1, 2)
  expect tab.count(css(".strand.leap")) == 0 and tab.count(css("[aria-invalid=true]")) == 0
}

test "a broken clue is marked in the list" {
  tab = open_tab("/")
  expect tab.count(css(".clue.broken")) == 0
  put(tab, 5, 3, 5)
  expect status(tab) == "Row 5 breaks a clue: Chimes 2 and 5 are never side by side in a tune."
  expect tab.texts(css("[aria-invalid=true]")) == ["2", "5"] and tab.count(css(".clue.broken")) == 1
}

test "the first clue says that it's about one tune, so row 2 may start on 2 after row 1 ends on 5" {
  tab = open_tab("/")
  expect tab.texts(css(".clue")) == [apart]
  put(tab, 2, 1, 2)
  expect tab.count(css("[aria-invalid=true], .broken")) == 0
    and status(tab) == "16 chimes to place."
  put(tab, 5, 3, 5)
  expect status(tab) == "Row 5 breaks a clue: Chimes 2 and 5 are never side by side in a tune."
}

test "a repeated tune marks both of its rows" {
  tab = open_tab("/")
  fill(tab, "12345 21345 ..... ..... ..... 21345 12345")
  expect status(tab) == "Row 6 repeats the tune of row 2."
  expect tab.texts(css("[aria-invalid=true]")).join("") == "2134521345"
}

test "a full table of 13 rows that's wrong only by its repeats shows them, and opens no door" {
  tab = open_tab("/?door=belfry-2")
  decoy = "12345 21435 24135 42315 24351 23415 24315 42315 24135 21435 21453 21435 12345"
  fill(tab, decoy)
  expect shown(tab) == decoy
  expect status(tab) == "Row 8 repeats the tune of row 4. There's more to mend, too."
  expect tab.texts(css(".tune:has([aria-invalid=true]) .row-number"))
    == ["2", "3", "4", "8", "9", "10", "12"]
  expect tab.count(css(".porch.open")) == 0 and tab.count(css(".house.solved")) == 0
}

test "the right table is accepted, and then stays as it is" {
  tab = open_tab("/")
  fill(tab, first_answer)
  expect status(tab) == "The bell is home again, and no tune came twice on the way."
  expect tab.count(css(".strand")) == 30
  put(tab, 2, 1, 4)
  expect shown(tab) == first_answer
}

test "a key that's held down places its chime once" {
  tab = open_tab("/")
  tab.key_down("2")
  tab.key_repeat("2")
  tab.key_up("2")
  expect shown(tab).starts_with("12345 21..5")
}

test "no run of clicks, keys and reloads breaks the page" {
  set_time_limit(480s)
  open_tab("/?door={each("larkspur-3", "echo-2")}").run_random_steps(150)
}

test "Backspace takes back the chime that was just typed, and not one that was stepped over" {
  tab = open_tab("/")
  put(tab, 4, 2, 1)
  put(tab, 4, 1, 2)
  tab.press("backspace")
  expect shown(tab) == "12345 .1..5 1..5. .1..3 .2... .1.4. 12345"

  // Once the selection has been moved by hand, there's nothing to take back.
  put(tab, 4, 1, 2)
  tab.click(square(4, 3))
  tab.press("backspace")
  expect shown(tab) == "12345 .1..5 1..5. 21..3 .2... .1.4. 12345"
}

test "a finished braid follows each chime through every row" {
  tab = open_tab("/")
  fill(tab, first_answer)
  expect tab.count(css(".strand")) == 30

  // These are the places of each chime down the table, counted from 0.
  paths = ["0101010", "1010101", "2344322", "3222233", "4433444"]
  for at, path in paths {
    for row in 0..6 {
      (from, to) = (Int(path[row] - '0') * 100 + 50, Int(path[row + 1] - '0') * 100 + 50)
      ends = "[d^='M{from} {row * 100 + 50}C'][d$=' {to} {row * 100 + 150}']"
      expect tab.count(css(".chime-{at + 1} .thread{ends}")) == 1
    }
  }
}
