// Placing and erasing chimes. pencil.tests has the notes, and weaving.tests the drags.
import test_tabs { css, open_tab }
import ./fixtures { first_answer, first_givens }
import ./player { SilentSpeaker, put, shown, square, status }
import ./speaker { Speaker }

with test_tabs, Speaker = SilentSpeaker {}

test "a struck chime goes in the selected spot, and can be erased" {
  tab = open_tab("/")
  expect status(tab) == "Pick an empty spot and strike a chime, or drag a chime along its path."
  put(tab, 4, 4, 5)
  expect shown(tab) == "12345 .1..5 1..5. ...53 .2... .1.4. 12345"
  expect status(tab) == "16 chimes to place."
  expect tab.texts(css(".square:not(.given) .disc")) == ["5"]
  expect tab.count(css(".strand.chime-5")) == 3
  tab.click("Erase")
  expect shown(tab) == first_givens and tab.is_disabled("Erase")
}

test "a given chime can't be replaced or erased" {
  tab = open_tab("/")
  put(tab, 2, 2, 3)
  tab.press("delete")
  tab.press("backspace")
  expect shown(tab) == first_givens
}

test "a chime that's put in a row again moves there" {
  tab = open_tab("/")
  put(tab, 4, 1, 2)
  put(tab, 4, 2, 2)
  expect shown(tab) == "12345 .1..5 1..5. .2..3 .2... .1.4. 12345"
}

test "the README's example solves the first door, a row at a time" {
  tab = open_tab("/?door=larkspur-1")
  expect shown(tab) == first_givens
  for at, (first_gap, digits) in [(1, "243"), (2, "243"), (1, "2145"), (1, "1435"), (1, "235")] {
    tab.click(square(at + 2, first_gap))
    for digit in digits.chars { tab.press("{digit}") }
  }

  expect shown(tab) == first_answer and tab.is_visible("The door opens")
}
