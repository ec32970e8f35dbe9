// How a door's clues and swap marks are shown, and marked when they're broken.
import test_tabs { css, open_tab }
import ./fixtures { apart, echo }
import ./player { SilentSpeaker, fill, put, status }
import ./speaker { Speaker }

with test_tabs, Speaker = SilentSpeaker {}

test "a broken clue is marked in the list" {
  tab = open_tab("/")
  expect tab.count(css(".clue.broken")) == 0
  put(tab, 5, 3, 5)
  expect status(tab) == "Row 5 breaks a clue: Chimes 2 and 5 are never side by side in a tune."
  expect tab.texts(css("[aria-invalid=true]")) == ["2", "5"] and tab.count(css(".clue.broken")) == 1
}

test "the first clue says that it's about one tune, so row 2 may start on 2 after row 1 ends on 5" {
  tab = open_tab("/")
  expect tab.texts(css(".clue")) == [apart]
  put(tab, 2, 1, 2)
  expect tab.count(css("[aria-invalid=true], .broken")) == 0
    and status(tab) == "16 chimes to place."
  put(tab, 5, 3, 5)
  expect status(tab) == "Row 5 breaks a clue: Chimes 2 and 5 are never side by side in a tune."
}

test "a mark sits between the two rows that it's about" {
  tab = open_tab("/?door=market-1")
  expect tab.texts(css(".tune .swap-mark")) == ["××"]
  expect tab.name_of(css(".tune:nth-child(7) .swap-mark")) == "Two pairs swap between rows 6 and 7."

  expect tab.count(css(".swap-mark.broken")) == 0
  fill(tab, "12345 ...3. ..... 4..2. 4.... 21453 12453")
  expect tab.count(css(".swap-mark.broken")) == 1
}

test "only a hard door says that it hangs on an earlier tune" {
  expect open_tab("/?door=echo-1").is_visible(echo)
  expect not open_tab("/?door=market-1").is_visible(echo)
}
