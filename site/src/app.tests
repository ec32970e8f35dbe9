import test_tabs { css, open_tab, role, wait }
import ./fixtures { apart, first_givens }
import ./player { shown }

with test_tabs

test "the first door shows its chimes and its clue" {
  tab = open_tab("/")
  expect tab.is_visible("1 Larkspur Lane")
  expect shown(tab) == first_givens
  expect tab.texts(css(".clue")) == [apart]
  expect tab.texts(css(".clue .disc")) == ["2", "5"]
}

// The other tests have a silent speaker. This one runs the real synthesizer, in Chromium.
test "the browser plays a row without complaint" {
  tab = open_tab("/")
  tab.click("Ring row 2")
  wait(2s)
  expect tab.browser_messages().is_empty() and tab.count(role(:alert)) == 0
}

test "the help opens and closes, and keys don't reach the table behind it" {
  tab = open_tab("/")
  tab.click("How to play")
  expect tab.count(css(".example .strand")) == 10 and tab.count(css(".example .leap")) == 1
  expect tab.is_visible("Set a door of your own") and tab.has_text(role(:dialog), "“Head start”")
  tab.press("2")
  tab.click("Got it")
  expect tab.count(role(:dialog)) == 0 and shown(tab) == first_givens
}
