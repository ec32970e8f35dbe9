import test_tabs { BrowserTab, css, open_tab, wait }
import ./player { SilentSpeaker, fill, put, shown }
import ./speaker { Speaker }

with test_tabs, Speaker = SilentSpeaker {}

// The × dismisses it.
const promise = "The table is clear. Undo brings your chimes back, until you leave or reload. ×"

fn notices(tab: BrowserTab) -> List<Text> { tab.texts(css(".toast")) }

fn start_over_with_a_chime() -> BrowserTab {
  tab = open_tab("/")
  put(tab, 2, 1, 2)
  tab.click("Start over")
  tab
}

test "Start over's notice warns of Undo's limit, goes with Undo, and never shows twice" {
  tab = start_over_with_a_chime()
  expect notices(tab) == [promise] and tab.count(css(".toast button")) == 1
  tab.click("Undo")
  expect shown(tab).starts_with("12345 21..5") and notices(tab).is_empty()
  tab.click("Start over")
  put(tab, 3, 2, 2)
  tab.click("Start over")
  expect notices(tab) == [promise]
  tab.click("Undo")
  expect shown(tab).starts_with("12345 .1..5 12.5.")
}

test "the notice doesn't follow the player to the next door, or come back with them" {
  tab = start_over_with_a_chime()
  tab.click("2 Larkspur Lane")
  expect notices(tab).is_empty()
  put(tab, 2, 2, 1)
  expect notices(tab).is_empty()
  tab.click("1 Larkspur Lane")
  expect notices(tab).is_empty() and tab.is_disabled("Undo")
}

test "the notice goes when another tab's save ends Undo" {
  other = open_tab("/?door=market-3")
  tab = open_tab("/?door=larkspur-1")
  put(tab, 2, 1, 2)
  tab.click("Start over")
  other.press("1")
  wait(10ms)
  expect tab.is_disabled("Undo") and notices(tab).is_empty()
}

test "there's no notice when Start over is dropped for being out of date" {
  newer = "12345 21..5 12.5. ....3 .2... .1.4. 12345"
  tab = open_tab("/")
  put(tab, 2, 1, 2)
  elsewhere = open_tab("/", browser: "elsewhere")
  fill(elsewhere, newer)
  tab.store(:local, "progress", elsewhere.stored(:local, "progress"), is_heard: false)
  tab.click("Start over")
  expect shown(tab) == newer and notices(tab).is_empty()
}
