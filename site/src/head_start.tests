import test_tabs { BrowserTab, css, open_tab, wait }
import ./fixtures {
  apart, echo, first_givens, market_answer, market_givens, one_placed, second_answer, second_givens,
}
import ./player {
  SilentSpeaker, follow_every_hint, link_for, miss_save, put, saves, shown, square, status,
}
import ./speaker { Speaker }

with test_tabs, Speaker = SilentSpeaker {}

const first_started = "12345 .1..5 1..5. 21453 .2... .1.4. 12345"

fn is_offered(tab: BrowserTab) -> Bool { tab.count(css("button", text: "Head start")) > 0 }

fn named(tab: BrowserTab) -> List<Text> { tab.texts(css(".head-start")) }

fn expect_untouched(tab: BrowserTab, givens: Str) {
  expect shown(tab) == givens and is_offered(tab) and named(tab).is_empty()
}

// 1 Larkspur Lane has its head start, and nothing else.
fn expect_started(tab: BrowserTab) {
  expect shown(tab) == first_started and not is_offered(tab)
  expect named(tab) == ["Head start: row 4 is given."]
  expect tab.texts(css("#row-3 .given")) == ["2", "1", "4", "5", "3"]
}

fn start(address: Str = "/", browser: Str = "tab") -> BrowserTab {
  tab = open_tab(address, browser: browser)
  tab.click("Head start")
  tab
}

test "a head start gives one row, leaves the clue, and is one step of Undo" {
  tab = open_tab("/")
  expect_untouched(tab, first_givens)
  tab.click("Head start")
  expect_started(tab)
  expect tab.texts(css(".clues li")) == [apart]
  tab.click("Undo")
  expect_untouched(tab, first_givens)
  expect tab.is_disabled("Undo")
  tab.click("Redo")
  expect_started(tab)
  expect_started(start(browser: "another"))
}

test "typing, penciling, erasing and dragging change nothing in its row" {
  set_time_limit(120s)
  tab = start()
  before = saves(tab)
  for place in 1..=5 {
    for key in ["1", "2", "p", "3", "p", "backspace", "delete"] {
      tab.click(square(4, place))
      tab.press(key)
    }

    expect tab.is_disabled("Erase")
  }

  tab.drag(square(5, 2), square(4, 3))
  tab.drag(square(4, 1), square(4, 4))
  expect_started(tab)
  expect saves(tab) == before
}

test "a gap beside the row is picked, wherever the selection was" {
  tab = open_tab("/")
  tab.click(square(4, 2))
  tab.click("Head start")
  expect tab.is_focused(square(3, 2))
  tab.press("2")
  expect shown(tab) == "12345 .1..5 12.5. 21453 .2... .1.4. 12345"
  expect status(tab) == "12 chimes to place."
}

test "it's kept with the work at its own door, and isn't in the address" {
  tab = start()
  tab.reload()
  expect_started(tab)
  expect tab.name_of(css(".house.begun")) == "1 Larkspur Lane, begun"
  expect_untouched(open_tab(tab.address(), browser: "a friend's"), first_givens)
  tab.click("2 Larkspur Lane")
  expect_untouched(tab, second_givens)
  tab.click("Head start")
  tab.click("Start over")
  tab.back()
  expect_started(tab)
}

test "it's offered only while there's no chime and no note, and only once" {
  tab = open_tab("/")
  for written in ["chime 2", "maybe 2"] {
    put(tab, 2, 1, 2)
    expect tab.name_of(square(2, 1)) == "Row 2, first: {written}" and not is_offered(tab)
    tab.press("backspace")
    expect_untouched(tab, first_givens)
    tab.click("Pencil")
  }

  tab.click("Hint")
  expect tab.count(css(".hint")) == 1
  tab.click("Head start")
  expect tab.count(css(".hint")) == 0 and tab.count(css(".hinted")) == 0
  put(tab, 2, 1, 2)
  expect shown(tab).starts_with("12345 21..5")
  for target in [square(2, 1), "Erase"] { tab.click(target) }
  expect_started(tab)
}

test "a hint also goes when the head start comes by Redo or from another tab, and stays gone" {
  tab = start()
  tab.click("Undo")
  tab.click("Hint")
  expect tab.count(css(".hint")) == 1
  taker = if each(true, false) { tab } else { open_tab("/") }
  taker.click(if taker == tab { "Redo" } else { "Head start" })
  wait(1s)
  expect_started(tab)
  expect tab.count(css(".hint")) == 0
  taker.click("Undo")
  wait(1s)
  expect_untouched(tab, first_givens)
  expect tab.count(css(".hint")) == 0
}

test "Start over takes it away, Undo brings it back, and solving the door counts as usual" {
  set_time_limit(120s)
  tab = start("/?door=market-1")
  put(tab, 2, 1, 1)
  tab.click("Start over")
  expect_untouched(tab, market_givens)
  tab.click("Undo")
  expect shown(tab) == "12345 1..3. ..... 4..2. 41253 ..... .2..3 .1... 12345"
  follow_every_hint(tab)
  expect shown(tab) == market_answer and named(tab) == ["Head start: row 5 is given."]
  expect tab.is_visible("Steady · 1/30") and tab.is_visible("The door opens")
  tab.click("Start over")
  expect_untouched(tab, market_givens)
  expect tab.name_of(css(".house.solved")) == "1 Market Row, solved"
}

test "on a hard street the clues stay as they are, with the line about an earlier tune" {
  tab = open_tab("/?door=echo-12")
  clues = tab.texts(css(".clues li"))
  expect clues.has(echo)
  tab.click("Head start")
  expect tab.texts(css(".clues li")) == clues and named(tab) == ["Head start: row 3 is given."]
}

test "another tab shows it, but the draft and a friend's door like this one never have it" {
  other = open_tab("/")
  friend = open_tab(link_for(first_givens, [:apart(2, 5)]))
  draft = open_tab("/?door=draft")
  expect not is_offered(friend) and not is_offered(draft)
  _ = start("/?door=larkspur-1")
  wait(1s)
  expect_started(other)
  expect shown(friend) == first_givens
  for tab in [friend, draft] { expect not is_offered(tab) and named(tab).is_empty() }
}

test "a tab that has missed a head start doesn't save over it, and nor does one over missed work" {
  tab = open_tab("/")
  (missed, pressed) = each(("Chime 2", "Head start"), ("Head start", "Chime 2"))
  elsewhere = miss_save(tab, "progress", it => it.click(missed))
  tab.click(pressed)
  expect shown(tab) == shown(elsewhere) and named(tab) == named(elsewhere)
  expect tab.is_disabled("Undo")
}

// The release before head starts wrote this.
const old_save = `{"sheets":[[{"street":"larkspur","number":1},`
  + `{"chimes":[[{"row":1,"place":0},2]],"notes":[]}],`
  + `[{"street":"larkspur","number":2},{"chimes":[`
  + `[{"row":1,"place":1},1],[{"row":1,"place":2},3],[{"row":1,"place":3},5],`
  + `[{"row":1,"place":4},4],[{"row":2,"place":0},1],[{"row":2,"place":2},5],`
  + `[{"row":2,"place":3},3],[{"row":2,"place":4},4],[{"row":3,"place":0},2],`
  + `[{"row":3,"place":3},4],[{"row":3,"place":4},3],[{"row":4,"place":0},1],`
  + `[{"row":4,"place":2},4],[{"row":4,"place":4},3],[{"row":5,"place":0},1],`
  + `[{"row":5,"place":1},2],[{"row":5,"place":2},4]`
  + `],"notes":[]}]],"opened":[{"street":"larkspur","number":2}]}`

test "a save from before head starts is as it was, and has none" {
  tab = open_tab("/")
  tab.store(:local, "progress", old_save)
  tab.reload()
  expect shown(tab) == one_placed
  expect not is_offered(tab) and named(tab).is_empty()
  tab.click("2 Larkspur Lane, solved")
  expect shown(tab) == second_answer
  expect not is_offered(tab) and named(tab).is_empty() and tab.is_visible("The door opens")
  tab.click("3 Larkspur Lane")
  expect is_offered(tab)
}
