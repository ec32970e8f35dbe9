import sim { always }
import test_tabs { BrowserTab, css, open_tab, role, wait }
import ./fixtures { first_givens, two_placed }
import ./player { SilentSpeaker, fill, miss_save, put, shown }
import ./speaker { Speaker }

with test_tabs, Speaker = SilentSpeaker {}

// The × dismisses it.
const promise = "The table is clear. Undo brings your chimes back, until you leave or reload. ×"

fn notices(tab: BrowserTab) -> List<Text> { tab.texts(css(".toast")) }

fn start_over_with_a_chime() -> BrowserTab {
  tab = open_tab("/")
  put(tab, 2, 1, 2)
  tab.click("Start over")
  tab
}

test "starting over can be undone" {
  tab = open_tab("/")
  expect tab.is_disabled("Start over")
  put(tab, 2, 1, 2)
  put(tab, 3, 2, 2)
  tab.click("Start over")
  expect shown(tab) == first_givens
  tab.click("Undo")
  expect shown(tab) == two_placed
}

test "Start over's notice warns of Undo's limit, goes with Undo, and never shows twice" {
  tab = start_over_with_a_chime()
  expect notices(tab) == [promise] and tab.texts(css(".toast button")) == ["×"]
  tab.click("Undo")
  expect shown(tab).starts_with("12345 21..5") and notices(tab).is_empty()
  tab.click("Start over")
  put(tab, 3, 2, 2)
  tab.click("Start over")
  expect notices(tab) == [promise]
  tab.click("Undo")
  expect shown(tab).starts_with("12345 .1..5 12.5.")
}

test "the notice lasts five seconds, or until there's so much as a note on the table" {
  tab = start_over_with_a_chime()
  wait(4900ms)
  expect notices(tab) == [promise]
  if each(true, false) { wait(101ms) } else { take_step(tab, :note) }
  expect notices(tab).is_empty()
}

test "the notice doesn't follow the player to the next door, or come back with them" {
  tab = start_over_with_a_chime()
  tab.click("2 Larkspur Lane")
  expect notices(tab).is_empty()
  put(tab, 2, 2, 1)
  expect notices(tab).is_empty()
  tab.click("1 Larkspur Lane")
  expect notices(tab).is_empty() and tab.is_disabled("Undo")
}

test "the notice goes when another tab's save ends Undo" {
  other = open_tab("/?door=market-3")
  tab = open_tab("/?door=larkspur-1")
  put(tab, 2, 1, 2)
  tab.click("Start over")
  other.press("1")
  wait(10ms)
  expect tab.is_disabled("Undo") and notices(tab).is_empty()
}

test "there's no notice when Start over is dropped for being out of date" {
  tab = open_tab("/")
  put(tab, 2, 1, 2)
  miss_save(tab, "progress", elsewhere => fill(elsewhere, two_placed))
  tab.click("Start over")
  expect shown(tab) == two_placed and notices(tab).is_empty()
}

type Step =
  | place
  | note
  | undo
  | redo
  | start_over
  | head_start
  | hint
  | pause
  | leave
  | reload
  | other_tab

type Steps = List<Step> where it.size <= 6

fn take_step(tab: BrowserTab, step: Step) {
  match step {
    :place => tab.press("4")
    :note => for key in ["p", "4", "p"] { tab.press(key) }
    :undo => tab.press("ctrl+z")
    :redo => tab.press("ctrl+shift+z")
    :start_over => if tab.is_enabled("Start over") { tab.click("Start over") }
    :head_start => if tab.is_visible(role(:button, "Head start")) { tab.click("Head start") }
    :hint => tab.press("h")
    :pause => wait(2501ms)
    :leave => {
      tab.click("2 Larkspur Lane")
      tab.back()
    }
    :reload => tab.reload()
    :other_tab => {
      other = open_tab("/?door=larkspur-3")
      if other.is_enabled("Start over") { other.click("Start over") } else { other.press("4") }
      other.close()
    }
  }
}

// Every chime and note on the table.
fn work_in(tab: BrowserTab) -> List<Text> { tab.texts(css(".square")) }

test "after any steps, the notice shows just while its promise is new and Undo would keep it" (
  steps: Steps,
) {
  set_time_limit(120s)
  tab = open_tab("/")
  clear = work_in(tab)
  var cleared: List<Text>? = none, pauses = 0
  for step in [Step.place, Step.start_over] + steps {
    before = work_in(tab)
    take_step(tab, step)
    if step == :start_over and before != clear { (cleared, pauses) = (some(before), 0) }
    if step == :pause { pauses += 1 }
    if work_in(tab) != clear or tab.is_disabled("Undo") or pauses == 2 { cleared = none }
    expect tab.count(css(".toast")) == if cleared is none { 0 } else { 1 }
  }

  if cleared is some(work) {
    tab.click("Undo")
    expect work_in(tab) == work
  }
}

test "after a missed save, there's a notice only if Undo would bring the work back" {
  tab = open_tab("/")
  put(tab, 2, 1, 2)
  missed = each("nothing", "Start over", "Chime 4", "2 Larkspur Lane")
  miss_save(tab, "progress", elsewhere => {
    put(elsewhere, 2, 1, 2)
    if missed != "nothing" { elsewhere.click(missed) }
    if missed == "2 Larkspur Lane" { elsewhere.press("1") }
  })

  // It mustn't show for even a moment, or a screen reader would say it.
  always(() => notices(tab).is_empty() or tab.is_enabled("Undo"), () => tab.click("Start over"))
  expect notices(tab).size == if missed == "nothing" { 1 } else { 0 }
}
