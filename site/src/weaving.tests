import test_tabs { BrowserTab, css, open_blank_tab, open_tab }
import ./device { open_device }
import ./fixtures { first_givens, one_placed }
import ./player { SilentSpeaker, put, shown, square }
import ./speaker { Speaker }

with test_tabs, Speaker = SilentSpeaker {}

fn move_to(tab: BrowserTab, row: Int, place: Int) {
  box = tab.bounding_box(square(row, place))
  tab.point_at(square(row, place), box.width / 2.0, box.height / 2.0)
}

// Presses on the first square, and passes over the others without letting go.
fn pull(tab: BrowserTab, path: [(Int, Int)]) {
  for step, (row, place) in path {
    move_to(tab, row, place)
    if step == 0 { tab.pointer_down() }
  }
}

test "a drag lays a thread, which is one step of Undo" {
  tab = open_tab("/")
  pull(tab, [(1, 2), (2, 1), (3, 2), (4, 1)])
  tab.pointer_up()
  move_to(tab, 6, 1)
  expect shown(tab) == "12345 21..5 12.5. 2...3 .2... .1.4. 12345"
  tab.click("Undo")
  expect shown(tab) == first_givens
}

test "a drag can change its mind within a row, and passes over chimes that are there" {
  tab = open_tab("/")
  pull(tab, [(3, 4), (2, 4), (3, 4), (4, 3), (4, 4), (4, 5), (5, 5)])
  tab.pointer_up()
  expect shown(tab) == "12345 .1..5 1..5. ...53 .2..5 .1.4. 12345"
}

test "a drag from an empty spot, or off the table, places nothing" {
  tab = open_tab("/")
  pull(tab, [(4, 2), (4, 3)])
  tab.pointer_up()
  pull(tab, [(7, 1)])
  tab.point_at(css("h1"), 5.0, 5.0)
  tab.pointer_up()
  move_to(tab, 5, 1)
  expect shown(tab) == first_givens
}

test "Undo in the middle of a drag leaves the rest of it to be undone too" {
  tab = open_tab("/")
  pull(tab, [(1, 2), (2, 1)])
  tab.press("ctrl+z")
  move_to(tab, 3, 2)
  tab.pointer_up()
  expect shown(tab) == "12345 .1..5 12.5. ....3 .2... .1.4. 12345"
  tab.click("Undo")
  expect shown(tab) == first_givens
}

test "a finger lays a thread, and keeps what it laid if it's interrupted" {
  tab = open_blank_tab()
  tab.add_touch_screen()
  tab.visit("/")
  box = tab.bounding_box(square(1, 2))
  tab.finger_down(square(1, 2), box.width / 2.0, box.height / 2.0)
  tab.finger_move(square(2, 1), box.width / 2.0, box.height / 2.0)
  tab.cancel_touch()
  tab.tap(square(3, 2))
  expect shown(tab) == one_placed
  expect tab.attribute(square(3, 2), "aria-selected") == "true"
}

test "a finger that scrolls the page from just above a chime places nothing" {
  tab = open_device("/", (390, 640), has_touch: true).tab
  box = tab.bounding_box(square(4, 5))
  tab.finger_down(square(4, 5), box.width / 2.0, 3.0)
  tab.finger_move(square(4, 5), box.width / 2.0, -150.0)

  // A busy Chromium loses part of a slide, so this one goes on to the top of the screen.
  dock = tab.bounding_box(css(".dock"))
  tab.finger_move(css(".dock"), box.x + box.width / 2.0 - dock.x, 10.0 - dock.y)
  tab.finger_up()
  expect tab.bounding_box(square(4, 5)).y < box.y - 100.0
  expect shown(tab) == first_givens
}

// The chime has a gap on every side. `out` is how far from its middle the swipe starts, in squares.
test "a swipe in any direction lays a thread just when it starts on the chime" {
  set_time_limit(120s)
  tab = open_device("/", (390, 640), has_touch: true).tab
  put(tab, 4, 3, 4)
  before = shown(tab)
  for (across, down) in [(0.0, -1.0), (0.0, 1.0), (-1.0, 0.0), (1.0, 0.0)] {
    for (out, is_on_chime) in [(0.0, true), (0.22, true), (0.35, false), (0.47, false)] {
      tab.scroll_by(css(".page"), 0.0, -3000.0)
      box = tab.bounding_box(square(4, 3))
      (x, y) = (box.width * (0.5 + across * out), box.height * (0.5 + down * out))
      tab.finger_down(square(4, 3), x, y)
      tab.finger_move(square(4, 3), x + across * 160.0, y + down * 160.0)
      tab.finger_up()
      expect (shown(tab) != before) == is_on_chime
      if is_on_chime { tab.click("Undo") }
    }
  }
}

test "a drag lays a thread in the draft too" {
  tab = open_tab("/?door=draft")
  pull(tab, [(1, 2), (2, 1), (3, 2)])
  tab.pointer_up()
  expect shown(tab) == "12345 2.... .2... ..... ..... ..... 12345"
}
