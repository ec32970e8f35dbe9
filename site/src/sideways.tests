// A phone on its side.
import test_tabs { BoundingBox, css, wait }
import ./device { Device, open_device }
import ./fixtures { first_answer, longest_hint_at_bottom, longest_hint_at_top, longest_status }
import ./player { SilentSpeaker, fill, put, shown, square, status, table_row }
import ./speaker { Speaker }

with test_tabs, Speaker = SilentSpeaker {}

fn is_within(box: BoundingBox, outer: BoundingBox) -> Bool {
  box.y >= outer.y - 0.5 and box.y + box.height <= outer.y + outer.height + 0.5
}

// Only a hint's list may scroll, so its sentences and its buttons are always there.
fn expect_whole_hint(phone: Device) {
  phone.expect_in_sight_with_dock([css(".hint"), css(".hinted")])
  card = phone.tab.bounding_box(css(".hint"))
  expect phone.tab.bounding_boxes(css(".hint > *")).all(part => is_within(part, card))
}

fn ask_for_whole_hint(phone: Device) {
  for label in ["Hint", "Show me"] {
    phone.click_in_sight(label)
    expect_whole_hint(phone)
  }
}

// Scrolls the box to each of its items in turn, with these in sight all the while.
fn read_through(phone: Device, box: Str, items: Str, beside: [Text]) {
  tab = phone.tab
  for at in 0..tab.count(items) {
    tab.scroll_by(box, 0.0, tab.bounding_boxes(items)[at].y - tab.bounding_box(box).y)
    expect is_within(tab.bounding_boxes(items)[at], tab.bounding_box(box))
    phone.expect_in_sight_with_dock(beside)
  }
}

test "a door opens ready to play, and a far row is played without scrolling back" {
  phone = open_device("/?door=echo-26", each((667, 375), (844, 390)))
  phone.expect_in_sight_with_dock([table_row(1), table_row(2), table_row(3)])
  for target in [square(2, 1), "Chime 2"] { phone.click_in_sight(target) }
  phone.scroll_to(table_row(10), 200.0)
  for target in [square(10, 1), "Chime 2"] { phone.click_in_sight(target) }
  expect shown(phone.tab) == "12345 2.... ..1.3 ...5. 4.... ...1. 4.3.. ..... ..... 2.... 12345"
  expect status(phone.tab) == "36 chimes to place."
  phone.expect_in_sight_with_dock([table_row(10)])
}

test "every hint of a long door is in sight with its row, and then the way to the next door is" {
  set_time_limit(240s)
  phone = open_device("/?door=belfry-7", each((844, 390), (640, 360)))
  phone.click_in_sight("Hint")
  expect phone.tab.texts(css(".hint p")) == ["Look at row 2. Where can chime 3 get to?"]
  phone.expect_in_sight_with_dock([css(".hint"), table_row(2)])
  phone.click_in_sight("Close the hint")
  while phone.tab.is_enabled("Hint") {
    ask_for_whole_hint(phone)
    phone.click_in_sight("Fill it in")
  }

  wait(1s)
  phone.expect_in_sight_with_dock(["On to 8 Belfry Close"])
}

test "on the smallest screen, seven tunes can be read while their row stays in sight" {
  set_time_limit(120s)
  phone = open_device(longest_hint_at_top.address, (640, 360))
  fill(phone.tab, longest_hint_at_top.table)
  ask_for_whole_hint(phone)
  expect phone.tab.count(css(".hint li")) == 7
  read_through(phone, css(".hint ul"), css(".hint li"), [table_row(2), "Fill it in"])

  // A swipe that runs past the end of the list doesn't go on to scroll the table.
  for _ in 0..2 { phone.tab.scroll_by(css(".hint ul"), 0.0, 1000.0) }
  expect_whole_hint(phone)
  phone.click_in_sight("Fill it in")
  expect shown(phone.tab).starts_with("12345 13254")
}

// The corners of the range, and each side of the width where upright phones end and tablets begin.
const sizes = [(640, 360), (640, 430), (752, 360), (753, 360), (932, 360), (932, 430)]

test "at any size, every row is big enough, and is in sight with the chimes wherever it's put" {
  set_time_limit(240s)
  var phone = open_device(longest_status.address, sizes[0])
  fill(phone.tab, longest_status.table)
  expect status(phone.tab).size > 90
  for size in sizes {
    phone.resize(size)
    phone.scroll_to(css(".page"), 0.0)
    phone.expect_in_sight_with_dock([table_row(1), table_row(2), table_row(3)])
    expect phone.tab.bounding_boxes(css(".square")).all(it => min(it.width, it.height) >= 40.0)
    for number in 1..=13 {
      for y in [1.0, F64(phone.height) - phone.tab.bounding_box(table_row(number)).height - 1.0] {
        phone.scroll_to(table_row(number), y)
        phone.expect_in_sight_with_dock([table_row(number), css(".clues")])
      }
    }
  }
}

test "at any size, the longest hints are in sight with their rows, however the page was scrolled" {
  set_time_limit(240s)
  longest = each(longest_hint_at_top, longest_hint_at_bottom)
  var phone = open_device(longest.address, sizes[0])
  fill(phone.tab, longest.table)
  for size in sizes {
    phone.resize(size)
    for y in [0.0, -3000.0] {
      phone.scroll_to(css(".page"), y)
      ask_for_whole_hint(phone)
      expect phone.tab.count(css(".hint li")) == 7 and phone.tab.count(css(".hint p .disc")) == 5
      read_through(phone, css(".hint ul"), css(".hint li"), [css(".hinted"), "Fill it in"])
      phone.click_in_sight("Close the hint")
    }
  }
}

test "a mistake in any row is in sight with the hint" {
  set_time_limit(120s)
  phone = open_device("/?door=belfry-2", sizes[0])
  for number in 2..=12 {
    put(phone.tab, number, if number == 11 { 2 } else { 3 }, 5)
    phone.scroll_to(css(".page"), if number < 7 { -3000.0 } else { 0.0 })
    ask_for_whole_hint(phone)
    expect phone.tab.texts(css(".hinted .row-number")) == ["{number}"]
    phone.click_in_sight("Take it out")
  }
}

test "a hint stays in sight with its row when the phone is turned, either way" {
  set_time_limit(120s)
  var phone = open_device("/?door=belfry-2", (360, 640))
  put(phone.tab, each(2, 7, 12), 3, 5)
  ask_for_whole_hint(phone)
  for size in [(640, 360), (360, 640), (932, 430), (430, 932), (932, 430)] {
    phone.resize(size)
    expect_whole_hint(phone)
  }

  // A browser's bars come and go as the player scrolls, and that isn't a turn.
  phone.scroll_to(css(".page"), -3000.0)
  before = phone.tab.bounding_box(table_row(1))
  phone.resize((932, 380))
  expect phone.tab.bounding_box(table_row(1)) == before
}

// Scrolls to each clue, which has to come clear of any hint or welcome.
fn read_clues(phone: Device) {
  tab = phone.tab
  for at in 1..=tab.count(css(".clues li")) {
    clue = css(".clues li:nth-child({at})")
    phone.scroll_to(css(".clues"), 1.0)
    tab.scroll_by(css(".clues"), 0.0, tab.bounding_box(clue).y - 20.0)
    phone.expect_in_sight_with_dock([clue])
    box = tab.bounding_box(clue)
    expect ["#hint", ".welcome"].all(
      part => not tab.is_visible(css(part)) or not box.overlaps(tab.bounding_box(css(part)))
    )
  }
}

test "the clues, the rules and the streets can be reached, with a hint up or without" {
  set_time_limit(120s)
  phone = open_device(longest_hint_at_bottom.address, each((640, 360), (932, 430)))
  fill(phone.tab, longest_hint_at_bottom.table)
  read_clues(phone)
  for label in ["Hint", "Show me"] {
    phone.click_in_sight(label)
    read_clues(phone)
  }

  phone.scroll_to(css(".rules"), 1.0)
  phone.expect_in_sight_with_dock([css(".rules"), css(".hint")])
  phone.scroll_to(css(".page"), 0.0)
  phone.click_in_sight("Choose a door")
  phone.click_in_sight(css("[role=tab]:nth-child(1)"))
  phone.scroll_to(css(".page"), -3000.0)

  // The page scrolls by whole pixels, so a fraction of one at its very end stays out of sight.
  last = phone.tab.bounding_box("30 Larkspur Lane")
  expect last.y >= 0.0 and last.y + last.height < F64(phone.height + 1)
  phone.tab.click("30 Larkspur Lane")
  phone.expect_in_sight_with_dock([table_row(1), table_row(2), table_row(3), css(".clue")])
}

test "the next door's clues start at their top, wherever the last door's were left" {
  phone = open_device("/?door=belfry-10", sizes[0])
  top = phone.tab.bounding_box(css(".clues h2")).y
  phone.tab.scroll_by(css(".clues"), 0.0, 1000.0)
  expect phone.tab.bounding_box(css(".clues h2")).y < top
  phone.tab.click("11 Belfry Close")
  expect phone.tab.bounding_box(css(".clues h2")).y == top
}

test "at any size, solving a door by hand shows the way to the next, and the clues can be reached" {
  set_time_limit(120s)
  var phone = open_device("/?door=larkspur-1", sizes[0])
  fill(phone.tab, first_answer)
  wait(1s)
  for size in sizes {
    phone.resize(size)
    phone.expect_in_sight_with_dock([css(".welcome")])
    read_clues(phone)
  }

  phone.click_in_sight("On to 2 Larkspur Lane")
  phone.expect_in_sight_with_dock([table_row(1), table_row(2), table_row(3)])
}

test "notices cover neither the table nor the chimes, and give way to a hint" {
  set_time_limit(120s)
  phone = open_device("/?door=larkspur-1", each((640, 360), (932, 430)))
  phone.tab.store(:local, "progress", "damaged")
  phone.tab.reload()
  for label in ["Chime 2", "Start over"] { phone.click_in_sight(label) }
  wait(1s)
  expect phone.tab.texts(css(".toast")).size == 2
  phone.expect_in_sight_with_dock([table_row(1), table_row(2), table_row(3), css(".toast")])
  ask_for_whole_hint(phone)
  expect not phone.tab.is_visible(css(".toast"))
}
