// A phone on its side.
import test_tabs { BoundingBox, BrowserTab, css, open_blank_tab, wait }
import ./player { SilentSpeaker, expect_in_sight, fill, shown, square, status }
import ./speaker { Speaker }

with test_tabs, Speaker = SilentSpeaker {}

data Phone { tab: BrowserTab, width: Int, height: Int }

fn open_phone(door: Str, size: (Int, Int)) -> Phone {
  (width, height) = size
  tab = open_blank_tab()
  tab.resize(width, height)
  tab.visit("/?door={door}")
  Phone { tab, width, height }
}

fn row(number: Int) -> Text { css("#row-{number - 1}") }

// These are in sight with the chimes, the tools and the status line, and none overlaps another.
fn Phone.expect_sight_of(self, targets: [Text]) {
  dock = [css(".hanger"), css(".tools button"), css(".standing")]
  expect_in_sight(@tab, @width, @height, targets + dock)
  expect not @tab.overflows_horizontally(css("html"))
}

// A click would scroll to its target by itself, which a finger doesn't.
fn Phone.press(self, target: Str) {
  expect_in_sight(@tab, @width, @height, [target])
  @tab.click(target)
}

// Scrolls the page until the top of the target is at `y`, or as near as it goes.
fn Phone.scroll_page(self, target: Str, y: F64) {
  @tab.scroll_by(css(".page"), 0.0, @tab.bounding_box(target).y - y)
}

fn is_within(box: BoundingBox, outer: BoundingBox) -> Bool {
  box.y >= outer.y - 0.5 and box.y + box.height <= outer.y + outer.height + 0.5
}

// Only a hint's list may scroll, so its sentences and its buttons are always there.
fn Phone.expect_hint(self) {
  @expect_sight_of([css(".hint"), css(".hinted")])
  card = @tab.bounding_box(css(".hint"))
  expect @tab.bounding_boxes(css(".hint > *")).all(part => is_within(part, card))
}

fn Phone.ask(self) {
  for label in ["Hint", "Show me"] {
    @press(label)
    @expect_hint()
  }
}

// Scrolls the box to each of its items in turn, with these in sight all the while.
fn Phone.read_through(self, box: Str, items: Str, beside: [Text]) {
  for at in 0..@tab.count(items) {
    @tab.scroll_by(box, 0.0, @tab.bounding_boxes(items)[at].y - @tab.bounding_box(box).y)
    expect is_within(@tab.bounding_boxes(items)[at], @tab.bounding_box(box))
    @expect_sight_of(beside)
  }
}

test "a door opens ready to play, and a far row is played without scrolling back" {
  phone = open_phone("echo-26", each((667, 375), (844, 390)))
  phone.expect_sight_of([row(1), row(2), row(3)])
  for target in [square(2, 1), "Chime 2"] { phone.press(target) }
  phone.scroll_page(row(10), 200.0)
  for target in [square(10, 1), "Chime 2"] { phone.press(target) }
  expect shown(phone.tab) == "12345 2.... ..1.3 ...5. 4.... ...1. 4.3.. ..... ..... 2.... 12345"
  expect status(phone.tab) == "36 chimes to place."
  phone.expect_sight_of([row(10)])
}

test "every hint of a long door is in sight with its row, and then the way to the next door is" {
  set_time_limit(240s)
  phone = open_phone("belfry-7", each((844, 390), (640, 360)))
  phone.press("Hint")
  expect phone.tab.texts(css(".hint p")) == ["Look at row 2. Where can chime 3 get to?"]
  phone.expect_sight_of([css(".hint"), row(2)])
  phone.press("Close the hint")
  while phone.tab.is_enabled("Hint") {
    phone.ask()
    phone.press("Fill it in")
  }

  wait(1s)
  phone.expect_sight_of(["On to 8 Belfry Close"])
}

test "on the smallest screen, seven tunes can be read while their row stays in sight" {
  set_time_limit(120s)
  phone = open_phone("market-21", (640, 360))
  fill(phone.tab, "12345 ..... ....5 ..1.5 ....5 32415 23145 21345 12345")
  phone.ask()
  expect phone.tab.count(css(".hint li")) == 7
  phone.read_through(css(".hint ul"), css(".hint li"), [row(2), "Fill it in"])

  // A swipe that runs past the end of the list doesn't go on to scroll the table.
  for _ in 0..2 { phone.tab.scroll_by(css(".hint ul"), 0.0, 1000.0) }
  phone.expect_hint()
  phone.press("Fill it in")
  expect shown(phone.tab).starts_with("12345 13254")
}
