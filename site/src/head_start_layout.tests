// A head start by keys, and on small screens.
import test_tabs { BrowserTab, css, open_blank_tab, wait }
import ./player { SilentSpeaker, expect_in_sight, fill, shown, square, status }
import ./speaker { Speaker }

with test_tabs, Speaker = SilentSpeaker {}

data Screen { tab: BrowserTab, width: Int, height: Int }

fn open_screen(door: Str, size: (Int, Int)) -> Screen {
  (width, height) = size
  tab = open_blank_tab()
  tab.resize(width, height)
  tab.visit("/?door={door}")
  Screen { tab, width, height }
}

fn row(number: Int) -> Text { css("#row-{number - 1}") }

// These are in sight with the chimes, the tools and the status line, and none overlaps another.
fn Screen.expect_sight_of(self, targets: [Text]) {
  dock = [css(".hanger"), css(".tools button"), css(".standing")]
  expect_in_sight(@tab, @width, @height, targets + dock)
  expect not @tab.overflows_horizontally(css("html"))
}

test "on a phone held either way, keys take a head start, see its row, and type in a gap" {
  set_time_limit(120s)
  screen = open_screen("market-1", each((360, 640), (640, 360)))
  tab = screen.tab
  screen.expect_sight_of(["Head start"])
  for _ in 0..40 {
    if not tab.is_focused("Head start") { tab.press("tab") }
  }

  tab.press(each("enter", "space"))
  expect tab.texts(css(".head-start")) == ["Head start: row 5 is given."]
  screen.expect_sight_of([row(5), square(4, 2), css(".head-start")])
  tab.press("1")
  expect shown(tab) == "12345 ...3. ..... 41.2. 41253 ..... .2..3 .1... 12345"
  screen.expect_sight_of([row(5), square(4, 2), css(".head-start")])
}

test "the row and the picked gap come into sight, however the page was scrolled" {
  set_time_limit(240s)
  (door, number) = each(("belfry-7", 7), ("echo-12", 3))
  screen = open_screen(door, each((360, 640), (390, 800), (640, 360), (932, 430), (1280, 500)))
  for scroll in [-3000.0, 3000.0] {
    screen.tab.scroll_by(css(".page"), 0.0, scroll)
    screen.tab.click("Head start")
    sights = [row(number), css(".square[aria-selected=true]")]
    expect_in_sight(screen.tab, screen.width, screen.height, sights)
    dock = screen.tab.bounding_box(css(".dock"))
    expect sights.all(sight => not screen.tab.bounding_box(sight).overlaps(dock))
    screen.tab.press("ctrl+z")
  }
}

test "the table, the chimes and the tools stay put as the offer goes" {
  set_time_limit(120s)
  screen = open_screen("market-1", each((360, 640), (640, 360), (768, 1024), (1280, 800)))
  parts = [css(".board"), css(".chimes"), css(".tools")]
  before = parts.map(part => screen.tab.bounding_box(part))
  screen.tab.press("1")
  expect not screen.tab.is_visible("Head start")
  expect parts.map(part => screen.tab.bounding_box(part)) == before
}

// Two of these hints are as long as any, with seven tunes and five chimes to place.
test "on a small phone, every hint is in sight with its row, and the head start's name" {
  set_time_limit(240s)
  screen = open_screen("belfry-10", each((360, 640), (640, 360)))
  tab = screen.tab
  for label in ["Hint", "Show me"] { tab.click(label) }
  screen.expect_sight_of([css(".hint"), css(".hinted"), "Head start"])
  tab.click("Head start")
  while tab.is_enabled("Hint") {
    for label in ["Hint", "Show me"] { tab.click(label) }
    screen.expect_sight_of([css(".hint"), css(".hinted"), css(".head-start")])
    tab.click("Fill it in")
  }

  wait(1s)
  screen.expect_sight_of(["On to 11 Belfry Close", css(".head-start")])
}

test "on a small phone, the longest status has room beside the head start's name" {
  set_time_limit(120s)
  screen = open_screen("belfry-7", each((360, 640), (640, 360)))
  tab = screen.tab
  tab.click("Head start")
  fill(tab, "12345 ..24. ..... ..... 1.... ..... ..... ..... ..... 5.2.. 52... ..... 12345")
  expect status(tab).size > 90
  tab.click(square(1, 1))
  for number in 2..=13 {
    tab.press("down")
    box = tab.bounding_box(square(number, 1))
    expect not box.overlaps(tab.bounding_box(css(".dock")))
  }

  screen.expect_sight_of([css(".head-start")])
  if screen.width > screen.height { screen.expect_sight_of([css(".clues"), css(".head-start")]) }
}
