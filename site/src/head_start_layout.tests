// A head start by keys, and on small screens.
import test_tabs { css, wait }
import ./device { open_device }
import ./fixtures { longest_status }
import ./player { SilentSpeaker, fill, shown, square, status, table_row }
import ./speaker { Speaker }

with test_tabs, Speaker = SilentSpeaker {}

test "on a phone held either way, keys take a head start, see its row, and type in a gap" {
  set_time_limit(120s)
  device = open_device("/?door=market-1", each((360, 640), (640, 360)))
  tab = device.tab
  device.expect_in_sight_with_dock(["Head start"])
  for _ in 0..40 {
    if not tab.is_focused("Head start") { tab.press("tab") }
  }

  tab.press(each("enter", "space"))
  expect tab.texts(css(".head-start")) == ["Head start: row 5 is given."]
  device.expect_in_sight_with_dock([table_row(5), square(4, 2), css(".head-start")])
  tab.press("1")
  expect shown(tab) == "12345 ...3. ..... 41.2. 41253 ..... .2..3 .1... 12345"
  device.expect_in_sight_with_dock([table_row(5), square(4, 2), css(".head-start")])
}

test "the row and the picked gap come into sight, however the page was scrolled" {
  set_time_limit(240s)
  (door, number) = each(("belfry-7", 7), ("echo-12", 3))
  device =
    open_device("/?door={door}", each((360, 640), (390, 800), (640, 360), (932, 430), (1280, 500)))
  for scroll in [-3000.0, 3000.0] {
    device.tab.scroll_by(css(".page"), 0.0, scroll)
    device.tab.click("Head start")
    sights = [table_row(number), css(".square[aria-selected=true]")]
    device.expect_in_sight(sights)
    dock = device.tab.bounding_box(css(".dock"))
    expect sights.all(sight => not device.tab.bounding_box(sight).overlaps(dock))
    device.tab.press("ctrl+z")
  }
}

test "the table, the chimes and the tools stay put as the offer goes" {
  set_time_limit(120s)
  device = open_device("/?door=market-1", each((360, 640), (640, 360), (768, 1024), (1280, 800)))
  parts = [css(".board"), css(".chimes"), css(".tools")]
  before = parts.map(part => device.tab.bounding_box(part))
  device.tab.press("1")
  expect not device.tab.is_visible("Head start")
  expect parts.map(part => device.tab.bounding_box(part)) == before
}

// Two of these hints are as long as any, with seven tunes and five chimes to place.
test "on a small phone, every hint is in sight with its row, and the head start's name" {
  set_time_limit(240s)
  device = open_device("/?door=belfry-10", each((360, 640), (640, 360)))
  tab = device.tab
  for label in ["Hint", "Show me"] { tab.click(label) }
  device.expect_in_sight_with_dock([css(".hint"), css(".hinted"), "Head start"])
  tab.click("Head start")
  while tab.is_enabled("Hint") {
    for label in ["Hint", "Show me"] { tab.click(label) }
    device.expect_in_sight_with_dock([css(".hint"), css(".hinted"), css(".head-start")])
    tab.click("Fill it in")
  }

  wait(1s)
  device.expect_in_sight_with_dock(["On to 11 Belfry Close", css(".head-start")])
}

test "on a small phone, the longest status has room beside the head start's name" {
  set_time_limit(120s)
  device = open_device(longest_status.address, each((360, 640), (640, 360)))
  tab = device.tab
  tab.click("Head start")
  fill(tab, longest_status.table)
  expect status(tab).size > 90
  tab.click(square(1, 1))
  for number in 2..=13 {
    tab.press("down")
    box = tab.bounding_box(square(number, 1))
    expect not box.overlaps(tab.bounding_box(css(".dock")))
  }

  device.expect_in_sight_with_dock([css(".head-start")])
  if device.width > device.height {
    device.expect_in_sight_with_dock([css(".clues"), css(".head-start")])
  }
}
