// Screens of any size, and an upright phone above all.
import test_tabs { css, wait }
import ./device { Device, open_device }
import ./fixtures { four_tunes, longest_hint_at_bottom, longest_hint_at_top }
import ./player { SilentSpeaker, fill, follow_every_hint, put, shown, square }
import ./speaker { Speaker }

with test_tabs, Speaker = SilentSpeaker {}

test "the longest table fits the width of any screen, with the chimes in view" {
  set_time_limit(120s)
  size = each((320, 600), (390, 800), (768, 1024), (1024, 768), (1440, 900))
  device = open_device("/?door=belfry-2", size)
  tab = device.tab
  expect not tab.overflows_horizontally(css("html"))
  chimes = tab.bounding_box(css(".chimes"))
  expect chimes.y >= 0.0 and chimes.y + chimes.height <= F64(device.height)

  // The braid is drawn apart from the squares, so it has to cover them exactly.
  braid = tab.bounding_box(css(".braid"))
  (first, last) = (tab.bounding_box(square(1, 1)), tab.bounding_box(square(13, 5)))
  misses = [
    braid.x - first.x,
    braid.y - first.y,
    braid.x + braid.width - last.x - last.width,
    braid.y + braid.height - last.y - last.height,
  ]
  expect misses.all(miss => miss.abs() < 1.0)
}

test "on a phone, a hint comes into view above the chimes" {
  tab = open_device("/?door=belfry-2", (390, 800)).tab
  tab.click("Hint")
  tab.click("Show me")
  hint = tab.bounding_box(css(".hint"))
  expect hint.y >= 0.0 and hint.y + hint.height <= tab.bounding_box(css(".dock")).y
}

// The hint, its row and the dock with the chimes and tools are each whole on the screen, and apart.
fn expect_hint_in_sight(phone: Device) {
  phone.expect_in_sight([css(".hint"), css(".hinted"), css(".dock")])
}

test "on a phone, a hint's row is in sight, and a chime can be placed in it" {
  phone = open_device("/?door=belfry-7", (390, 800))
  tab = phone.tab
  tab.click("Hint")
  expect tab.texts(css(".hint p")) == ["Look at row 2. Where can chime 3 get to?"]
  expect tab.texts(css(".hinted .row-number")) == ["2"]
  expect_hint_in_sight(phone)
  tab.click("Show me")
  expect tab.texts(css(".hint p"))[1] == "So chime 3 is second."
  expect_hint_in_sight(phone)
  put(tab, 2, 2, 3)
  expect shown(tab)[7] == '3' and tab.count(css(".hint")) == 0
}

test "on a small phone, a list of tunes is in sight with its row" {
  set_time_limit(120s)
  phone = open_device(four_tunes.address, (360, 640))
  tab = phone.tab
  fill(tab, four_tunes.table)
  tab.click("Hint")
  tab.click("Show me")
  expect tab.texts(css(".hinted .row-number")) == ["8"]
  expect tab.count(css(".hint li")) == 4 and tab.is_visible("Fill it in")
  expect_hint_in_sight(phone)

  // They stay there while the player works on the row, even once the dock has a fault to tell of.
  put(tab, 8, 1, 2)
  put(tab, 8, 2, 5)
  tab.focus("Chime 1")
  expect shown(tab).contains("42315 25...")
  expect_hint_in_sight(phone)
}

test "on a small phone, a mistake's row is in sight with the hint" {
  phone = open_device("/?door=belfry-7", (360, 640))
  tab = phone.tab
  put(tab, 3, 5, 5)
  tab.click("Hint")
  expect tab.texts(css(".hint p")) == ["One of your chimes in row 3 isn't in the answer."]
  expect tab.texts(css(".hinted .row-number")) == ["3"]
  expect_hint_in_sight(phone)
  tab.click("Show me")
  expect_hint_in_sight(phone)
}

fn ask_in_sight(phone: Device) {
  for label in ["Hint", "Show me"] {
    phone.tab.click(label)
    expect_hint_in_sight(phone)
  }
}

test "on a phone, every hint of a long door is in sight with its row" {
  set_time_limit(240s)
  phone = open_device("/?door=belfry-7", each((360, 640), (390, 800)))
  tab = phone.tab
  while tab.is_enabled("Hint") {
    ask_in_sight(phone)
    tab.click("Fill it in")
  }
}

test "on any upright phone, the longest hints are in sight with their rows" {
  set_time_limit(240s)
  longest = each(longest_hint_at_top, longest_hint_at_bottom)
  var phone = open_device(longest.address, (360, 640))
  tab = phone.tab
  fill(tab, longest.table)
  for size in [(360, 640), (375, 667), (360, 800), (412, 915), (600, 640), (744, 1133)] {
    phone.resize(size)
    for scroll in [-3000.0, 3000.0] {
      tab.scroll_by(css(".page"), 0.0, scroll)
      ask_in_sight(phone)
      expect tab.count(css(".hint li")) == 7 and tab.count(css(".hint p .disc")) == 5
      tab.click("Close the hint")
    }
  }
}

test "on a small phone, a mistake in any row is in sight with the hint" {
  set_time_limit(120s)
  phone = open_device("/?door=belfry-2", (360, 640))
  tab = phone.tab

  // Each of these is wrong, and most break a rule, which gives the dock more to say.
  for row in 2..=12 {
    put(tab, row, if row == 11 { 2 } else { 3 }, 5)
    ask_in_sight(phone)
    expect tab.texts(css(".hinted .row-number")) == ["{row}"]
    tab.click("Take it out")
  }
}

test "on a phone, a notice doesn't cover a hint" {
  phone = open_device("/", (360, 640))
  tab = phone.tab
  tab.press("2")
  tab.click("Start over")
  wait(1s)
  expect tab.is_visible(css(".toast"))
  ask_in_sight(phone)
  expect not tab.is_visible(css(".toast"))
}

test "on a phone, the arrows don't take the selection behind a hint" {
  phone = open_device("/?door=belfry-7", (360, 640))
  tab = phone.tab
  ask_in_sight(phone)
  for row in 3..=13 {
    tab.press("down")
    selected = tab.bounding_box(square(row, 1))
    expect selected.y > -1.0 and selected.y + selected.height <= tab.bounding_box(css(".hint")).y
  }
}

test "on a phone, the way to the next door comes into view when a hint finishes the table" {
  set_time_limit(120s)
  tab = open_device("/", (390, 700)).tab
  follow_every_hint(tab)
  wait(1s)
  link = tab.bounding_box("On to 2 Larkspur Lane")
  expect link.y >= 0.0 and link.y + link.height <= tab.bounding_box(css(".dock")).y
  expect tab.is_focused(css("#welcome"))
}

test "on a phone, the notice that points to Undo doesn't cover it" {
  tab = open_device("/", (390, 800)).tab
  tab.press("2")
  tab.click("Start over")
  wait(1s)
  expect not tab.bounding_box(css(".toast")).overlaps(tab.bounding_box(css(".dock")))
}
