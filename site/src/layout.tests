import test_tabs { css, open_tab, wait }
import ./player { SilentSpeaker, square }
import ./speaker { Speaker }

with test_tabs, Speaker = SilentSpeaker {}

test "the longest table fits the width of any screen, with the chimes in view" {
  set_time_limit(120s)
  (width, height) = each((320, 600), (390, 800), (768, 1024), (1024, 768), (1440, 900))
  tab = open_tab("/?door=belfry-2")
  tab.resize(width, height)
  expect not tab.overflows_horizontally(css("html"))
  chimes = tab.bounding_box(css(".chimes"))
  expect chimes.y >= 0.0 and chimes.y + chimes.height <= F64(height)

  // The braid is drawn apart from the squares, so it has to cover them exactly.
  braid = tab.bounding_box(css(".braid"))
  (first, last) = (tab.bounding_box(square(1, 1)), tab.bounding_box(square(13, 5)))
  misses = [
    braid.x - first.x,
    braid.y - first.y,
    braid.x + braid.width - last.x - last.width,
    braid.y + braid.height - last.y - last.height,
  ]
  expect misses.all(miss => miss.abs() < 1.0)
}

test "on a phone, a hint comes into view above the chimes" {
  tab = open_tab("/?door=belfry-2")
  tab.resize(390, 800)
  tab.click("Hint")
  tab.click("Show me")
  hint = tab.bounding_box(css(".hint"))
  expect hint.y >= 0.0 and hint.y + hint.height <= tab.bounding_box(css(".dock")).y
}

test "on a phone, the way to the next door comes into view when a hint finishes the table" {
  set_time_limit(120s)
  tab = open_tab("/")
  tab.resize(390, 700)
  while tab.is_enabled("Hint") {
    for label in ["Hint", "Show me", "Fill it in"] { tab.click(label) }
  }

  wait(1s)
  link = tab.bounding_box("On to 2 Larkspur Lane")
  expect link.y >= 0.0 and link.y + link.height <= tab.bounding_box(css(".dock")).y
  expect tab.is_focused(css("#welcome"))
}

test "on a phone, the notice that points to Undo doesn't cover it" {
  tab = open_tab("/")
  tab.resize(390, 800)
  tab.press("2")
  tab.click("Start over")
  wait(1s)
  expect not tab.bounding_box(css(".toast")).overlaps(tab.bounding_box(css(".dock")))
}
