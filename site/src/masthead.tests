// The buttons at the top, where there's little room for them.
import test_tabs { BrowserTab, css, open_blank_tab, role }
import ./player { SilentSpeaker, expect_in_sight }
import ./speaker { Speaker }

with test_tabs, Speaker = SilentSpeaker {}

// Each is whole on the screen, and clear of the title, the others and the page's right half.
fn expect_whole_buttons(tab: BrowserTab, width: Int, height: Int) {
  buttons = css(".masthead :is(a, button)")
  expect tab.count(buttons) == 5
  expect_in_sight(tab, width, height, [css("h1"), buttons])
  expect tab.bounding_boxes(buttons)
    .all(box => box.x + box.width <= tab.bounding_box(css(".aids")).x)
  expect not tab.overflows_horizontally(css("html"))
}

test "on a small phone, every button is whole, and a tap opens How to play" {
  (width, height) = each((568, 320), (560, 320), (640, 360))
  tab = open_blank_tab()
  tab.add_touch_screen()
  tab.resize(width, height)
  tab.visit(each("/?door=larkspur-1", "/?door=draft"))
  expect_whole_buttons(tab, width, height)
  help = tab.bounding_box("How to play")
  tab.finger_down("How to play", help.width / 2.0, help.height / 2.0)
  tab.finger_up()
  expect tab.is_visible(role(:dialog, "How to play"))
}

test "they're whole at every width of the sideways layout, with a finger or a mouse" {
  set_time_limit(120s)
  tab = open_blank_tab()
  if each(true, false) { tab.add_touch_screen() }
  tab.visit("/")
  for width in 560..=992 by 8 {
    height = if width % 16 == 0 { 320 } else { 480 }
    tab.resize(width, height)
    expect_whole_buttons(tab, width, height)

    // The link is the one button with words, which mustn't spill out of it.
    expect not tab.overflows_horizontally("Set a door")
  }
}

test "they fit the narrowest upright phone too" {
  tab = open_blank_tab()
  tab.add_touch_screen()
  tab.resize(320, 568)
  tab.visit("/")
  expect_in_sight(tab, 320, 568, [css("h1"), css(".masthead :is(a, button)")])
  expect not tab.overflows_horizontally(css("html"))
}
