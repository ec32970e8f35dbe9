// The buttons at the top, where there's little room for them.
import test_tabs { css, role }
import ./device { Device, open_device }
import ./player { SilentSpeaker }
import ./speaker { Speaker }

with test_tabs, Speaker = SilentSpeaker {}

// Each is whole on the screen, and clear of the title, the others and the page's right half.
fn expect_whole_buttons(phone: Device) {
  buttons = css(".masthead :is(a, button)")
  expect phone.tab.count(buttons) == 5
  phone.expect_in_sight([css("h1"), buttons])
  right_half = phone.tab.bounding_box(css(".aids"))
  expect phone.tab.bounding_boxes(buttons).all(box => box.x + box.width <= right_half.x)
}

test "on a small phone, every button is whole, and a tap opens How to play" {
  size = each((568, 320), (560, 320), (640, 360))
  phone = open_device(each("/?door=larkspur-1", "/?door=draft"), size, has_touch: true)
  tab = phone.tab
  expect_whole_buttons(phone)
  help = tab.bounding_box("How to play")
  tab.finger_down("How to play", help.width / 2.0, help.height / 2.0)
  tab.finger_up()
  expect tab.is_visible(role(:dialog, "How to play"))
}

test "they're whole at every width of the sideways layout, with a finger or a mouse" {
  set_time_limit(120s)
  var phone = open_device("/", (560, 320), has_touch: each(true, false))
  for width in 560..=992 by 8 {
    phone.resize((width, if width % 16 == 0 { 320 } else { 480 }))
    expect_whole_buttons(phone)

    // The link is the one button with words, which mustn't spill out of it.
    expect not phone.tab.overflows_horizontally("Set a door")
  }
}

test "they fit the narrowest upright phone too" {
  phone = open_device("/", (320, 568), has_touch: true)
  phone.expect_in_sight([css("h1"), css(".masthead :is(a, button)")])
}
