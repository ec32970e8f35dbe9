// What layout tests do and check, on a screen of a known size.
import test_tabs { BrowserTab, css, open_blank_tab, wait }

pub data Device { tab: BrowserTab, width: Int, height: Int }

pub fn open_device(address: Str, size: (Int, Int), has_touch: Bool = false) -> Device {
  (width, height) = size
  tab = open_blank_tab()
  if has_touch { tab.add_touch_screen() }
  tab.resize(width, height)
  tab.visit(address)
  Device { tab, width, height }
}

pub fn Device.resize(edit self, size: (Int, Int)) {
  (@width, @height) = size
  @tab.resize(@width, @height)
}

// Each of these is whole on the screen, none overlaps another, and the page fits the width.
pub fn Device.expect_in_sight(self, targets: [Text]) {
  boxes = targets.flat_map(target => @tab.bounding_boxes(target))
  for at, box in boxes {
    expect box.x >= 0.0 and box.x + box.width <= F64(@width)
    expect box.y >= 0.0 and box.y + box.height <= F64(@height)
    for other in boxes[..at] { expect not box.overlaps(other) }
  }

  expect not @tab.overflows_horizontally(css("html"))
}

// The same goes for these together with the chimes, the tools and the status line.
pub fn Device.expect_in_sight_with_dock(self, targets: [Text]) {
  @expect_in_sight(targets + [css(".hanger"), css(".tools button"), css(".standing")])
}

// A click would scroll to its target by itself, which a finger doesn't.
pub fn Device.click_in_sight(self, target: Str) {
  @expect_in_sight([target])
  @tab.click(target)
}

// This uses the bare pointer, which never scrolls. It then waits, so that the next press isn't
// taken for the second half of a double one.
pub fn Device.press_and_pause(self, target: Str) {
  @expect_in_sight([target])
  @tab.point_at(target, 10.0, 10.0)
  @tab.pointer_down()
  @tab.pointer_up()
  wait(1s)
}

// Scrolls the page until the top of the target is at `y`, or as near as it goes.
pub fn Device.scroll_to(self, target: Str, y: F64) {
  @tab.scroll_by(css(".page"), 0.0, @tab.bounding_box(target).y - y)
}
