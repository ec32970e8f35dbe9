// Setting a door on a phone, held either way.
import test_tabs { BrowserTab, css, open_blank_tab, role, wait }
import ./player {
  SilentSpeaker, choose_rows, chosen, expect_in_sight, fill, link_for, shown, square, verdict,
}
import ./rules/clue { possible_clues }
import ./rules/samples { tunes }
import ./speaker { Speaker }

with test_tabs, Speaker = SilentSpeaker {}

data Phone { tab: BrowserTab, width: Int, height: Int }

fn open_phone(address: Str, size: (Int, Int)) -> Phone {
  (width, height) = size
  tab = open_blank_tab()
  tab.resize(width, height)
  tab.visit(address)
  Phone { tab, width, height }
}

fn Phone.expect_sight_of(self, targets: [Text]) {
  expect_in_sight(@tab, @width, @height, targets)
  expect not @tab.overflows_horizontally(css("html"))
}

// A click would scroll to its target by itself, which a finger doesn't.
fn Phone.press(self, target: Str) {
  @expect_sight_of([target])
  @tab.point_at(target, 10.0, 10.0)
  @tab.pointer_down()
  @tab.pointer_up()
  wait(1s)
}

fn Phone.scroll_to(self, target: Str) {
  @tab.scroll_by(css(".page"), 0.0, @tab.bounding_box(target).y - 100.0)
}

// The spot doesn't move, and the verdict is in sight with it.
fn Phone.toggle(self, row: Int, place: Int) {
  spot = square(row, place)
  @scroll_to(spot)
  before = @tab.bounding_box(spot)
  @press(spot)
  expect @tab.bounding_box(spot) == before
  @expect_sight_of([spot, css(".verdict"), css(".advice"), css(".moves > button")])
}

test "each verdict is in sight with the spot that was just pressed" {
  set_time_limit(240s)
  phone = open_phone("/", each((360, 640), (640, 360)))
  phone.press("Set a door")
  choose_rows(phone.tab, 6)
  fill(phone.tab, "12345 21435 21453 12435 21345 12345")
  phone.press("Choose the clues")
  for (row, place) in [(2, 5), (3, 2), (4, 1), (4, 5)] { phone.toggle(row, place) }
  expect verdict(phone.tab) == "One table fits, but hints can't finish it."

  givens = chosen(phone.tab)
  phone.press("Show enough")
  phone.expect_sight_of([square(4, 5), css(".verdict")])
  for at, digit in chosen(phone.tab).bytes {
    if digit == givens[at] { continue }
    phone.toggle(at / 6 + 1, at % 6 + 1)
    expect verdict(phone.tab) != "Ready to send."
    phone.toggle(at / 6 + 1, at % 6 + 1)
  }

  phone.press("Send it")
  phone.expect_sight_of([css("dialog input"), css("dialog p"), css("dialog footer > *")])
}

test "thirteen rows are composed and given clues, and the buttons don't scroll the table away" {
  set_time_limit(240s)
  phone = open_phone("/?door=draft", each((360, 640), (640, 360), (932, 430)))
  phone.press("Rows")
  phone.tab.click(role(:option, "13 rows"))
  dock = [css(".hanger"), css(".tools button"), css(".standing"), css(".composer > button")]
  for row in 3..=13 {
    phone.tab.press("down")
    selected = phone.tab.bounding_box(square(row, 1))
    expect selected.y > -1.0 and selected.y + selected.height < F64(phone.height + 1)
    expect not selected.overlaps(phone.tab.bounding_box(css(".dock")))
  }

  phone.scroll_to(square(4, 1))
  phone.press("Bring it home")
  phone.expect_sight_of(dock + [square(4, 1)])
  phone.press("Choose the clues")
  phone.scroll_to(square(4, 1))
  phone.press("Show enough")
  phone.expect_sight_of([square(4, 1), css(".verdict")])

  phone.scroll_to(css(".picker"))
  phone.press("Swap marks")
  phone.expect_sight_of([css("[role=menu]")])
  for key in ["end", "enter"] { phone.tab.press(key) }
  phone.expect_sight_of([css(".chosen"), css(".verdict")])
}

test "a double tap on Choose the clues doesn't go on to show enough" {
  phone = open_phone("/?door=draft", (360, 640))
  phone.press("Bring it home")
  phone.expect_sight_of(["Choose the clues"])
  phone.tab.double_click("Choose the clues")
  expect verdict(phone.tab) == "More than one table fits."
}

test "a friend's door with the widest name and every true clue can be played on any screen" {
  set_time_limit(120s)
  answer = tunes("12345 21345 21435 12435 12345")
  clues = possible_clues(5).filter(clue => clue.holds_in(answer))
  link = link_for("12345 21345 ..... 12435 12345", clues, name: "W".repeat(30))
  phone = open_phone(link, each((320, 600), (640, 360), (768, 1024)))
  phone.expect_sight_of([css(".plate h2"), "Set a door"])
  phone.scroll_to(square(3, 1))
  for target in [square(3, 1), "Chime 2"] { phone.press(target) }
  expect shown(phone.tab) == "12345 21345 2.... 12435 12345"
}
