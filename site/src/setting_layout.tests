// Setting a door on a phone, held either way.
import test_tabs { css, role }
import ./device { Device, open_device }
import ./player { SilentSpeaker, choose_rows, chosen, fill, link_for, shown, square, verdict }
import ./rules/clue { possible_clues }
import ./rules/samples { tunes }
import ./speaker { Speaker }

with test_tabs, Speaker = SilentSpeaker {}

// The spot doesn't move, and the verdict is in sight with it.
fn toggle(phone: Device, row: Int, place: Int) {
  spot = square(row, place)
  phone.scroll_to(spot, 100.0)
  before = phone.tab.bounding_box(spot)
  phone.press_and_pause(spot)
  expect phone.tab.bounding_box(spot) == before
  phone.expect_in_sight([spot, css(".verdict"), css(".advice"), css(".moves > button")])
}

test "each verdict is in sight with the spot that was just pressed" {
  set_time_limit(240s)
  phone = open_device("/", each((360, 640), (640, 360)))
  phone.press_and_pause("Set a door")
  choose_rows(phone.tab, 6)
  fill(phone.tab, "12345 21435 21453 12435 21345 12345")
  phone.press_and_pause("Choose the clues")
  for (row, place) in [(2, 5), (3, 2), (4, 1), (4, 5)] { toggle(phone, row, place) }
  expect verdict(phone.tab) == "One table fits, but hints can't finish it."

  givens = chosen(phone.tab)
  phone.press_and_pause("Show enough")
  phone.expect_in_sight([square(4, 5), css(".verdict")])
  for at, digit in chosen(phone.tab).bytes {
    if digit == givens[at] { continue }
    toggle(phone, at / 6 + 1, at % 6 + 1)
    expect verdict(phone.tab) != "Ready to send."
    toggle(phone, at / 6 + 1, at % 6 + 1)
  }

  phone.press_and_pause("Send it")
  phone.expect_in_sight([css("dialog input"), css("dialog p"), css("dialog footer > *")])
}

test "thirteen rows are composed and given clues, and the buttons don't scroll the table away" {
  set_time_limit(240s)
  phone = open_device("/?door=draft", each((360, 640), (640, 360), (932, 430)))
  phone.press_and_pause("Rows")
  phone.tab.click(role(:option, "13 rows"))
  for row in 3..=13 {
    phone.tab.press("down")
    selected = phone.tab.bounding_box(square(row, 1))
    expect selected.y > -1.0 and selected.y + selected.height < F64(phone.height + 1)
    expect not selected.overlaps(phone.tab.bounding_box(css(".dock")))
  }

  phone.scroll_to(square(4, 1), 100.0)
  phone.press_and_pause("Bring it home")
  phone.expect_in_sight_with_dock([css(".composer > button"), square(4, 1)])
  phone.press_and_pause("Choose the clues")
  phone.scroll_to(square(4, 1), 100.0)
  phone.press_and_pause("Show enough")
  phone.expect_in_sight([square(4, 1), css(".verdict")])

  phone.scroll_to(css(".picker"), 100.0)
  phone.press_and_pause("Swap marks")
  phone.expect_in_sight([css("[role=menu]")])
  for key in ["end", "enter"] { phone.tab.press(key) }
  phone.expect_in_sight([css(".chosen"), css(".verdict")])
}

test "a double tap on Choose the clues doesn't go on to show enough" {
  phone = open_device("/?door=draft", (360, 640))
  phone.press_and_pause("Bring it home")
  phone.expect_in_sight(["Choose the clues"])
  phone.tab.double_click("Choose the clues")
  expect verdict(phone.tab) == "More than one table fits."
}

test "a friend's door with the widest name and every true clue can be played on any screen" {
  set_time_limit(120s)
  answer = tunes("12345 21345 21435 12435 12345")
  clues = possible_clues(5).filter(clue => clue.holds_in(answer))
  link = link_for("12345 21345 ..... 12435 12345", clues, name: "W".repeat(30))
  phone = open_device(link, each((320, 600), (640, 360), (768, 1024)))
  phone.expect_in_sight([css(".plate h2"), "Set a door"])
  phone.scroll_to(square(3, 1), 100.0)
  for target in [square(3, 1), "Chime 2"] { phone.press_and_pause(target) }
  expect shown(phone.tab) == "12345 21345 2.... 12435 12345"
}
