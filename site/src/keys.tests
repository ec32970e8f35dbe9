// Which keys reach the table, wherever the focus is.
import test_tabs { BrowserTab, css, open_tab, wait }
import ./device { open_device }
import ./fixtures { friends_link }
import ./player { SilentSpeaker, choose_rows, chosen, picked, saves, shown, square }
import ./speaker { Speaker }

with test_tabs, Speaker = SilentSpeaker {}

fn press_each(tab: BrowserTab, keys: [Str]) {
  for key in keys { tab.press(key) }
}

test "a key that's held down places its chime once" {
  tab = open_tab("/")
  tab.key_down("2")
  tab.key_repeat("2")
  tab.key_up("2")
  expect shown(tab).starts_with("12345 21..5")
}

test "the arrows move about the table once a house is chosen, even the one that's open" {
  laptop = open_device(each("/", "/?door=larkspur-2"), (1366, 650))
  tab = laptop.tab
  house = css(".house:nth-child(2)")
  if each(true, false) { tab.click(house) } else { tab.press_in(house, "enter") }
  press_each(tab, ["down", "right", "4"])
  expect shown(tab) == "12345 2.... .24.. .15.. .2.5. ...35 12345"
  wait(1s)
  laptop.expect_in_sight([square(3, 3)])

  before = picked(tab)
  tab.click(css("[role=tab]:nth-child(1)"))
  tab.press("right")
  expect tab.is_visible("30 Market Row") and picked(tab) == before
}

test "they do after a friend's house too" {
  tab = open_tab(friends_link)
  tab.visit("/?door=larkspur-1")
  tab.click("Friends' doors")
  house = css(".house")
  if each(true, false) { tab.click(house) } else { tab.press_in(house, "enter") }
  press_each(tab, ["down", "right", "1"])
  expect shown(tab) == "12345 ..... .1.3. 1...5 12345"
}

test "the arrows change streets without moving about the table" {
  tab = open_tab("/")
  tab.press_in(css("[role=tab]:nth-child(1)"), "right")
  expect tab.is_focused(css("[role=tab]:nth-child(2)")) and tab.is_visible("30 Market Row")
  expect tab.attribute(square(2, 1), "aria-selected") == "true"
}

// A digit reaches the table from anywhere, so an arrow that didn't would send it to the wrong spot.
test "the arrows move the picked spot from every stop of Tab that has no use for them" {
  set_time_limit(120s)
  tab = open_tab(each("/?door=market-1", "/?door=draft", friends_link))
  var stops = 0, is_at_houses = false
  while not is_at_houses {
    for (key, moved) in [("down", (4, 3)), ("left", (3, 2))] {
      tab.click(square(3, 3))
      tab.focus("Set a door")
      for _ in 0..stops { tab.press("tab") }
      is_at_houses = tab.count(css(".house:focus")) > 0
      is_street = tab.count(css("[role=tab]:focus")) > 0
      opens_list = tab.count(css("[aria-haspopup]:focus")) > 0 and key == "down"
      tab.press(key)
      expect picked(tab) == if is_street or opens_list { (3, 3) } else { moved }
      if opens_list { tab.press("escape") }
      if is_street and key == "left" { tab.press("right") }
    }

    stops += 1
  }
}

const home = "12345 21435 24153 24135 21453 12435 12345"

fn full_draft() -> BrowserTab {
  tab = open_tab("/")
  for label in ["Set a door", "Bring it home"] { tab.click(label) }
  tab
}

fn shows_list(tab: BrowserTab) -> Bool { tab.count(css("[role=listbox], [role=menu]")) > 0 }

test "Backspace and Delete in the list of rows erase nothing, and Escape then closes it" {
  tab = full_draft()
  tab.click("Rows")
  press_each(tab, ["1", "backspace", "delete"])
  expect shows_list(tab)
  tab.press("escape")
  expect not shows_list(tab) and shown(tab) == home
  tab.click("Rows")
  press_each(tab, ["1", "1", "enter"])
  expect shown(tab) == "12345 21435 24153 24135 21453 12435 ..... ..... ..... ..... 12345"
}

test "Escape closes a menu of clues after Backspace or Delete" {
  tab = full_draft()
  for label in ["Choose the clues", "Kept apart"] { tab.click(label) }
  tab.press(each("backspace", "delete"))
  expect shows_list(tab)
  tab.press("escape")
  expect not shows_list(tab) and tab.count(css(".chosen")) == 0
  expect chosen(tab) == "12345 ..... ..... ..... ..... ..... 12345"
}

test "while any list is open, no key but its own choice reaches the table, and Escape closes it" {
  set_time_limit(120s)
  tab = full_draft()

  // Undo and Redo both have something to do.
  choose_rows(tab, 8)
  tab.click("Undo")
  tab.click(square(3, 3))
  list = each("Rows", "Kept apart", "In order", "Never there", "On the move", "Swap marks")
  if list != "Rows" { tab.click("Choose the clues") }
  before = (saves(tab), picked(tab))
  every_shortcut = (typing + others).map(command => command.keys.replace("mod", "ctrl"))
  for key in every_shortcut + ["home", "end", "pageup", "pagedown", "f8", "shift+backspace"] {
    tab.click(list)
    tab.press(key)
    expect shows_list(tab) and shown(tab) == home and (saves(tab), picked(tab)) == before
    tab.press("escape")
    expect not shows_list(tab) and (saves(tab), picked(tab)) == before
  }

  // The table has its keys back at once.
  tab.press("right")
  expect picked(tab) == (before.1.0, before.1.1 + 1)
}
